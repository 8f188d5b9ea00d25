// What each of a clerk's requests has to do, as `run` claims. Only proofs use this.
part of shifts

// A DECIDE changes only the story that the clerk was shown, and an AMEND only the one that it
// names. No other request changes any.
spec fn changes_only_its_story(
  before: State,
  after: State,
  line: LineId,
  request: ClerkRequest,
) -> Bool {
  every reference: Reference {
    (request is :decide(_, _)
        and before.clerk_at(line)?.duty is some(:busy(visit))
        and reference == visit.reference)
      or (request is :amend(named, _, _) and reference == named)
      or identical(after.story_at(reference), before.story_at(reference))
  }
}

// ## DECIDE and DROP

// The findings that were sent are saved under the clerk's own desk, and nothing else is.
spec fn has_decided(before: State, after: State, line: LineId, findings: Findings) -> Bool {
  before.clerk_at(line) is some(clerk)
    and clerk.duty is :busy(visit)
    and before.caller_at(visit.caller) is some(caller)
    and before.story_at(caller.reference) is some(was)
    and after.story_at(caller.reference) is some(story)
    and story.is_decided(was, clerk.desk, visit.shown, findings)
}

// The decision counts, with the exceptions that `Story.keeps_decisions` gives.
spec fn decision_counts(before: State, after: State, line: LineId) -> Bool {
  opaque

  before.clerk_at(line) is some(clerk)
    and clerk.duty is :busy(visit)
    and before.story_at(visit.reference) is some(was)
    and after.story_at(visit.reference) is some(story)
    and story.keeps_decisions(was, clerk.desk)
}

// Whatever the request leads to, its clerk hears only that the visit is over.
spec fn hears_only_the_end(before: State, after: State, line: LineId, ending: Ending) -> Bool {
  before.clerk_at(line) is some(was)
    and after.clerk_at(line) is some(clerk)
    and clerk.has_ended_visit(was, ending)
}

// ## AMEND

// It's refused for the first of these reasons, and for no other.
spec fn amend_refusal(on_file: Story?, clerk: Clerk, number: Size, findings: Findings) -> Refusal? {
  story = on_file else return :no_such_story
  if Set.of(findings.keys()) != clerk.declaration.finds { return :wrong_findings }
  decision = story.decisions.get(clerk.desk) else return :undecided
  if number != decision.number and findings != decision.findings { :stale } else { none }
}

// Unless it repeats them, it replaces the findings of the clerk's own desk that have the number
// that it quotes. It changes no other part of any record.
spec fn has_amended(
  before: State,
  after: State,
  line: LineId,
  reference: Reference,
  number: Size,
  findings: Findings,
) -> Bool {
  before.clerk_at(line) is some(clerk)
    and before.story_at(reference) is some(was)
    and was.decisions.get(clerk.desk) is some(decision)
    and after.story_at(reference) is some(story)
    and (findings == decision.findings
      or (number == decision.number and story.is_amended(was, clerk.desk, findings)))
    and after.last_used(reference) == before.last_used(reference)
}

// Only those whom it concerns hear of it. If it repeats the saved findings, nothing changes and
// nobody is told anything.
spec fn amends_quietly(
  before: State,
  after: State,
  line: LineId,
  reference: Reference,
  findings: Findings,
) -> Bool {
  (if before.is_wired() { tells_nobody_else(before, after, reference) })
    and if before.clerk_at(line) is some(clerk)
        and before.story_at(reference) is some(story)
        and story.decisions.get(clerk.desk)?.findings == findings {
          identical(after, before)
        }
}

// Whether the only lines to change are this story's caller's, and those of clerks who have them or
// are free to take them.
spec fn tells_nobody_else(before: State, after: State, reference: Reference) -> Bool {
  every line: LineId {
    (before.reference_on(line) == reference
        or identical(after.caller_at(line), before.caller_at(line)))
      and ((before.clerk_at(line) is some(clerk) and clerk.may_be_briefed_on(reference))
        or identical(after.clerk_at(line), before.clerk_at(line)))
  }
}

// ## LOOKUP

// The clerk hears the desk's saved decision, and its standing under the present declarations. No
// other clerk hears anything.
spec fn has_looked_up(before: State, after: State, line: LineId, reference: Reference) -> Bool {
  before.clerk_at(line) is some(was)
    and after.clerk_at(line) is some(clerk)
    and before.story_at(reference) is some(story)
    and clerk.has_looked_up(
      was,
      reference,
      story.decisions.get(was.desk),
      story.under(before.directory()).standing(was.desk),
    )
    and every other: LineId {
      other == line or identical(after.clerk_at(other), before.clerk_at(other))
    }
}

// Nothing calls this. A claim about calls would make `run`'s others harder to prove, so it's here.
pub fn only_a_lookup_gets_a_standing(edit state: State, line: LineId, request: ClerkRequest) {
  claim if request is not :look_up(_) { Clerk.answer_lookup never called }

  run(edit state, line, request)
}
