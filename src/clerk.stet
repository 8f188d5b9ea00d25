// A clerk who is on the line. None of this is saved. Everything that the clerk is told passes
// through the outbox here, which other modules can't write.
import ./desks { Declaration }
import ./facts { Fact, FactValue, Name, Speech }
import ./lines { LineId }
import ./notices { Ending, Output, ToClerk }
import ./refusal { Refusal }
import ./routes
import ./story { Decision, Facts, Findings, Standing, Story }
import ./tickets { Reference }

pub data Visit {
  caller: LineId,
  reference: Reference,
  shown: Facts,
  replaces: Size?,  // The number of the desk's last decision, whose findings the clerk was sent.
  is_last_resort: Bool,  // It began though the desk's decision was only suspended.
}

// A clerk is away until they ask for a caller, so nothing that they meant for one reaches the next.
pub type Duty = away | free | busy(Visit)

pub type Clerk {
  pub readonly desk: Name,
  pub readonly declaration: Declaration,
  pub readonly duty: Duty = :away,
  briefings: Size = 0,  // A decision quotes this count, to show which facts the clerk had read.
  pub readonly outbox: List<ToClerk> = [],
}
  // A clerk is never told a fact that their desk hasn't declared a need for.
  claim every notice in @outbox { is_allowed(notice, @declaration.needs) }

spec fn is_allowed(notice: ToClerk, needs: Set<Fact>) -> Bool {
  match notice {
    :fact(fact, _) | :was(fact, _) => needs.has(fact)
    :agreed(name) | :declined(name) => needs.has(:answer(name))
    :visit(_)
      | :earlier(_, _)
      | :said(_)
      | :proceed(_)
      | :end(_)
      | :decision(_, _)
      | :standing(_, _) => true
  }
}

spec fn adds_no_standing(was: [ToClerk], now: [ToClerk]) -> Bool {
  every i, notice in now {
    notice is not :standing(_, _) or (i < was.size and identical(was[i], notice))
  }
}

// Whether these notices give each of the findings that the desk has in this story.
spec fn has_earlier_findings(notices: [ToClerk], story: Story, desk: Name) -> Bool {
  if story.decisions.get(desk) is some(decision) {
    every name, value in decision.findings { notices.has(:earlier(name, value)) }
  } else {
    true
  }
}

pub fn Clerk.new(desk: Name, declaration: Declaration) -> Clerk { Clerk { desk, declaration } }

pub fn Clerk.take_output(edit self) -> Output {
  Output { lines: replace(edit @outbox, []).map(it => it.line()) }
}

pub fn Clerk.become_free(edit self) {
  if @duty is :busy(_) { fail Refusal.in_visit }
  @duty = :free
}

pub fn Clerk.visit(self) -> Visit {
  :busy(visit) = @duty else fail Refusal.no_visit
  visit
}

// Returns false if the caller mustn't come to this desk now.
pub fn Clerk.begin_visit(edit self, caller: LineId, reference: Reference, story: Story) -> Bool {
  claim result
    == (not story.is_done_with(@desk)
      and every fact in @declaration.needs { story.value_of(fact) is not none })
  claim if result { @duty is :busy(visit) and story.holds(visit.shown) }
  claim if result {
    @briefings == old @briefings + 1 and @outbox.last() == :proceed(@briefings)
  }

  claim adds_no_standing(old @outbox, @outbox)
  claim if result {
    @duty is :busy(visit) and visit.caller == caller and visit.reference == reference
  }

  claim if result {
    @duty is :busy(visit) and visit.is_last_resort == story.is_unchanged_for(@desk)
  }

  // The clerk is sent the visit's reference, and each of its facts.
  claim if result and @duty is :busy(visit) {
    @outbox.get((old @outbox).size) == :visit(visit.reference)
      and every fact, value in visit.shown { @outbox[(old @outbox).size..].has(:fact(fact, value)) }
  }

  // They're sent the findings that their decision would replace.
  claim if result and @duty is :busy(visit) {
    visit.replaces == story.decision_number(@desk)
      and has_earlier_findings(@outbox[(old @outbox).size..], story, @desk)
  }

  // A caller who has been here before comes back only if the facts aren't those of last time.
  claim if result and story.decisions.get(@desk) is some(decision) {
    @duty is :busy(visit) and visit.shown != decision.basis
  }

  // Every value that the clerk is given is a confirmed answer, a finding that counts, or NONE for a
  // desk that's skipped.
  claim every notice in @outbox {
    if notice is :fact(fact, value) { (old @outbox).has(notice) or story.value_of(fact) == value }
  }

  shown = routes.briefing(story, @desk, @declaration.needs) else return false
  replaces = story.decision_number(@desk)
  is_last_resort = story.standing(@desk) is :suspended
  @introduce(
    Visit { caller, reference, shown, replaces, is_last_resort },
    story.decisions.get(@desk),
  )
  true
}

// This and `show_changes` aren't given the story, so they can't let slip any more of it.
fn Clerk.introduce(edit self, take visit: Visit, last_decision: Decision?) {
  proved require every fact, _ in visit.shown { @declaration.needs.has(fact) }

  claim every fact, value in (old visit).shown {
    @outbox[(old @outbox).size..].has(:fact(fact, value))
  }

  @outbox.push(:visit(visit.reference))
  @show_earlier_findings(last_decision)
  for fact, value in visit.shown { @show(fact, value, last_decision?.basis.get(fact)) }
  @proceed(visit)
}

// Shows the clerk any of their facts that have just changed, and their desk's findings if those
// have been amended. Returns false if the visit has to end, because the desk can't proceed now, or
// no longer has to.
pub fn Clerk.update_visit(edit self, story: Story) -> Bool {
  claim old @duty is :busy(was)
    and @duty is :busy(visit)
    and visit.caller == was.caller
    and visit.reference == was.reference
    and visit.is_last_resort == was.is_last_resort
  claim if result { not story.is_done_with(@desk) }
  claim if result { @duty is :busy(visit) and story.holds(visit.shown) }
  claim if result and story.decisions.get(@desk) is some(decision) {
    @duty is :busy(visit) and visit.shown != decision.basis
  }

  claim every notice in @outbox {
    if notice is :fact(fact, value) { (old @outbox).has(notice) or story.value_of(fact) == value }
  }

  claim adds_no_standing(old @outbox, @outbox)

  // The clerk is sent each fact that has changed.
  claim if old @duty is :busy(was) and @duty is :busy(visit) {
    every fact, value in visit.shown {
      was.shown.get(fact) == value or @outbox[(old @outbox).size..].has(:fact(fact, value))
    }
  }

  // If the desk's own findings have been amended, the clerk is sent all of them again.
  claim if result and old @duty is :busy(was) and @duty is :busy(visit) {
    visit.replaces == story.decision_number(@desk)
      and (visit.replaces == was.replaces
        or has_earlier_findings(@outbox[(old @outbox).size..], story, @desk))
  }

  // If either changes, the number that the clerk had is no longer good for a decision.
  claim @briefings == old @briefings + 1 or (@briefings == old @briefings and @duty == old @duty)
  claim @briefings == old @briefings or @outbox.last() == :proceed(@briefings)

  // A visit that was for a change doesn't go on once that change is gone.
  claim if result and story.is_unchanged_for(@desk) {
    @duty is :busy(visit) and visit.is_last_resort
  }

  // Apart from that, the clerk hears nothing of a correction to a fact that they weren't shown.
  claim if old @duty is :busy(visit)
      and story.decision_number(@desk) == visit.replaces
      and routes.briefing(story, @desk, @declaration.needs) == visit.shown {
    result == (visit.is_last_resort or not story.is_unchanged_for(@desk)) and @outbox == old @outbox
  }

  :busy(visit) = copy @duty else panic("the clerk has a caller")
  if story.standing(@desk) is :suspended and not visit.is_last_resort { return false }
  shown = routes.briefing(story, @desk, @declaration.needs) else return false
  if shown != visit.shown or story.decision_number(@desk) != visit.replaces {
    @show_changes(visit, shown, story.decisions.get(@desk))
  }

  true
}

fn Clerk.show_changes(edit self, visit: Visit, take shown: Facts, last_decision: Decision?) {
  proved require every fact, _ in shown { @declaration.needs.has(fact) }

  replaces = last_decision?.number
  if replaces != visit.replaces { @show_earlier_findings(last_decision) }
  for fact, value in shown {
    if visit.shown.get(fact) != value { @show(fact, value, visit.shown.get(fact)) }
  }

  @proceed(Visit { ..visit, shown, replaces })
}

fn Clerk.show_earlier_findings(edit self, last_decision: Decision?) {
  decision = last_decision else return
  for name, value in decision.findings { @outbox.push(:earlier(name, value)) }
}

fn Clerk.show(edit self, fact: Fact, value: FactValue, before: FactValue?) {
  proved require @declaration.needs.has(fact)

  if before is some(old_value) and old_value != value { @outbox.push(:was(fact, old_value)) }
  @outbox.push(:fact(fact, value))
}

fn Clerk.proceed(edit self, take visit: Visit) {
  @briefings += 1
  @outbox.push(:proceed(@briefings))
  @duty = :busy(visit)
}

pub fn Clerk.hear(edit self, speech: Speech) { @outbox.push(:said(speech)) }

pub fn Clerk.may_propose(self, name: Name) -> Bool { @declaration.needs.has(:answer(name)) }

// Gives the caller's reply to an answer that this clerk proposed.
pub fn Clerk.report_reply(edit self, name: Name, has_agreed: Bool) {
  require @may_propose(name)

  @outbox.push(if has_agreed { :agreed(name) } else { :declined(name) })
}

// Gives this desk's own decision and whether it counts, as a clerk should ask before acting on it.
pub fn Clerk.answer_lookup(edit self, reference: Reference, story: Story) {
  if story.decisions.get(@desk) is some(decision) {
    @outbox.push(:decision(decision.number, decision.findings))
  }

  @outbox.push(:standing(reference, story.standing(@desk)))
}

pub fn Clerk.end_visit(edit self, ending: Ending) {
  @duty = :away
  @outbox.push(:end(ending))
}

// Whether this is `was`, told that the visit has ended and nothing more.
pub spec fn Clerk.has_ended_visit(self, was: Clerk, ending: Ending) -> Bool {
  identical(self, Clerk { ..was, duty: :away, outbox: @outbox })
    and identical(@outbox, was.outbox + [:end(ending)])
}

// Whether this is `was`, told of this decision if there is one, then its standing, and nothing
// more.
pub spec fn Clerk.has_looked_up(
  self,
  was: Clerk,
  reference: Reference,
  saved: Decision?,
  standing: Standing,
) -> Bool {
  identical(self, Clerk { ..was, outbox: @outbox }) and match saved {
    some(decision) => identical(
      @outbox,
      was.outbox + [:decision(decision.number, decision.findings), :standing(reference, standing)],
    )
    none => identical(@outbox, was.outbox + [:standing(reference, standing)])
  }
}

// Whether the clerk has this story's caller, or is free to take them.
pub spec fn Clerk.may_be_briefed_on(self, reference: Reference) -> Bool {
  @duty is :free or (@duty is :busy(visit) and visit.reference == reference)
}

pub spec fn Clerk.is_latest(self, briefing: Size) -> Bool { briefing == @briefings }

pub fn Clerk.visit_to_decide(self, briefing: Size, findings: Findings) -> Visit {
  // A decision is based on just what the clerk was last shown, and only if they've read it.
  claim if succeeds {
    briefing == @briefings and @duty is :busy(visit) and identical(result, visit)
  }

  visit = @visit()
  if briefing != @briefings { fail Refusal.stale }
  @check_findings(findings)
  visit
}

pub fn Clerk.check_findings(self, findings: Findings) {
  if Set.of(findings.keys()) != @declaration.finds { fail Refusal.wrong_findings }
}
