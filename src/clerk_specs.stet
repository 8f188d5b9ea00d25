// The terms in which claims say what a clerk is told. Only proofs use them.
part of clerk

spec fn is_allowed(notice: ToClerk, needs: Set<Fact>) -> Bool {
  match notice {
    :fact(fact, _) | :was(fact, _) => needs.has(fact)
    :agreed(name) | :declined(name) => needs.has(:answer(name))
    :visit(_)
      | :earlier(_, _)
      | :said(_)
      | :proceed(_)
      | :end(_)
      | :decision(_, _)
      | :standing(_, _) => true
  }
}

// ## Visits

// Whether the caller should be at this desk, and its clerk has been shown the story as it is now.
spec fn Visit.is_due(self, story: Story, desk: Name) -> Bool {
  not story.is_done_with(desk)
    and story.holds(@shown)
    and @replaces == story.decision_number(desk)
    // A caller who has been here before comes back only if the facts aren't those of last time.
    and (if story.decisions.get(desk) is some(decision) { @shown != decision.basis })
    // A visit that was for a change doesn't go on once that change is gone.
    and (@is_last_resort or not story.is_unchanged_for(desk))
}

spec fn Visit.continues(self, was: Visit) -> Bool {
  @caller == was.caller and @reference == was.reference and @is_last_resort == was.is_last_resort
}

// Whether these notices give the visit's reference, each of its facts, and the findings that a
// decision would replace.
spec fn introduces(notices: [ToClerk], visit: Visit, last_decision: Decision?) -> Bool {
  notices.first() == :visit(visit.reference)
    and (every fact, value in visit.shown { notices.has(:fact(fact, value)) })
    and gives_findings(notices, last_decision)
}

// Whether these notices give each fact that has changed, and all of the desk's findings again if
// those have been amended.
spec fn updates(notices: [ToClerk], was: Visit, visit: Visit, last_decision: Decision?) -> Bool {
  (every fact, value in visit.shown {
    was.shown.get(fact) == value or notices.has(:fact(fact, value))
  }) and (visit.replaces == was.replaces or gives_findings(notices, last_decision))
}

spec fn gives_findings(notices: [ToClerk], last_decision: Decision?) -> Bool {
  if last_decision is some(decision) {
    every name, value in decision.findings { notices.has(:earlier(name, value)) }
  } else {
    true
  }
}

// Whether these notices are all part of a briefing, and speak of no facts but these.
spec fn keeps_to(notices: [ToClerk], shown: Facts) -> Bool {
  every notice in notices {
    match notice {
      :fact(fact, value) => shown.get(fact) == value
      :was(fact, _) => shown.has(fact)
      else => notice is :visit(_) | :earlier(_, _)
    }
  }
}

spec fn Clerk.has_new_proceed(self, since: Clerk) -> Bool {
  @briefings == since.briefings + 1 and @outbox.last() == :proceed(@briefings)
}

// Whether each new value that the clerk has been given is a confirmed answer, a finding that
// counts, or NONE for a desk that's skipped.
spec fn Clerk.has_heard_only_what_holds(self, since: Clerk, story: Story) -> Bool {
  every notice in @outbox {
    if notice is :fact(fact, value) { since.outbox.has(notice) or story.value_of(fact) == value }
  }
}

spec fn adds_no_standing(was: [ToClerk], now: [ToClerk]) -> Bool {
  every i, notice in now {
    notice is not :standing(_, _) or (i < was.size and identical(was[i], notice))
  }
}

// ## Replies

// Whether this is `was`, told that the visit has ended and nothing more.
pub spec fn Clerk.has_ended_visit(self, was: Clerk, ending: Ending) -> Bool {
  identical(self, Clerk { ..was, duty: :away, outbox: @outbox })
    and identical(@outbox, was.outbox + [:end(ending)])
}

// Whether this is `was`, told of this decision if there is one, then its standing, and nothing
// more.
pub spec fn Clerk.has_looked_up(
  self,
  was: Clerk,
  reference: Reference,
  saved: Decision?,
  standing: Standing,
) -> Bool {
  identical(self, Clerk { ..was, outbox: @outbox }) and match saved {
    some(decision) => identical(
      @outbox,
      was.outbox + [:decision(decision.number, decision.findings), :standing(reference, standing)],
    )
    none => identical(@outbox, was.outbox + [:standing(reference, standing)])
  }
}

// Whether the clerk has this story's caller, or is free to take them.
pub spec fn Clerk.may_be_briefed_on(self, reference: Reference) -> Bool {
  @duty is :free or (@duty is :busy(visit) and visit.reference == reference)
}

// Whether the clerk has a caller, quotes their latest PROCEED and gives the desk's findings.
pub spec fn Clerk.may_decide(self, briefing: Size, findings: Findings) -> Bool {
  @duty is :busy(_) and briefing == @briefings and Set.of(findings.keys()) == @declaration.finds
}
