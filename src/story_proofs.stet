// The terms and lemmas that the proofs about a story use. None of this runs.
part of story

// ## Tallies

// Whether `found` has all that `start` has, and is as well supported.
spec fn Grounds.extends(self, found: Tally, start: Tally) -> Bool {
  (every desk in start.counted { found.counted.has(desk) })
    and (every desk in start.skipped { found.skipped.has(desk) })
    and (if @is_sound(start) { @is_sound(found) })
    and if @has_reasons(start) { @has_reasons(found) }
}

spec fn Grounds.is_sound(self, found: Tally) -> Bool {
  every desk in found.counted { @is_supported(found, desk) and not found.skipped.has(desk) }
}

spec fn Grounds.has_reasons(self, found: Tally) -> Bool {
  every desk in found.skipped { @has_reason(found, desk) }
}

spec fn Grounds.has_none_to_count(self, found: Tally) -> Bool {
  every desk, _ in @decisions { found.has(desk) or not @is_supported(found, desk) }
}

// Whether the only way on is to skip a desk that has a decision.
spec fn Grounds.is_stuck(self, found: Tally) -> Bool {
  @has_none_to_count(found)
    and every desk, _ in @directory { not @can_skip(found, desk) or @decisions.has(desk) }
}

// Whether there's no more to add.
spec fn Grounds.is_complete(self, found: Tally) -> Bool {
  @has_none_to_count(found) and every desk, _ in @directory { not @can_skip(found, desk) }
}

spec fn Grounds.counts_all(self, found: Tally, except: Set<Name>) -> Bool {
  every desk, _ in @decisions {
    found.counted.has(desk) or except.has(desk) or not @is_supported(found, desk)
  }
}

proof fn only_none_rests_on_a_skip(grounds: Grounds, a: Tally, b: Tally) {
  claim if not uses_none(grounds.decisions) and every desk in a.counted { b.counted.has(desk) } {
    every desk: Name {
      if grounds.is_supported(a, desk) { grounds.is_supported(b, desk) }
    }
  }
}

spec fn Story.grounds(self, directory: Directory) -> Grounds {
  Grounds { answers: @answers, decisions: @decisions, directory }
}

// Puts `follows` in the terms that a tally uses.
proof fn follows_by_reasons(story: Story, directory: Directory) {
  spec grounds = story.grounds(directory)

  claim story.follows(directory) == every desk: Name {
    story.skipped.has(desk)
      == (not story.counted.has(desk) and grounds.has_reason(story.tally(), desk))
  }

  prove every desk: Name {
    grounds.has_reason(story.tally(), desk)
      == (directory.get(desk) is some(declaration) and story.rules_out(declaration))
  }
}

// ## What follows for a caller

// If no decision was made on NONE, one counts exactly while its facts are all as its desk saw them.
pub proof fn a_decision_that_holds_counts(story: Story, desk: Name) {
  require story.decisions.has(desk)
  require every _, decision in story.decisions {
    every _, seen in decision.basis { seen is :given(_) }
  }

  claim story.counted.has(desk)
    == every fact, seen in story.decisions[desk].basis { story.value_of(fact) == seen }
}

// Whether `desk` decided on an answer that the caller has since corrected.
pub spec fn rests_on_old_answer(story: Story, desk: Name) -> Bool {
  story.decisions.get(desk) is some(decision)
    and any fact, value in decision.basis { fact is :answer(_) and story.value_of(fact) != value }
}

// Whether `desk` decided on one of the findings of `source`, and not on its being skipped.
pub spec fn rests_on_desk(story: Story, desk: Name, source: Name) -> Bool {
  story.decisions.get(desk) is some(decision) and any fact, value in decision.basis {
    fact is :finding(from, _) and from == source and value is :given(_)
  }
}

// A corrected answer reaches every decision that's built on it, through any number of desks.
pub proof fn corrections_reach_every_dependent(story: Story, chain: [Name], at: Size) {
  require at < chain.size and rests_on_old_answer(story, chain[0])
  require every i in 1..chain.size { rests_on_desk(story, chain[i], chain[i - 1]) }

  claim not story.counted.has(chain[at])

  if at > 0 {
    corrections_reach_every_dependent(story, chain, at - 1)
    suspension_spreads(story, chain[at], chain[at - 1])
  }
}

// Once a finding is amended, no decision counts that was made on another value of it.
pub proof fn amendments_reach_every_user(
  story: Story,
  was: Story,
  desk: Name,
  findings: Findings,
  user: Name,
  name: Name,
) {
  require story.is_amended(was, desk, findings)

  claim if was.decisions.get(user) is some(decision)
      and decision.basis.get(:finding(desk, name)) is some(:given(seen))
      and findings.get(name) != seen {
    not story.counted.has(user)
  }

  prove story.decisions[desk].findings.get(name) == findings.get(name)
  prove if story.counted.has(user) { story.holds(story.decisions[user].basis) }
}

proof fn suspension_spreads(story: Story, desk: Name, source: Name) {
  require rests_on_desk(story, desk, source) and not story.counted.has(source)
  claim not story.counted.has(desk)
}
