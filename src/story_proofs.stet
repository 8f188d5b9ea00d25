// The terms and lemmas that the proofs about a story use. None of this runs.
part of story

// ## Tallies

spec fn Tally.includes(self, other: Tally) -> Bool {
  (every desk in other.counted { @counted.has(desk) })
    and every desk in other.skipped { @skipped.has(desk) }
}

// Whether `found` has all that `start` has, and is as well supported.
spec fn Grounds.extends(self, found: Tally, start: Tally) -> Bool {
  found.includes(start)
    and (if @is_sound(start) { @is_sound(found) })
    and (if @has_reasons(start) { @has_reasons(found) })
    and if @is_founded(start) { @is_founded(found) }
}

spec fn Grounds.is_sound(self, found: Tally) -> Bool {
  every desk in found.counted { @is_supported(found, desk) and not found.skipped.has(desk) }
}

spec fn Grounds.has_reasons(self, found: Tally) -> Bool {
  every desk in found.skipped { @has_reason(found, desk) }
}

spec fn Grounds.has_none_to_count(self, found: Tally) -> Bool {
  every desk, _ in @decisions { found.has(desk) or not @is_supported(found, desk) }
}

// Whether the only way on is to skip a desk that has a decision.
spec fn Grounds.is_stuck(self, found: Tally) -> Bool {
  @has_none_to_count(found)
    and every desk, _ in @directory { not @can_skip(found, desk) or @decisions.has(desk) }
}

// Whether there's no more to add.
spec fn Grounds.is_complete(self, found: Tally) -> Bool {
  @has_none_to_count(found) and every desk, _ in @directory { not @can_skip(found, desk) }
}

spec fn Grounds.counts_all(self, found: Tally, except: Set<Name>) -> Bool {
  every desk, _ in @decisions {
    found.counted.has(desk) or except.has(desk) or not @is_supported(found, desk)
  }
}

proof fn only_none_rests_on_a_skip(grounds: Grounds, a: Tally, b: Tally) {
  claim if not uses_none(grounds.decisions) and every desk in a.counted { b.counted.has(desk) } {
    every desk: Name {
      if grounds.is_supported(a, desk) { grounds.is_supported(b, desk) }
    }
  }
}

spec fn Story.grounds(self, directory: Directory) -> Grounds {
  Grounds { answers: @answers, decisions: @decisions, directory }
}

// Puts `follows` in the terms that a tally uses.
proof fn follows_by_reasons(story: Story, directory: Directory) {
  spec grounds = story.grounds(directory)

  claim story.follows(directory) == every desk: Name {
    story.skipped.has(desk)
      == (not story.counted.has(desk) and grounds.has_reason(story.tally(), desk))
  }

  prove every desk: Name {
    grounds.has_reason(story.tally(), desk)
      == (directory.get(desk) is some(declaration) and story.rules_out(declaration))
  }
}

// ## Nothing rests on itself

// Whether all of `found` could be built up from nothing, a desk at a time. That is, any tally that
// lacks some of it has the grounds for one of the desks that it lacks.
spec fn Grounds.is_founded(self, found: Tally) -> Bool {
  opaque

  every other: Tally { other.includes(found) or @can_add_from(other, found) }
}

spec fn Grounds.can_add_from(self, other: Tally, found: Tally) -> Bool {
  (any desk in found.counted { not other.counted.has(desk) and @is_supported(other, desk) })
    or any desk in found.skipped { not other.skipped.has(desk) and @has_reason(other, desk) }
}

proof fn grounds_grow(grounds: Grounds, less: Tally, more: Tally) {
  claim if more.includes(less) {
    every desk: Name {
      (if grounds.is_supported(less, desk) { grounds.is_supported(more, desk) })
        and if grounds.has_reason(less, desk) { grounds.has_reason(more, desk) }
    }
  }
}

proof fn a_step_keeps_it_founded(grounds: Grounds, before: Tally, after: Tally) {
  claim if grounds.is_founded(before)
      and (every desk in after.counted {
        before.counted.has(desk) or grounds.is_supported(before, desk)
      })
      and (every desk in after.skipped {
        before.skipped.has(desk) or grounds.has_reason(before, desk)
      })
      and after.includes(before) {
    grounds.is_founded(after)
  } by {
    prove every other: Tally { other.includes(after) or grounds.can_add_from(other, after) } by {
      grounds_grow(grounds, before, other)
    }
  }
}

spec fn Tally.without_counting(self, desk: Name) -> Tally {
  var less = copy self
  less.counted.swap_remove(desk)
  less
}

// A new decision at a desk that didn't count takes nothing from under the rest.
proof fn a_decision_keeps_it_founded(was: Grounds, now: Grounds, found: Tally, desk: Name) {
  require not found.counted.has(desk)
  require identical(now.answers, was.answers) and identical(now.directory, was.directory)
  require every other: Name {
    other == desk or identical(now.decisions.get(other), was.decisions.get(other))
  }

  claim if was.is_founded(found) { now.is_founded(found) } by {
    prove every other: Tally { other.includes(found) or now.can_add_from(other, found) } by {
      shared = other.without_counting(desk)
      prove shared.includes(found) or was.can_add_from(shared, found)
      prove every it in found.counted {
        if was.is_supported(shared, it) { now.is_supported(other, it) }
      }

      prove every it in found.skipped {
        if was.has_reason(shared, it) { now.has_reason(other, it) }
      }
    }
  }
}

proof fn without_none_it_is_founded_without_skips(grounds: Grounds, found: Tally) {
  spec unskipped = Tally { counted: found.counted }

  claim if grounds.is_founded(found) and not uses_none(grounds.decisions) {
    grounds.is_founded(unskipped)
  } by {
    prove every other: Tally {
      other.includes(unskipped) or grounds.can_add_from(other, unskipped)
    } by {
      with_skips = Tally { ..other, skipped: found.skipped }
      prove with_skips.includes(found) or grounds.can_add_from(with_skips, found)
    }
  }
}

// The order of a tally's desks makes no difference, and nor does that of the declarations.
proof fn order_leaves_it_founded(a: Grounds, b: Grounds, in_a: Tally, in_b: Tally) {
  claim if identical(a.answers, b.answers)
      and identical(a.decisions, b.decisions)
      and (every desk: Name { identical(a.directory.get(desk), b.directory.get(desk)) })
      and in_a.includes(in_b)
      and in_b.includes(in_a)
      and a.is_founded(in_a) {
    b.is_founded(in_b)
  }
}

pub proof fn only_the_entries_matter(a: Directory) {
  claim every story: Story {
    every b: Directory {
      if (every desk: Name { identical(a.get(desk), b.get(desk)) })
          and story.follows(a)
          and story.is_founded(a) {
        story.follows(b) and story.is_founded(b)
      }
    }
  } by {
    order_leaves_it_founded(story.grounds(a), story.grounds(b), story.tally(), story.tally())
  }
}

// A complete tally lacks part of a founded one only if it has put some desk on the other side.
proof fn a_complete_tally_keeps_what_is_founded(grounds: Grounds, founded: Tally, complete: Tally) {
  claim if grounds.is_founded(founded) and grounds.is_complete(complete) {
    complete.includes(founded)
      or (any desk in founded.skipped { complete.counted.has(desk) })
      or any desk in founded.counted {
        complete.skipped.has(desk) and grounds.is_supported(complete, desk)
      }
  }
}

// ## What follows for a caller

// If no decision was made on NONE, one counts exactly while its facts are all as its desk saw them.
pub proof fn a_decision_that_holds_counts(story: Story, desk: Name) {
  require story.decisions.has(desk)
  require every _, decision in story.decisions {
    every _, seen in decision.basis { seen is :given(_) }
  }

  claim story.counted.has(desk)
    == every fact, seen in story.decisions[desk].basis { story.value_of(fact) == seen }
}

// A desk isn't skipped while its decision's facts hold, if those are facts that it's still for.
pub proof fn a_desk_keeps_a_caller_whom_it_is_for(story: Story, directory: Directory, desk: Name) {
  require story.follows(directory)

  claim if story.decisions.get(desk) is some(decision)
      and story.holds(decision.basis)
      and directory.get(desk) is some(declaration)
      and is_for(declaration, decision.basis) {
    story.counted.has(desk)
  }
}

// Whether these facts have a value for each need without `?`, and one that the WHEN allows.
pub spec fn is_for(declaration: Declaration, basis: Facts) -> Bool {
  (every fact in declaration.needs {
    declaration.optional.has(fact) or basis.get(fact) is some(:given(_))
  })
    and every fact, values in declaration.conditions {
      basis.get(fact) is some(:given(value)) and values.has(value)
    }
}

// Whether `desk` decided on an answer that the caller has since corrected.
pub spec fn rests_on_old_answer(story: Story, desk: Name) -> Bool {
  story.decisions.get(desk) is some(decision)
    and any fact, value in decision.basis { fact is :answer(_) and story.value_of(fact) != value }
}

// Whether `desk` decided on one of the findings of `source`, and not on its being skipped.
pub spec fn rests_on_desk(story: Story, desk: Name, source: Name) -> Bool {
  story.decisions.get(desk) is some(decision) and any fact, value in decision.basis {
    fact is :finding(from, _) and from == source and value is :given(_)
  }
}

// A corrected answer reaches every decision that's built on it, through any number of desks.
pub proof fn corrections_reach_every_dependent(story: Story, chain: [Name], at: Size) {
  require at < chain.size and rests_on_old_answer(story, chain[0])
  require every i in 1..chain.size { rests_on_desk(story, chain[i], chain[i - 1]) }

  claim not story.counted.has(chain[at])

  if at > 0 {
    corrections_reach_every_dependent(story, chain, at - 1)
    suspension_spreads(story, chain[at], chain[at - 1])
  }
}

// Once a finding is amended, no decision counts that was made on another value of it.
pub proof fn amendments_reach_every_user(
  story: Story,
  was: Story,
  desk: Name,
  findings: Findings,
  user: Name,
  name: Name,
) {
  require story.is_amended(was, desk, findings)

  claim if was.decisions.get(user) is some(decision)
      and decision.basis.get(:finding(desk, name)) is some(:given(seen))
      and findings.get(name) != seen {
    not story.counted.has(user)
  }

  prove story.decisions[desk].findings.get(name) == findings.get(name)
  prove if story.counted.has(user) { story.holds(story.decisions[user].basis) }
}

proof fn suspension_spreads(story: Story, desk: Name, source: Name) {
  require rests_on_desk(story, desk, source) and not story.counted.has(source)
  claim not story.counted.has(desk)
}
