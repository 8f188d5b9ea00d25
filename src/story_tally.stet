// Works out which decisions count and which desks are skipped. Each can lead to more of the other,
// so they're found together, a desk at a time. Nothing is added until all that it rests on has
// been.
part of story

// `skipped` is in the order that the desks were added, and a story saves it so.
data Tally { counted: Set<Name> = Set(), skipped: Set<Name> = Set() }

// Adds to `start` until there's no more to add. Given its own result's skips as `was_skipped`, it
// makes the same choices again, so working a story out twice changes nothing.
fn tally(
  answers: Answers,
  decisions: Decisions,
  directory: Directory,
  start: Tally,
  was_skipped: Set<Name>,
) -> Tally {
  proved require is_sound(answers, decisions, start)

  claim is_sound(answers, decisions, result)
  claim every desk in start.counted { result.counted.has(desk) }
  claim every desk, _ in decisions {
    result.has(desk) or not is_supported(answers, decisions, result, desk)
  }

  claim every desk, _ in directory {
    result.has(desk) or not has_reason(answers, decisions, directory, result, desk)
  }

  claim if has_reasons(answers, decisions, directory, start) {
    has_reasons(answers, decisions, directory, result)
  }

  claim uses_none(decisions) or counts_all(answers, decisions, result, except: start.skipped)

  var preferred = copy was_skipped
  loop {
    found = complete(answers, decisions, directory, start, preferred)
    preferred = better_skips(answers, decisions, directory, start, found) else return found
  }
}

// Breaks each circle by skipping the first of the preferred desks, or else the first to have
// decided.
fn complete(
  answers: Answers,
  decisions: Decisions,
  directory: Directory,
  start: Tally,
  preferred: Set<Name>,
) -> Tally {
  extend(answers, decisions, directory, start, choices: preferred.keys() + decisions.keys())
}

// Stops short at a circle if none of its desks is among the choices.
fn extend(
  answers: Answers,
  decisions: Decisions,
  directory: Directory,
  take start: Tally,
  choices: [Name],
) -> Tally {
  claim if is_sound(answers, decisions, old start) { is_sound(answers, decisions, result) }
  claim every desk in (old start).counted { result.counted.has(desk) }
  claim every desk, _ in decisions {
    result.has(desk) or not is_supported(answers, decisions, result, desk)
  }

  claim every desk, _ in directory {
    result.has(desk)
      or not has_reason(answers, decisions, directory, result, desk)
      or (decisions.has(desk) and not choices.has(desk))
  }

  claim if has_reasons(answers, decisions, directory, old start) {
    has_reasons(answers, decisions, directory, result)
  }

  // Without NONE, no decision turns on a skip, so they're all counted before any skip is added.
  claim uses_none(decisions) or counts_all(answers, decisions, result, except: (old start).skipped)

  var found = start
  loop {
    invariant if is_sound(answers, decisions, old start) { is_sound(answers, decisions, found) }
    invariant every desk in (old start).counted { found.counted.has(desk) }
    invariant if has_reasons(answers, decisions, directory, old start) {
      has_reasons(answers, decisions, directory, found)
    }

    invariant every desk in (old start).skipped { found.skipped.has(desk) }
    invariant uses_none(decisions)
      or identical(found.skipped, (old start).skipped)
      or counts_all(answers, decisions, found, except: (old start).skipped)

    if next_supported(answers, decisions, found) is some(desk) {
      found.counted.add(desk)
    } else {
      found.skipped.add(
        next_skipped(answers, decisions, directory, found, choices) else return found
      )
    }
  }
}

fn Tally.has(self, desk: Name) -> Bool { @counted.has(desk) or @skipped.has(desk) }

spec fn is_sound(answers: Answers, decisions: Decisions, found: Tally) -> Bool {
  every desk in found.counted {
    is_supported(answers, decisions, found, desk) and not found.skipped.has(desk)
  }
}

spec fn counts_all(
  answers: Answers,
  decisions: Decisions,
  found: Tally,
  except: Set<Name>,
) -> Bool {
  every desk, _ in decisions {
    found.counted.has(desk) or except.has(desk) or not is_supported(answers, decisions, found, desk)
  }
}

spec fn has_reasons(
  answers: Answers,
  decisions: Decisions,
  directory: Directory,
  found: Tally,
) -> Bool {
  every desk in found.skipped { has_reason(answers, decisions, directory, found, desk) }
}

fn next_supported(answers: Answers, decisions: Decisions, found: Tally) -> Name? {
  for desk, _ in decisions {
    if not found.has(desk) and is_supported(answers, decisions, found, desk) { return desk }
  }

  none
}

// A desk that's ruled out isn't skipped if its decision counts, and that may turn on other skips.
// So those are found first. If each of these desks is waiting for another, one has to go anyway,
// and it's the first in `choices`.
fn next_skipped(
  answers: Answers,
  decisions: Decisions,
  directory: Directory,
  found: Tally,
  choices: [Name],
) -> Name? {
  claim if result is some(desk) {
    not found.has(desk) and has_reason(answers, decisions, directory, found, desk)
  }

  claim if result is none {
    every desk, _ in directory {
      found.has(desk)
        or not has_reason(answers, decisions, directory, found, desk)
        or (decisions.has(desk) and not choices.has(desk))
    }
  }

  var waiting = Set<Name>(), hopeful = Set<Name>()
  for desk, _ in directory {
    invariant every other, _ in directory {
      _rest.has(other)
        or found.has(other)
        or not has_reason(answers, decisions, directory, found, other)
        or (waiting.has(other) and decisions.has(other))
    }

    if found.has(desk) or not has_reason(answers, decisions, directory, found, desk) { continue }
    if not decisions.has(desk) { return desk }
    if waiting.is_empty() { hopeful = may_count(answers, decisions, directory, found) }
    if not hopeful.has(desk) { return desk }
    waiting.add(desk)
  }

  // A decision is no use if it needs its own desk's skip. This is slower to find, so it comes last.
  for desk in waiting {
    if not may_count(answers, decisions, directory, found, unskipped: desk).has(desk) {
      return desk
    }
  }

  choices.first_where(desk => waiting.has(desk))
}

// Returns the desks whose decisions more skips could make count. It hopes for the best, so it lets
// a desk that's still open both count and be skipped.
fn may_count(
  answers: Answers,
  decisions: Decisions,
  directory: Directory,
  found: Tally,
  unskipped: Name? = none,
) -> Set<Name> {
  var hoped = copy found, has_grown = true
  while has_grown {
    has_grown = false
    for desk, _ in directory {
      if found.has(desk) { continue }
      if not hoped.counted.has(desk) and is_supported(answers, decisions, hoped, desk) {
        hoped.counted.add(desk)
        has_grown = true
      }

      if desk != unskipped
          and not hoped.skipped.has(desk)
          and has_reason(answers, decisions, directory, hoped, desk) {
        hoped.skipped.add(desk)
        has_grown = true
      }
    }
  }

  hoped.counted
}

// Whether `desk` has a decision whose facts all hold.
fn is_supported(answers: Answers, decisions: Decisions, found: Tally, desk: Name) -> Bool {
  decisions.get(desk) is some(decision)
    and all_hold(answers, decisions, found.counted, found.skipped, decision.basis)
}

// Whether any decision was made on NONE.
fn uses_none(decisions: Decisions) -> Bool {
  decisions.any((_, decision) => decision.basis.any((_, seen) => seen is :absent))
}

// Whether there's a reason to skip `desk`.
fn has_reason(
  answers: Answers,
  decisions: Decisions,
  directory: Directory,
  found: Tally,
  desk: Name,
) -> Bool {
  declaration = directory.get(desk) else return false
  declaration.conditions.any(
    (fact, values) => look_up(answers, decisions, found.counted, fact) is some(value)
      and not values.has(value)
  )
    or declaration.needs.any(
      fact => fact is :finding(source, _)
        and found.skipped.has(source)
        and declaration.requires(fact)
    )
}

fn all_hold(
  answers: Answers,
  decisions: Decisions,
  counted: Set<Name>,
  skipped: Set<Name>,
  basis: Facts,
) -> Bool {
  every fact, seen in basis {
    match seen {
      :given(value) => look_up(answers, decisions, counted, fact) == value
      :absent => fact is :finding(source, _) and skipped.has(source)
    }
  }
}

fn look_up(answers: Answers, decisions: Decisions, counted: Set<Name>, fact: Fact) -> Value? {
  match fact {
    :answer(name) => answers.get(name)
    :finding(desk, name) => if counted.has(desk) {
      (try decisions.get(desk)).findings.get(name)
    } else {
      none
    }
  }
}
