// Works out which decisions count and which desks are skipped, as far as that's certain. Each can
// lead to more of the other, so they're found together, a desk at a time. Nothing is added until
// all that it rests on has been. story_circles.stet settles the rest.
part of story

// What has been found so far. `skipped` is in the order that the desks were added.
data Tally { counted: Set<Name> = Set(), skipped: Set<Name> = Set() }

fn Tally.has(self, desk: Name) -> Bool { @counted.has(desk) or @skipped.has(desk) }

// All that a tally is worked out from.
type Grounds { answers: read Answers, decisions: read Decisions, directory: read Directory }

// Adds to `start` until all that's left is desks in a circle, and those that are waiting for them.
fn Grounds.add_certain(self, take start: Tally) -> Tally {
  claim @extends(result, old start) and @is_stuck(result)

  // Without NONE, no decision turns on a skip, so they're all counted before any skip is added.
  claim uses_none(@decisions) or @counts_all(result, except: (old start).skipped)
  claim if not uses_none(@decisions) and @has_none_to_count(old start) {
    identical(result.counted, (old start).counted)
  }

  var found = start
  loop {
    invariant @extends(found, old start)
    invariant uses_none(@decisions)
      or identical(found.skipped, (old start).skipped)
      or @counts_all(found, except: (old start).skipped)
    invariant if not uses_none(@decisions) and @has_none_to_count(old start) {
      identical(found.counted, (old start).counted) and @has_none_to_count(found)
    }

    spec before = found
    if @next_to_count(found) is some(desk) {
      found.counted.add(desk)
    } else {
      found.skipped.add(@next_to_skip(found) else return found)
      proof only_none_rests_on_a_skip(self, found, before)
    }

    proof a_step_keeps_it_founded(self, before, found)
  }
}

fn Grounds.next_to_count(self, found: Tally) -> Name? {
  claim if result is some(desk) { not found.has(desk) and @is_supported(found, desk) }
  claim if result is none { @has_none_to_count(found) }

  for desk, _ in @decisions {
    if not found.has(desk) and @is_supported(found, desk) { return desk }
  }

  none
}

// A desk that's ruled out isn't skipped if its decision counts, and that may turn on other skips.
// So this returns one only if it has no decision that could come to count.
fn Grounds.next_to_skip(self, found: Tally) -> Name? {
  claim if result is some(desk) { @can_skip(found, desk) }
  claim if result is none {
    every desk, _ in @directory { not @can_skip(found, desk) or @decisions.has(desk) }
  }

  var waiting = Set<Name>(), hopeful = Set<Name>()
  for desk, _ in @directory {
    if not @can_skip(found, desk) { continue }
    if not @decisions.has(desk) { return desk }
    if waiting.is_empty() { hopeful = @may_count(found) }
    if not hopeful.has(desk) { return desk }
    waiting.add(desk)
  }

  // A decision is no use if it needs its own desk's skip. This is slower to find, so it comes last.
  for desk in waiting {
    if not @may_count(found, unskipped: desk).has(desk) { return desk }
  }

  none
}

// Returns the desks whose decisions more skips could make count. It hopes for the best, so it lets
// a desk that's still open both count and be skipped.
fn Grounds.may_count(self, found: Tally, unskipped: Name? = none) -> Set<Name> {
  var hoped = copy found, has_grown = true
  while has_grown {
    has_grown = false
    for desk, _ in @directory {
      if found.has(desk) { continue }
      if not hoped.counted.has(desk) and @is_supported(hoped, desk) {
        hoped.counted.add(desk)
        has_grown = true
      }

      if desk != unskipped and not hoped.skipped.has(desk) and @has_reason(hoped, desk) {
        hoped.skipped.add(desk)
        has_grown = true
      }
    }
  }

  hoped.counted
}

// Whether `desk` has a decision whose facts all hold.
fn Grounds.is_supported(self, found: Tally, desk: Name) -> Bool {
  @decisions.get(desk) is some(decision)
    and all_hold(@answers, @decisions, found.counted, found.skipped, decision.basis)
}

// Whether `desk` is ruled out, and has yet to be counted or skipped.
fn Grounds.can_skip(self, found: Tally, desk: Name) -> Bool {
  not found.has(desk) and @has_reason(found, desk)
}

// Whether there's a reason to skip `desk`.
fn Grounds.has_reason(self, found: Tally, desk: Name) -> Bool {
  declaration = @directory.get(desk) else return false
  declaration.conditions.any(
    (fact, values) => look_up(@answers, @decisions, found.counted, fact) is some(value)
      and not values.has(value)
  )
    or declaration.needs.any(
      fact => fact is :finding(source, _)
        and found.skipped.has(source)
        and declaration.requires(fact)
    )
}

// ## The tests that a Story shares with a tally
//
// They take its fields one by one, since a Story's own claims use them.

// Whether any decision was made on NONE.
fn uses_none(decisions: Decisions) -> Bool {
  decisions.any((_, decision) => decision.basis.any((_, seen) => seen is :absent))
}

fn all_hold(
  answers: Answers,
  decisions: Decisions,
  counted: Set<Name>,
  skipped: Set<Name>,
  basis: Facts,
) -> Bool {
  every fact, seen in basis {
    match seen {
      :given(value) => look_up(answers, decisions, counted, fact) == value
      :absent => fact is :finding(source, _) and skipped.has(source)
    }
  }
}

fn look_up(answers: Answers, decisions: Decisions, counted: Set<Name>, fact: Fact) -> Value? {
  match fact {
    :answer(name) => answers.get(name)
    :finding(desk, name) => if counted.has(desk) {
      (try decisions.get(desk)).findings.get(name)
    } else {
      none
    }
  }
}
