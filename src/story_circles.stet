// Desks that have swapped order can wait for each other's skips in a circle. This is the rule for
// it:
//
// 1. Whatever is certain is added first.
// 2. Of the ruled-out desks that are left, one is skipped before its facts are known. It's the
//    first in the story's last list of skips, or else the first to have decided. Then it's back to
//    step 1. That list is in the order that the last tally added them, which is by name unless one
//    skip had to wait for another. It doesn't say which desk has been skipped for longest.
// 3. If such a desk's facts all turn out to be back, its decision is *held back*. That's right only
//    if they're back because of that skip. So the tally is made again with other skips, if some are
//    found that let it count.
part of story

// Returns the whole tally, by all three steps. Given its own result's skips as `was_skipped`, it
// makes the same choices again, so working a story out twice changes nothing.
fn Grounds.settle(self, start: Tally, was_skipped: Set<Name>) -> Tally {
  claim @extends(result, start) and @is_complete(result)
  claim uses_none(@decisions) or @counts_all(result, except: start.skipped)

  var skip_first = copy was_skipped
  loop {
    found = @break_circles(start, skip_first)
    skip_first = @better_skips(start, found) else return found
  }
}

// Steps 1 and 2. It leaves no desk to add, but may hold a decision back.
fn Grounds.break_circles(self, start: Tally, skip_first: Set<Name>) -> Tally {
  claim @extends(result, start) and @is_complete(result)
  claim uses_none(@decisions) or @counts_all(result, except: start.skipped)

  in_turn = skip_first.keys() + @decisions.keys()
  var found = @add_certain(start)
  while in_turn.first_where(it => @can_skip(found, it)) is some(desk) {
    invariant @extends(found, start) and @is_stuck(found)
    invariant uses_none(@decisions) or @counts_all(found, except: start.skipped)

    spec before = found
    found.skipped.add(desk)
    proof a_step_keeps_it_founded(self, before, found)
    proof only_none_rests_on_a_skip(self, found, before)
    prove uses_none(@decisions) or @has_none_to_count(found)
    found = @add_certain(found)
    proof only_none_rests_on_a_skip(self, found, before)
  }

  found
}

// Step 3. Looks for a decision that's held back, and would still have its facts if its desk weren't
// skipped. Returns the desks to skip first, so that it counts. No proof relies on its answer.
fn Grounds.better_skips(self, start: Tally, found: Tally) -> Set<Name>? {
  if not found.skipped.any(desk => @is_supported(found, desk)) { return none }

  certain = @add_certain(start)
  held = @held_back(certain, found)
  for desk in held.sorted_by(it => @awaited_by(certain, it).size) {
    skips = (@skips_to_restore(certain, found, desk) else continue).union(found.skipped)
    other = @break_circles(start, skips)

    // A desk that's held back instead has to be waiting for more desks, and then gets its own turn.
    // So `settle` can't go round for ever.
    depth = @awaited_by(certain, desk).size
    if other.counted.has(desk)
        and @held_back(certain, other)
          .all(it => held.has(it) or @awaited_by(certain, it).size > depth) {
      return skips
    }
  }

  none
}

// Supposes that the desk's decision counts, to see which of the desks that it's waiting for would
// be skipped then. Those skips have to bring it back from nothing, and not hold another back.
fn Grounds.skips_to_restore(self, certain: Tally, found: Tally, desk: Name) -> Set<Name>? {
  held = @held_back(certain, found)
  awaited = @awaited_by(certain, desk)
  directory = @directory.filter((it, _) => awaited.has(it))
  nearby = Grounds { ..self, directory }
  var supposed = copy certain
  supposed.counted.add(desk)
  loop {
    skips = nearby.break_circles(supposed, found.skipped).skipped
    other = nearby.break_circles(certain, skips)
    losers = @held_back(certain, other).filter(it => not held.has(it))
    if losers.is_empty() {
      return if other.counted.has(desk) { skips } else { none }
    }

    // Perhaps they can count as well.
    if losers.all(it => supposed.counted.has(it)) { return none }
    supposed.counted.extend(losers)
  }
}

// Leaves out those that could never count.
fn Grounds.held_back(self, certain: Tally, found: Tally) -> List<Name> {
  found.skipped.keys().filter(desk => not certain.has(desk) and @is_supported(found, desk))
}

// Returns `desk` and the desks that it's waiting for, directly or not. Those in a circle all have
// the same ones, and a desk that's only waiting for them has more.
fn Grounds.awaited_by(self, certain: Tally, desk: Name) -> Set<Name> {
  var awaited = Set.of([desk]), to_visit: List<Name> = [desk]
  while to_visit.pop() is some(next) {
    var wanted = @decisions.get(next)?.basis.keys() else []
    if @directory.get(next) is some(declaration) and not @has_reason(certain, next) {
      wanted.append(declaration.needs.keys().filter(fact => declaration.requires(fact)))
    }

    for fact in wanted {
      if fact is :finding(source, _) and not certain.has(source) and awaited.add(source) {
        to_visit.push(source)
      }
    }
  }

  awaited
}
