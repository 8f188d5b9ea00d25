// Desks that have swapped order can wait for each other's skips in a circle, and then one of them
// is skipped before its facts are known. If they all turn out to be back, its decision is *held
// back*. That's right only if they're back because of that skip, which this checks.
part of story

type Search {
  answers: read Answers,
  decisions: read Decisions,
  directory: read Directory,
  certain: Tally,  // This much is so, however the circles are broken.
}

// Looks for a decision that's held back, and would still have its facts if its desk weren't
// skipped. Returns the skips to prefer, so that it counts.
fn better_skips(
  answers: Answers,
  decisions: Decisions,
  directory: Directory,
  start: Tally,
  found: Tally,
) -> Set<Name>? {
  if not found.skipped.any(desk => is_supported(answers, decisions, found, desk)) { return none }

  certain = extend(answers, decisions, directory, start, choices: [])
  search = Search { answers, decisions, directory, certain }
  held = search.held_back(found)
  for desk in held.sorted_by(it => search.awaited_by(it).size) {
    skips = (search.skips_to_restore(desk, found) else continue).union(found.skipped)
    other = complete(answers, decisions, directory, start, skips)

    // A desk that's held back instead has to be waiting for more desks, and then gets its own turn.
    // So `tally` can't go round for ever.
    depth = search.awaited_by(desk).size
    if other.counted.has(desk)
        and search.held_back(other).all(it => held.has(it) or search.awaited_by(it).size > depth) {
      return skips
    }
  }

  none
}

// Supposes that the desk's decision counts, to see which of the desks that it's waiting for would
// be skipped then. Those skips have to bring it back from nothing, and not hold another back.
fn Search.skips_to_restore(self, desk: Name, found: Tally) -> Set<Name>? {
  held = @held_back(found)
  awaited = @awaited_by(desk)
  nearby = @directory.filter((it, _) => awaited.has(it))
  var supposed = copy @certain
  supposed.counted.add(desk)
  loop {
    skips = complete(@answers, @decisions, nearby, supposed, found.skipped).skipped
    other = complete(@answers, @decisions, nearby, @certain, skips)
    losers = @held_back(other).filter(it => not held.has(it))
    if losers.is_empty() {
      return if other.counted.has(desk) { skips } else { none }
    }

    // Perhaps they can count as well.
    if losers.all(it => supposed.counted.has(it)) { return none }
    supposed.counted.extend(losers)
  }
}

// Leaves out those that could never count.
fn Search.held_back(self, found: Tally) -> List<Name> {
  found.skipped.keys()
    .filter(desk => not @certain.has(desk) and is_supported(@answers, @decisions, found, desk))
}

// Returns `desk` and the desks that it's waiting for, directly or not. Those in a circle all have
// the same ones, and a desk that's only waiting for them has more.
fn Search.awaited_by(self, desk: Name) -> Set<Name> {
  var awaited = Set.of([desk]), to_visit: List<Name> = [desk]
  while to_visit.pop() is some(next) {
    var wanted = @decisions.get(next)?.basis.keys() else []
    if @directory.get(next) is some(declaration)
        and not has_reason(@answers, @decisions, @directory, @certain, next) {
      wanted.append(declaration.needs.keys().filter(fact => declaration.requires(fact)))
    }

    for fact in wanted {
      if fact is :finding(source, _) and not @certain.has(source) and awaited.add(source) {
        to_visit.push(source)
      }
    }
  }

  awaited
}
