import ./fixtures/declarations { directory_of }

const roster: List<Name> = ["grant", "intake", "safety"]

fn directory() -> Directory {
  directory_of(["grant bill intake.x", "intake income", "safety boiler income"])
}

test "questions wait until their desk has its findings, and go on while another desk is ready" {
  var told = Story.new()
  expect plan(told, roster, directory()) == Route { remaining: roster, question: "income" }

  told.confirm("income", "900", directory())
  expect plan(told, roster, directory())
    == Route { remaining: roster, ready: ["intake"], question: "boiler" }

  basis = briefing(told, "intake", directory()["intake"].needs) else panic("intake is ready")
  told.decide("intake", basis, Map.of_pairs([("x", "low")]), directory())
  expect plan(told, roster, directory())
    == Route { remaining: ["grant", "safety"], question: "bill" }
}

test "a desk that has never dialed in still has to see the caller" {
  expect plan(Story.new(), ["appeals"], directory()) == Route { remaining: ["appeals"] }
}

// The desks decide on the facts in `decided`, and then have the needs in `declared`. Returns those
// that the caller can go to after correcting their income. Any desk called `closed` has left DESKS.
fn after_correction(decided: [Text], declared: [Text]) -> List<Name> {
  var told = Story.new()
  told.confirm("income", "900", Map())
  for desk, declaration in directory_of(decided) {
    basis = briefing(told, desk, declaration.needs) else panic("the desk is ready")
    told.decide(desk, basis, Map.of_pairs([("x", "low")]), Map())
  }

  now = directory_of(declared)
  told.confirm("income", "950", now)
  plan(told, now.keys().filter(desk => desk != "closed"), now).ready
}

test "a caller returns to a suspended desk only for a finding that can never be confirmed" {
  // Once `a` has looked again, `b` may count again, directly or by way of `s`.
  expect after_correction(["closed income", "a closed.x", "b a.x"], ["closed income", "a", "b"])
    == ["a"]
  expect after_correction(
    ["closed income", "a closed.x", "s income", "b s.x"],
    ["closed income", "a", "s a.x", "b"],
  ) == ["a"]

  // Here `b` can't, whatever `a` finds.
  expect after_correction(
    ["closed income", "a closed.x", "b a.x closed.x"],
    ["closed income", "a", "b"],
  ) == ["a", "b"]

  // The finding that `a` is waiting for now needs one of its own.
  expect after_correction(["s income", "a s.x", "b a.x"], ["s a.x", "a", "b"]) == ["a"]
}

test "if suspended desks wait for each other, either may come first, but not one that's after them" {
  expect after_correction(
    ["s income", "t income", "a s.x", "b t.x", "c a.x"],
    ["s b.x", "t a.x", "a", "b", "c"],
  ) == ["a", "b"]
}
