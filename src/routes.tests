import ./desks { Declaration }
import ./story { Decision }

const roster: List<Name> = ["grant", "intake", "safety"]

fn directory() -> Directory {
  finds = Set<Name>.of(["x"])
  Map.of_pairs([
    ("grant", Declaration { needs: Set.of([:answer("bill"), :finding("intake", "x")]), finds }),
    ("intake", Declaration { needs: Set.of([:answer("income")]), finds }),
    ("safety", Declaration { needs: Set.of([:answer("boiler"), :answer("income")]), finds }),
  ])
}

test "questions wait until their desk has its findings, and go on while another desk is ready" {
  var told = Story.new()
  expect plan(told, roster, directory()) == Route { remaining: roster, question: "income" }

  told.confirm("income", "900")
  expect plan(told, roster, directory())
    == Route { remaining: roster, ready: ["intake"], question: "boiler" }

  basis = briefing(told, "intake", directory()["intake"].needs) else panic("intake is ready")
  told.decide("intake", Decision { basis, findings: Map.of_pairs([("x", "low")]) })
  expect plan(told, roster, directory())
    == Route { remaining: ["grant", "safety"], question: "bill" }
}

test "a desk that has never dialed in still has to see the caller" {
  expect plan(Story.new(), ["appeals"], directory()) == Route { remaining: ["appeals"] }
}
