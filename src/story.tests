import random
import ./fixtures/cases { after_intake, Case }
import ./fixtures/declarations { directory_of }
import ./routes

// Supply depends on grant, which depends on intake. Safety depends on none of them.
fn decided_case() -> Case {
  var case = Case {}
  for line in ["intake income", "grant intake.x", "supply grant.x boiler", "safety boiler"] {
    case.declare(line)
  }

  case.answer("income", "900")
  case.answer("boiler", "gas")
  case.visit("intake", "low")
  case.visit("grant", "300")
  case.visit("supply", "credited")
  case.visit("safety", "sound")
  case
}

test "a correction suspends the findings that depend on it, and no others" {
  var case = decided_case()
  case.answer("income", "1500")
  expect case.counting() == ["safety"]
  expect case.story.value_of(:finding(each("intake", "grant", "supply"), "x")) is none
}

test "repeating an answer, or adding one, suspends nothing" {
  var case = decided_case()
  case.answer("income", "900")
  case.answer("rent", "400")
  expect case.counting() == ["grant", "intake", "safety", "supply"]
}

test "when a desk finds the same again, the decisions after it count again" {
  var case = decided_case()
  case.answer("income", "950")
  case.visit("intake", "low")
  expect case.counting() == ["grant", "intake", "safety", "supply"]
}

test "when a desk finds something else, the decisions after it stay suspended" {
  var case = decided_case()
  case.answer("income", "1500")
  case.visit("intake", "middle")
  expect case.counting() == ["intake", "safety"]

  case.visit("grant", "300")
  expect case.counting() == ["grant", "intake", "safety", "supply"]
}

test "taking a correction back restores a decision, unless the desk has decided again" {
  var case = decided_case()
  case.answer("income", "1500")
  case.answer("income", "900")
  expect case.counting() == ["grant", "intake", "safety", "supply"]

  case.answer("income", "1500")
  case.visit("intake", "middle")
  case.answer("income", "900")
  expect case.counting() == ["safety"]
}

test "a decision is judged by its own basis, even after two desks swap order" {
  var case = Case {}
  for line in ["a income", "b a.x"] { case.declare(line) }
  case.answer("income", "900")
  case.visit("a", "1")
  case.visit("b", "2")
  case.answer("income", "950")
  for line in ["b", "a b.x"] { case.declare(line) }
  case.visit("b", "2")
  case.visit("a", "1")
  case.answer("income", "900")
  expect case.counting() == ["a", "b"]
}

test "a changed WHEN doesn't undo a decision that rests on a skip, whichever desk came first" {
  var case = after_intake(each(["pay", "oil"], ["oil", "pay"]))
  case.declare("oil intake.x WHEN intake.x 2")
  case.declare("pay intake.x oil.x?")
  case.visit("pay", "1")
  case.declare("pay intake.x oil.x? WHEN intake.x 2")
  expect case.standings(["oil", "pay"]) == [:skipped, :counts]

  case.answer("income", "950")
  case.visit("intake", "1")
  expect case.standings(["oil", "pay"]) == [:skipped, :counts]
}

test "a decision on NONE stops counting when the skipped desk's own decision comes back" {
  var case = after_intake(["checks bank", "oil intake.x checks.x", "pay oil.x?"])
  case.visit("checks", "1")
  case.visit("oil", "1")
  case.declare("oil intake.x checks.x WHEN intake.x 2")
  case.answer("bank", "5678")
  case.visit("pay", "1")
  expect case.standings(["oil", "pay"]) == [:skipped, :counts]

  case.visit("checks", "1")
  expect case.standings(["oil", "pay"]) == [:counts, :recheck]
}

test "a skip ends when the desk's own decision comes back, and so do the skips that it led to" {
  var case = after_intake(["checks bank", "oil intake.x checks.x", "delivery oil.x"])
  case.visit("checks", "1")
  case.visit("oil", "1")
  case.declare("oil intake.x checks.x WHEN intake.x 2")
  case.answer("bank", "5678")
  expect case.standings(["oil", "delivery"]) == [:skipped, :skipped]

  case.visit("checks", "1")
  expect case.standings(["oil", "delivery"]) == [:counts, :undecided]
}

test "a skip can't rest on a decision that rests on that skip" {
  var case = after_intake(["oil intake.x WHEN intake.x 2", "pay oil.x?"])
  case.visit("pay", "1")
  case.declare("pay")
  case.declare("oil pay.x WHEN pay.x 2")
  expect case.standings(["oil", "pay"]) == [:undecided, :suspended]
  expect routes.plan(case.story, ["oil", "pay"], case.directory).ready == ["pay"]
}

test "a decision doesn't come back on the strength of its own desk's skip" {
  var case = after_intake(["pay bank", "oil pay.x"])
  case.visit("pay", "1")
  case.visit("oil", "1")
  case.declare("oil intake.x WHEN intake.x 2")
  case.declare("pay bank oil.x?")
  case.answer("bank", "5678")
  case.visit("pay", "1")
  expect case.standings(["oil", "pay"]) == [:skipped, :counts]

  case.answer("rent", "400")
  expect case.standings(["oil", "pay"]) == [:skipped, :counts]
}

test "if two decisions each rest on skipping the other, a changed WHEN doesn't swap them" {
  var case = after_intake(each(["a", "b"], ["b", "a"]))
  case.declare("a intake.x WHEN intake.x 2")
  case.declare("b a.x?")
  case.visit("b", "1")
  case.declare("b intake.x WHEN intake.x 2")
  case.declare("a b.x?")
  case.visit("a", "1")
  case.declare("a intake.x b.x? WHEN intake.x 2")
  expect case.standings(["a", "b"]) == [:counts, :skipped]
}

test "an amendment stops the decisions that used the old value, until it's amended back" {
  desks: List<Name> = ["intake", "grant", "supply", "safety"]
  var case = decided_case()
  case.amend("intake", "middle")
  expect case.story.value_of(:finding("intake", "x")) == :given("middle")
  expect case.standings(desks) == [:counts, :recheck, :suspended, :counts]

  case.amend("intake", "low")
  var restored = decided_case().story
  restored.decisions["intake"].number = 3
  expect case.story == restored
}

test "amending a decision that doesn't count doesn't confirm it" {
  var case = decided_case()
  case.answer("income", "1500")
  case.amend("intake", "middle")
  expect case.standings(["intake", "grant"]) == [:recheck, :suspended]

  case.answer("income", "900")
  expect case.standings(["intake", "grant"]) == [:counts, :recheck]
}

test "amending a skipped desk's old decision doesn't undo one that was made on NONE" {
  var case = after_intake(["oil intake.x WHEN intake.x 1", "pay oil.x?"])
  case.visit("oil", "300")
  case.amend("intake", "2")
  case.visit("pay", "0")
  case.amend("oil", "30")
  expect case.standings(["oil", "pay"]) == [:skipped, :counts]

  case.amend("intake", "1")
  expect case.standings(["oil", "pay"]) == [:counts, :recheck]
  expect case.story.value_of(:finding("oil", "x")) == :given("30")
}

test "if desks have swapped order, an amendment can change the facts under its own decision" {
  var case = after_intake(["a intake.x WHEN intake.x 2", "b a.x?", "pay b.x?"])
  case.visit("b", "1")
  case.declare("b intake.x WHEN intake.x 2")
  case.declare("a pay.x")
  case.visit("pay", "1")
  case.visit("a", "1")
  case.declare("a intake.x pay.x WHEN intake.x 2")
  expect case.standings(["a", "b", "pay"]) == [:counts, :skipped, :counts]

  // Now a is skipped, as it was when b decided, so pay has a value in place of NONE.
  case.amend("pay", "2")
  expect case.standings(["a", "b", "pay"]) == [:skipped, :counts, :recheck]
}

// Desks swap order here all the time, so many of these stories have circles in them.
test "however desks change, a caller can finish, and an answer that nobody used changes nothing" {
  set_time_limit(120s)
  has_amendments = each(false, true)
  names: List<Name> = ["a", "b", "c", "d"]
  for seed in 0..300 {
    var rng = random.new(u64(seed)), case = after_intake(["a", "b", "c", "d"])
    for _ in 0..40 {
      desk = names[rng.below(4)]
      other = names[rng.below(4)]
      needs = ["", "bank", "{other}.x", "{other}.x?", "{other}.x?"][rng.below(5)]
      condition = ["", "", "intake.x WHEN intake.x 2", "{other}.x WHEN {other}.x 1"][rng.below(4)]
      if needs.ends_with("?") and condition.starts_with(other) { continue }
      if not case.try_declare("{desk} {needs} {condition}") { continue }

      if rng.below(3) == 0 { case.answer("bank", "{rng.below(2)}") }
      if has_amendments and case.story.decisions.has(other) { case.amend(other, "{rng.below(2)}") }

      var visits = 0
      while rng.choice(routes.plan(case.story, names, case.directory).ready) is some(next) {
        case.visit(next, "{rng.below(2)}")
        visits += 1
        expect visits <= 10
      }

      before = case.standings(names)
      expect before.all(standing => standing is :counts | :skipped)
      case.answer("rent", "400")
      expect case.standings(names) == before
    }
  }
}

// ## Tangled stories
//
// Any desk here may have decided on any other's finding or skip, as if they had often swapped
// order.

const tangled_desks: List<Name> = ["a", "b", "c", "d", "e"]

// Reads lines such as `c d.x e.x?`, for a decision of c's that was made on `d.x 1` and `NONE e.x`.
// Each also rests on the answer that's named after its desk, and none of those is given yet.
fn tangle(lines: [Text]) -> Case {
  var decisions = Decisions()
  for desk, declaration in directory_of(lines) {
    var basis = Map.of_pairs([(Fact.answer(desk), FactValue.given("1"))])
    for fact in declaration.needs {
      basis[fact] = if declaration.optional.has(fact) { :absent } else { :given("1") }
    }

    decisions[desk] = Decision { basis, findings: Map.of_pairs([("x", "1")]) }
  }

  var case = Case { story: Story { decisions } }
  for line in ["intake"] + tangled_desks.map(desk => "{desk}") { case.declare(line) }
  case.visit("intake", "1")
  case
}

test "a decision comes back even if another in its circle has to come back with it" {
  var case = tangle(["e c.x? a.x?", "b a.x?", "a b.x?", "c d.x e.x?", "d b.x?"])
  for desk in ["c", "d", "b", "e"] { case.declare("{desk} intake.x WHEN intake.x 2") }
  case.declare("a d.x c.x")
  for desk in ["c", "d", "e", "a", "b"] { case.answer(desk, "1") }
  expect case.standings(tangled_desks) == [:counts, :skipped, :counts, :counts, :skipped]
}

fn draw_tangle(edit rng: random.Rng) -> Case {
  var order = copy tangled_desks
  rng.shuffle(edit order)
  var case = tangle(order[rng.below(2)..].map(desk => {
    sources = Set.of(List.filled_by(1 + rng.below(3) / 2, _ => draw_other(edit rng, desk)))
    seen =
      sources.keys().map(source => if rng.below(4) == 0 { "{source}.x" } else { "{source}.x?" })
    "{desk} {seen.join(" ")}"
  }))

  for desk in tangled_desks { draw_declaration(edit case, edit rng, desk) }
  case
}

fn draw_other(edit rng: random.Rng, desk: Name) -> Name {
  tangled_desks.filter(it => it != desk)[rng.below(tangled_desks.size - 1)]
}

// Leaves the desk as it was if the declaration would be refused.
fn draw_declaration(edit case: Case, edit rng: random.Rng, desk: Name) {
  one = draw_other(edit rng, desk)
  two = draw_other(edit rng, desk)
  needs = match rng.below(8) {
    0 => "{one}.x?"
    1 => "{one}.x {two}.x"
    2 => "{one}.x {two}.x WHEN {one}.x {1 + rng.below(2)}"
    3 => "intake.x {one}.x WHEN intake.x 2"
    else => "intake.x WHEN intake.x 2"
  }

  _ = case.try_declare("{desk} {needs}")
}

// Calls `check` after each answer, declaration, amendment and visit in many tangled stories.
fn play_tangles(check: fn(Case)) {
  for seed in 0..600 {
    var rng = random.new(u64(seed))
    var case = draw_tangle(edit rng)
    for _ in 0..30 {
      desk = tangled_desks[rng.below(tangled_desks.size)]
      value: Value = if rng.below(5) == 0 { "2" } else { "1" }
      match rng.below(8) {
        0 => draw_declaration(edit case, edit rng, desk)
        1 if case.story.decisions.has(desk) => case.amend(desk, value)
        2 if routes.briefing(case.story, desk, case.directory[desk].needs) is not none =>
          case.visit(desk, value)
        else => case.answer(desk, value)
      }

      check(case)
    }
  }
}

// The caller is told the story as each change leaves it. LOOKUP and RESUME work it out again.
test "working a story out again never changes what counts or what's skipped" {
  set_time_limit(120s)
  play_tangles(case => {
    again = case.story.under(case.directory)
    expect again == case.story
    expect again.under(case.directory) == again
  })
}

// The rules from here on are written from README.md, and use nothing of the tally's.
data Outcome { counting: Set<Name> = Set(), skips: Set<Name> = Set() }

fn has_its_facts(case: Case, outcome: Outcome, desk: Name) -> Bool {
  case.story.decisions.get(desk) is some(decision)
    and decision.basis.all((fact, seen) => match fact {
      :answer(name) => seen is :given(value) and case.story.answers.get(name) == value
      :finding(source, name) => match seen {
        :absent => outcome.skips.has(source)
        :given(value) =>
          outcome.counting.has(source) and case.story.decisions[source].findings[name] == value
      }
    })
}

fn is_ruled_out(case: Case, outcome: Outcome, desk: Name) -> Bool {
  declared = case.directory[desk]
  declared.needs.any(fact => {
    :finding(source, name) = fact else return false
    (outcome.skips.has(source) and not declared.optional.has(fact))
      or (outcome.counting.has(source)
        and declared.conditions.get(fact) is some(values)
        and not values.has(case.story.decisions[source].findings[name]))
  })
}

// Works from nothing, and lets just these desks be skipped, and just the others count.
fn outcome_with(case: Case, skips: Set<Name>) -> Outcome {
  var outcome = Outcome {}
  for _ in 0..case.directory.size {
    for desk, _ in case.directory {
      if skips.has(desk) and is_ruled_out(case, outcome, desk) { outcome.skips.add(desk) }
      if not skips.has(desk) and has_its_facts(case, outcome, desk) { outcome.counting.add(desk) }
    }
  }

  outcome
}

// Each outcome in which all decisions count whose facts are back, with no exception.
fn outcomes_without_loss(case: Case) -> List<Outcome> {
  var choices: List<Set<Name>> = [Set()]
  for desk in tangled_desks {
    choices.append(choices.map(skips => skips.union(Set.of([desk]))))
  }

  choices.map(skips => outcome_with(case, skips)).filter(outcome => tangled_desks.all(desk => {
    counts = has_its_facts(case, outcome, desk)
    outcome.counting.has(desk) == counts
      and outcome.skips.has(desk) == (not counts and is_ruled_out(case, outcome, desk))
  }))
}

// The desks that could make a difference to whether this one has its facts. A desk that intake
// rules out is ruled out whatever its other needs.
fn desks_behind(case: Case, desk: Name) -> Set<Name> {
  var behind = Set<Name>(), facts_left = case.story.decisions[desk].basis.keys()
  while facts_left.pop() is some(fact) {
    :finding(source, _) = fact else continue
    if not behind.add(source) { continue }
    facts_left.append(case.story.decisions.get(source)?.basis.keys() else [])
    if not is_ruled_out(case, Outcome { counting: Set.of(["intake"]) }, source) {
      facts_left.append(case.directory[source].needs.keys())
    }
  }

  behind
}

test "a decision whose facts are all back counts, unless that's only because its desk is skipped" {
  set_time_limit(120s)
  var exceptions = 0
  play_tangles(case => {
    outcome = Outcome { counting: case.story.counted, skips: case.story.skipped }
    expect outcome_with(case, outcome.skips) == outcome

    for desk, _ in case.story.decisions {
      if outcome.counting.has(desk) or not has_its_facts(case, outcome, desk) { continue }
      exceptions += 1

      // Its facts turn on its own desk, and it couldn't count at no cost to any other decision.
      expect desks_behind(case, desk).has(desk)
      expect not outcomes_without_loss(case)
        .any(other => other.counting.has(desk) and other.counting.has_all(outcome.counting))
    }
  })

  expect exceptions > 500
}

test "a caller can always finish a tangled story" {
  set_time_limit(120s)
  play_tangles(case => {
    var going = copy case, visits = 0
    while routes.plan(going.story, tangled_desks, going.directory).ready.first() is some(desk) {
      going.visit(desk, "1")
      visits += 1
      expect visits <= 10
    }

    expect tangled_desks.all(desk => going.story.is_done_with(desk))
  })
}
