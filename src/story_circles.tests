// Stories in which desks have swapped order, and may wait for each other's skips in a circle.
import random
import ./fixtures/cases { after_intake, Case }
import ./fixtures/declarations { directory_of }
import ./routes
import ./story_model { desks_behind, has_its_facts, Outcome, outcome_with, outcomes_without_loss }

test "a skip can't rest on a decision that rests on that skip" {
  var case = after_intake(["oil intake.x WHEN intake.x 2", "pay oil.x?"])
  case.visit("pay", "1")
  case.declare("pay")
  case.declare("oil pay.x WHEN pay.x 2")
  expect case.standings(["oil", "pay"]) == [:undecided, :suspended]
  expect routes.plan(case.story, ["oil", "pay"], case.directory).ready == ["pay"]
}

test "a decision doesn't come back on the strength of its own desk's skip" {
  var case = after_intake(["pay bank", "oil pay.x"])
  case.visit("pay", "1")
  case.visit("oil", "1")
  case.declare("oil intake.x WHEN intake.x 2")
  case.declare("pay bank oil.x?")
  case.answer("bank", "5678")
  case.visit("pay", "1")
  expect case.standings(["oil", "pay"]) == [:skipped, :counts]

  case.answer("rent", "400")
  expect case.standings(["oil", "pay"]) == [:skipped, :counts]
}

test "if two decisions each rest on skipping the other, a changed WHEN doesn't swap them" {
  var case = after_intake(each(["a", "b"], ["b", "a"]))
  case.declare("a intake.x WHEN intake.x 2")
  case.declare("b a.x?")
  case.visit("b", "1")
  case.declare("b intake.x WHEN intake.x 2")
  case.declare("a b.x?")
  case.visit("a", "1")
  case.declare("a intake.x b.x? WHEN intake.x 2")
  expect case.standings(["a", "b"]) == [:counts, :skipped]
}

test "if desks have swapped order, an amendment can change the facts under its own decision" {
  var case = after_intake(["a intake.x WHEN intake.x 2", "b a.x?", "pay b.x?"])
  case.visit("b", "1")
  case.declare("b intake.x WHEN intake.x 2")
  case.declare("a pay.x")
  case.visit("pay", "1")
  case.visit("a", "1")
  case.declare("a intake.x pay.x WHEN intake.x 2")
  expect case.standings(["a", "b", "pay"]) == [:counts, :skipped, :counts]

  // Now a is skipped, as it was when b decided, so pay has a value in place of NONE.
  case.amend("pay", "2")
  expect case.standings(["a", "b", "pay"]) == [:skipped, :counts, :recheck]
}

// Desks swap order here all the time, so many of these stories have circles in them.
test "however desks change, a caller can finish, and an answer that nobody used changes nothing" {
  set_time_limit(120s)
  has_amendments = each(false, true)
  names: List<Name> = ["a", "b", "c", "d"]
  for seed in 0..300 {
    var rng = random.new(u64(seed)), case = after_intake(["a", "b", "c", "d"])
    for _ in 0..40 {
      desk = names[rng.below(4)]
      other = names[rng.below(4)]
      needs = ["", "bank", "{other}.x", "{other}.x?", "{other}.x?"][rng.below(5)]
      condition = ["", "", "intake.x WHEN intake.x 2", "{other}.x WHEN {other}.x 1"][rng.below(4)]
      if needs.ends_with("?") and condition.starts_with(other) { continue }
      if not case.try_declare("{desk} {needs} {condition}") { continue }

      if rng.below(3) == 0 { case.answer("bank", "{rng.below(2)}") }
      if has_amendments and case.story.decisions.has(other) { case.amend(other, "{rng.below(2)}") }

      var visits = 0
      while rng.choice(routes.plan(case.story, names, case.directory).ready) is some(next) {
        case.visit(next, "{rng.below(2)}")
        visits += 1
        expect visits <= 10
      }

      before = case.standings(names)
      expect before.all(standing => standing is :counts | :skipped)
      case.answer("rent", "400")
      expect case.standings(names) == before
    }
  }
}

// ## Tangled stories
//
// Any desk here may have decided on any other's finding or skip, as if they had often swapped
// order.

const tangled_desks: List<Name> = ["a", "b", "c", "d", "e"]

// Reads lines such as `c d.x e.x?`, for a decision of c's that was made on `d.x 1` and `NONE e.x`.
// Each also rests on the answer that's named after its desk, and none of those is given yet.
fn tangle(lines: [Text]) -> Case {
  var decisions = Decisions()
  for desk, declaration in directory_of(lines) {
    var basis = Map.of_pairs([(Fact.answer(desk), FactValue.given("1"))])
    for fact in declaration.needs {
      basis[fact] = if declaration.optional.has(fact) { :absent } else { :given("1") }
    }

    decisions[desk] = Decision { basis, findings: Map.of_pairs([("x", "1")]) }
  }

  var case = Case { story: Story { decisions } }
  for line in ["intake"] + tangled_desks.map(desk => "{desk}") { case.declare(line) }
  case.visit("intake", "1")
  case
}

fn draw_tangle(edit rng: random.Rng) -> Case {
  var order = copy tangled_desks
  rng.shuffle(edit order)
  var case = tangle(order[rng.below(2)..].map(desk => {
    sources = Set.of(List.filled_by(1 + rng.below(3) / 2, _ => draw_other(edit rng, desk)))
    seen =
      sources.keys().map(source => if rng.below(4) == 0 { "{source}.x" } else { "{source}.x?" })
    "{desk} {seen.join(" ")}"
  }))

  for desk in tangled_desks { draw_declaration(edit case, edit rng, desk) }
  case
}

fn draw_other(edit rng: random.Rng, desk: Name) -> Name {
  tangled_desks.filter(it => it != desk)[rng.below(tangled_desks.size - 1)]
}

// Leaves the desk as it was if the declaration would be refused.
fn draw_declaration(edit case: Case, edit rng: random.Rng, desk: Name) {
  one = draw_other(edit rng, desk)
  two = draw_other(edit rng, desk)
  needs = match rng.below(8) {
    0 => "{one}.x?"
    1 => "{one}.x {two}.x"
    2 => "{one}.x {two}.x WHEN {one}.x {1 + rng.below(2)}"
    3 => "intake.x {one}.x WHEN intake.x 2"
    else => "intake.x WHEN intake.x 2"
  }

  _ = case.try_declare("{desk} {needs}")
}

// Calls `check` after each answer, declaration, amendment and visit in many tangled stories.
fn play_tangles(check: fn(Case)) {
  for seed in 0..600 {
    var rng = random.new(u64(seed))
    var case = draw_tangle(edit rng)
    for _ in 0..30 {
      desk = tangled_desks[rng.below(tangled_desks.size)]
      value: Value = if rng.below(5) == 0 { "2" } else { "1" }
      match rng.below(8) {
        0 => draw_declaration(edit case, edit rng, desk)
        1 if case.story.decisions.has(desk) => case.amend(desk, value)
        2 if routes.briefing(case.story, desk, case.directory[desk].needs) is not none =>
          case.visit(desk, value)
        else => case.answer(desk, value)
      }

      check(case)
    }
  }
}

test "a decision comes back even if another in its circle has to come back with it" {
  var case = tangle(["e c.x? a.x?", "b a.x?", "a b.x?", "c d.x e.x?", "d b.x?"])
  for desk in ["c", "d", "b", "e"] { case.declare("{desk} intake.x WHEN intake.x 2") }
  case.declare("a d.x c.x")
  for desk in ["c", "d", "e", "a", "b"] { case.answer(desk, "1") }
  expect case.standings(tangled_desks) == [:counts, :skipped, :counts, :counts, :skipped]
}

// The caller is told the story as each change leaves it. LOOKUP and RESUME work it out again.
test "working a story out again never changes what counts or what's skipped" {
  set_time_limit(120s)
  play_tangles(case => {
    again = case.story.under(case.directory)
    expect again == case.story
    expect again.under(case.directory) == again
  })
}

test "a decision whose facts are all back counts, unless that's only because its desk is skipped" {
  set_time_limit(120s)
  var exceptions = 0
  play_tangles(case => {
    outcome = Outcome { counting: case.story.counted, skips: case.story.skipped }
    expect outcome_with(case, outcome.skips) == outcome

    for desk, _ in case.story.decisions {
      if outcome.counting.has(desk) or not has_its_facts(case, outcome, desk) { continue }
      exceptions += 1

      // Its facts turn on its own desk, and it couldn't count at no cost to any other decision.
      expect desks_behind(case, desk).has(desk)
      expect not outcomes_without_loss(case, tangled_desks)
        .any(other => other.counting.has(desk) and other.counting.has_all(outcome.counting))
    }
  })

  expect exceptions > 500
}

test "a caller can always finish a tangled story" {
  set_time_limit(120s)
  play_tangles(case => {
    var going = copy case, visits = 0
    while routes.plan(going.story, tangled_desks, going.directory).ready.first() is some(desk) {
      going.visit(desk, "1")
      visits += 1
      expect visits <= 10
    }

    expect tangled_desks.all(desk => going.story.is_done_with(desk))
  })
}
