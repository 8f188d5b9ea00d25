import random
import ./fixtures/declarations { desk_of, directory_of }
import ./routes

fn Story.answer(edit self, name: Name, value: Value) { @confirm(name, value, Map()) }

// Has a desk decide on the current values of the facts that it needs. Its one finding is `x`.
fn Story.visit(edit self, desk: Name, needs: [Fact], finding: Value) {
  basis = Map.of(needs, fact => (fact, @value_of(fact) else panic("the desk lacks a fact")))
  @decide(desk, basis, Map.of_pairs([("x", finding)]), Map())
}

// Supply depends on grant, which depends on intake. Safety depends on none of them.
fn decided_story() -> Story {
  var story = Story.new()
  story.answer("income", "900")
  story.answer("boiler", "gas")
  story.visit("intake", [:answer("income")], "low")
  story.visit("grant", [:finding("intake", "x")], "300")
  story.visit("supply", [:finding("grant", "x"), :answer("boiler")], "credited")
  story.visit("safety", [:answer("boiler")], "sound")
  story
}

fn Story.counting(self) -> List<Name> { @counted.keys().sorted() }

test "a correction suspends the findings that depend on it, and no others" {
  var story = decided_story()
  story.answer("income", "1500")
  expect story.counting() == ["safety"]
  expect story.value_of(:finding(each("intake", "grant", "supply"), "x")) is none
}

test "repeating an answer, or adding one, suspends nothing" {
  var story = decided_story()
  story.answer("income", "900")
  story.answer("rent", "400")
  expect story.counting() == ["grant", "intake", "safety", "supply"]
}

test "when a desk finds the same again, the decisions after it count again" {
  var story = decided_story()
  story.answer("income", "950")
  story.visit("intake", [:answer("income")], "low")
  expect story.counting() == ["grant", "intake", "safety", "supply"]
}

test "when a desk finds something else, the decisions after it stay suspended" {
  var story = decided_story()
  story.answer("income", "1500")
  story.visit("intake", [:answer("income")], "middle")
  expect story.counting() == ["intake", "safety"]

  story.visit("grant", [:finding("intake", "x")], "300")
  expect story.counting() == ["grant", "intake", "safety", "supply"]
}

test "taking a correction back restores a decision, unless the desk has decided again" {
  var story = decided_story()
  story.answer("income", "1500")
  story.answer("income", "900")
  expect story.counting() == ["grant", "intake", "safety", "supply"]

  story.answer("income", "1500")
  story.visit("intake", [:answer("income")], "middle")
  story.answer("income", "900")
  expect story.counting() == ["safety"]
}

test "a decision is judged by its own basis, even after two desks swap order" {
  var story = Story.new()
  story.answer("income", "900")
  story.visit("a", [:answer("income")], "1")
  story.visit("b", [:finding("a", "x")], "2")
  story.answer("income", "950")
  story.visit("b", [], "2")
  story.visit("a", [:finding("b", "x")], "1")
  story.answer("income", "900")
  expect story.counting() == ["a", "b"]
}

data Relay { story: Story = Story.new(), directory: Directory = Map() }

fn Relay.declare(edit self, line: Str) {
  (desk, declaration) = desk_of(line)
  @directory[desk] = declaration
  @story = @story.under(@directory)
}

// Returns false, and leaves the desk as it was, if it would be waiting for its own finding.
fn Relay.try_declare(edit self, line: Str) -> Bool {
  (desk, declaration) = desk_of(line)
  desks.check_declaration(@directory, desk, declaration) catch :circular { return false }
  @declare(line)
  true
}

fn Relay.answer(edit self, name: Name, value: Value) { @story.confirm(name, value, @directory) }

fn Relay.visit(edit self, desk: Name, finding: Value) {
  basis = routes.briefing(@story, desk, @directory[desk].needs) else panic("{desk} isn't ready")
  was_skipped = copy @story.skipped
  @story.decide(desk, basis, Map.of_pairs([("x", finding)]), @directory)

  // A new decision counts, unless it has brought back a skipped desk's.
  expect @story.counted.has(desk) or @story.counted.has_any(was_skipped)
}

fn Relay.amend(edit self, desk: Name, finding: Value) {
  @story.amend(desk, Map.of_pairs([("x", finding)]), @directory)
}

fn Relay.standings(self, desks: [Name]) -> List<Standing> {
  desks.map(desk => @story.standing(desk))
}

// Intake has found 1, and the other desks are declared in the order that's given.
fn after_intake(lines: [Text]) -> Relay {
  var relay = Relay {}
  for line in ["intake income"] + lines { relay.declare(line) }
  relay.answer("income", "900")
  relay.answer("bank", "1234")
  relay.visit("intake", "1")
  relay
}

test "a changed WHEN doesn't undo a decision that rests on a skip, whichever desk came first" {
  var relay = after_intake(each(["pay", "oil"], ["oil", "pay"]))
  relay.declare("oil intake.x WHEN intake.x 2")
  relay.declare("pay intake.x oil.x?")
  relay.visit("pay", "1")
  relay.declare("pay intake.x oil.x? WHEN intake.x 2")
  expect relay.standings(["oil", "pay"]) == [:skipped, :counts]

  relay.answer("income", "950")
  relay.visit("intake", "1")
  expect relay.standings(["oil", "pay"]) == [:skipped, :counts]
}

test "a decision on NONE stops counting when the skipped desk's own decision comes back" {
  var relay = after_intake(["checks bank", "oil intake.x checks.x", "pay oil.x?"])
  relay.visit("checks", "1")
  relay.visit("oil", "1")
  relay.declare("oil intake.x checks.x WHEN intake.x 2")
  relay.answer("bank", "5678")
  relay.visit("pay", "1")
  expect relay.standings(["oil", "pay"]) == [:skipped, :counts]

  relay.visit("checks", "1")
  expect relay.standings(["oil", "pay"]) == [:counts, :recheck]
}

test "a skip ends when the desk's own decision comes back, and so do the skips that it led to" {
  var relay = after_intake(["checks bank", "oil intake.x checks.x", "delivery oil.x"])
  relay.visit("checks", "1")
  relay.visit("oil", "1")
  relay.declare("oil intake.x checks.x WHEN intake.x 2")
  relay.answer("bank", "5678")
  expect relay.standings(["oil", "delivery"]) == [:skipped, :skipped]

  relay.visit("checks", "1")
  expect relay.standings(["oil", "delivery"]) == [:counts, :undecided]
}

test "a skip can't rest on a decision that rests on that skip" {
  var relay = after_intake(["oil intake.x WHEN intake.x 2", "pay oil.x?"])
  relay.visit("pay", "1")
  relay.declare("pay")
  relay.declare("oil pay.x WHEN pay.x 2")
  expect relay.standings(["oil", "pay"]) == [:undecided, :suspended]
  expect routes.plan(relay.story, ["oil", "pay"], relay.directory).ready == ["pay"]
}

test "a decision doesn't come back on the strength of its own desk's skip" {
  var relay = after_intake(["pay bank", "oil pay.x"])
  relay.visit("pay", "1")
  relay.visit("oil", "1")
  relay.declare("oil intake.x WHEN intake.x 2")
  relay.declare("pay bank oil.x?")
  relay.answer("bank", "5678")
  relay.visit("pay", "1")
  expect relay.standings(["oil", "pay"]) == [:skipped, :counts]

  relay.answer("rent", "400")
  expect relay.standings(["oil", "pay"]) == [:skipped, :counts]
}

test "if two decisions each rest on skipping the other, a changed WHEN doesn't swap them" {
  var relay = after_intake(each(["a", "b"], ["b", "a"]))
  relay.declare("a intake.x WHEN intake.x 2")
  relay.declare("b a.x?")
  relay.visit("b", "1")
  relay.declare("b intake.x WHEN intake.x 2")
  relay.declare("a b.x?")
  relay.visit("a", "1")
  relay.declare("a intake.x b.x? WHEN intake.x 2")
  expect relay.standings(["a", "b"]) == [:counts, :skipped]
}

test "an amendment stops the decisions that used the old value, until it's amended back" {
  desks: List<Name> = ["intake", "grant", "supply", "safety"]
  var relay = Relay { story: decided_story() }
  relay.amend("intake", "middle")
  expect relay.story.value_of(:finding("intake", "x")) == :given("middle")
  expect relay.standings(desks) == [:counts, :recheck, :suspended, :counts]

  relay.amend("intake", "low")
  var restored = decided_story()
  restored.decisions["intake"].number = 3
  expect relay.story == restored
}

test "amending a decision that doesn't count doesn't confirm it" {
  var relay = Relay { story: decided_story() }
  relay.answer("income", "1500")
  relay.amend("intake", "middle")
  expect relay.standings(["intake", "grant"]) == [:recheck, :suspended]

  relay.answer("income", "900")
  expect relay.standings(["intake", "grant"]) == [:counts, :recheck]
}

test "amending a skipped desk's old decision doesn't undo one that was made on NONE" {
  var relay = after_intake(["oil intake.x WHEN intake.x 1", "pay oil.x?"])
  relay.visit("oil", "300")
  relay.amend("intake", "2")
  relay.visit("pay", "0")
  relay.amend("oil", "30")
  expect relay.standings(["oil", "pay"]) == [:skipped, :counts]

  relay.amend("intake", "1")
  expect relay.standings(["oil", "pay"]) == [:counts, :recheck]
  expect relay.story.value_of(:finding("oil", "x")) == :given("30")
}

test "if desks have swapped order, an amendment can change the facts under its own decision" {
  var relay = after_intake(["a intake.x WHEN intake.x 2", "b a.x?", "pay b.x?"])
  relay.visit("b", "1")
  relay.declare("b intake.x WHEN intake.x 2")
  relay.declare("a pay.x")
  relay.visit("pay", "1")
  relay.visit("a", "1")
  relay.declare("a intake.x pay.x WHEN intake.x 2")
  expect relay.standings(["a", "b", "pay"]) == [:counts, :skipped, :counts]

  // Now a is skipped, as it was when b decided, so pay has a value in place of NONE.
  relay.amend("pay", "2")
  expect relay.standings(["a", "b", "pay"]) == [:skipped, :counts, :recheck]
}

// Desks swap order here all the time, so many of these stories have circles in them.
test "however desks change, a caller can finish, and an answer that nobody used changes nothing" {
  set_time_limit(120s)
  has_amendments = each(false, true)
  names: List<Name> = ["a", "b", "c", "d"]
  for seed in 0..300 {
    var rng = random.new(u64(seed)), relay = after_intake(["a", "b", "c", "d"])
    for _ in 0..40 {
      desk = names[rng.below(4)]
      other = names[rng.below(4)]
      needs = ["", "bank", "{other}.x", "{other}.x?", "{other}.x?"][rng.below(5)]
      condition = ["", "", "intake.x WHEN intake.x 2", "{other}.x WHEN {other}.x 1"][rng.below(4)]
      if needs.ends_with("?") and condition.starts_with(other) { continue }
      if not relay.try_declare("{desk} {needs} {condition}") { continue }

      if rng.below(3) == 0 { relay.answer("bank", "{rng.below(2)}") }
      if has_amendments and relay.story.decisions.has(other) {
        relay.amend(other, "{rng.below(2)}")
      }

      var visits = 0
      while rng.choice(routes.plan(relay.story, names, relay.directory).ready) is some(next) {
        relay.visit(next, "{rng.below(2)}")
        visits += 1
        expect visits <= 10
      }

      before = relay.standings(names)
      expect before.all(standing => standing is :counts | :skipped)
      relay.answer("rent", "400")
      expect relay.standings(names) == before
    }
  }
}

// ## Tangled stories
//
// Any desk here may have decided on any other's finding or skip, as if they had often swapped
// order.

const tangled_desks: List<Name> = ["a", "b", "c", "d", "e"]

// Reads lines such as `c d.x e.x?`, for a decision of c's that was made on `d.x 1` and `NONE e.x`.
// Each also rests on the answer that's named after its desk, and none of those is given yet.
fn tangle(lines: [Text]) -> Relay {
  var decisions = Decisions()
  for desk, declaration in directory_of(lines) {
    var basis = Map.of_pairs([(Fact.answer(desk), FactValue.given("1"))])
    for fact in declaration.needs {
      basis[fact] = if declaration.optional.has(fact) { :absent } else { :given("1") }
    }

    decisions[desk] = Decision { basis, findings: Map.of_pairs([("x", "1")]) }
  }

  var relay = Relay { story: Story { decisions } }
  for line in ["intake"] + tangled_desks.map(desk => "{desk}") { relay.declare(line) }
  relay.visit("intake", "1")
  relay
}

test "a decision comes back even if another in its circle has to come back with it" {
  var relay = tangle(["e c.x? a.x?", "b a.x?", "a b.x?", "c d.x e.x?", "d b.x?"])
  for desk in ["c", "d", "b", "e"] { relay.declare("{desk} intake.x WHEN intake.x 2") }
  relay.declare("a d.x c.x")
  for desk in ["c", "d", "e", "a", "b"] { relay.answer(desk, "1") }
  expect relay.standings(tangled_desks) == [:counts, :skipped, :counts, :counts, :skipped]
}

fn draw_tangle(edit rng: random.Rng) -> Relay {
  var order = copy tangled_desks
  rng.shuffle(edit order)
  var relay = tangle(order[rng.below(2)..].map(desk => {
    sources = Set.of(List.filled_by(1 + rng.below(3) / 2, _ => draw_other(edit rng, desk)))
    seen =
      sources.keys().map(source => if rng.below(4) == 0 { "{source}.x" } else { "{source}.x?" })
    "{desk} {seen.join(" ")}"
  }))

  for desk in tangled_desks { relay.draw_declaration(edit rng, desk) }
  relay
}

fn draw_other(edit rng: random.Rng, desk: Name) -> Name {
  tangled_desks.filter(it => it != desk)[rng.below(tangled_desks.size - 1)]
}

// Leaves the desk as it was if the declaration would be refused.
fn Relay.draw_declaration(edit self, edit rng: random.Rng, desk: Name) {
  one = draw_other(edit rng, desk)
  two = draw_other(edit rng, desk)
  needs = match rng.below(8) {
    0 => "{one}.x?"
    1 => "{one}.x {two}.x"
    2 => "{one}.x {two}.x WHEN {one}.x {1 + rng.below(2)}"
    3 => "intake.x {one}.x WHEN intake.x 2"
    else => "intake.x WHEN intake.x 2"
  }

  _ = @try_declare("{desk} {needs}")
}

// Calls `check` after each answer, declaration, amendment and visit in many tangled stories.
fn play_tangles(check: fn(Relay)) {
  for seed in 0..600 {
    var rng = random.new(u64(seed))
    var relay = draw_tangle(edit rng)
    for _ in 0..30 {
      desk = tangled_desks[rng.below(tangled_desks.size)]
      value: Value = if rng.below(5) == 0 { "2" } else { "1" }
      match rng.below(8) {
        0 => relay.draw_declaration(edit rng, desk)
        1 if relay.story.decisions.has(desk) => relay.amend(desk, value)
        2 if routes.briefing(relay.story, desk, relay.directory[desk].needs) is not none =>
          relay.visit(desk, value)
        else => relay.answer(desk, value)
      }

      check(relay)
    }
  }
}

// The caller is told the story as each change leaves it. LOOKUP and RESUME work it out again.
test "working a story out again never changes what counts or what's skipped" {
  set_time_limit(120s)
  play_tangles(relay => {
    again = relay.story.under(relay.directory)
    expect again == relay.story
    expect again.under(relay.directory) == again
  })
}

// The rules from here on are written from README.md, and use nothing of the tally's.
data Outcome { counting: Set<Name> = Set(), skips: Set<Name> = Set() }

fn Relay.has_its_facts(self, outcome: Outcome, desk: Name) -> Bool {
  @story.decisions.get(desk) is some(decision) and decision.basis.all((fact, seen) => match fact {
    :answer(name) => seen is :given(value) and @story.answers.get(name) == value
    :finding(source, name) => match seen {
      :absent => outcome.skips.has(source)
      :given(value) =>
        outcome.counting.has(source) and @story.decisions[source].findings[name] == value
    }
  })
}

fn Relay.is_ruled_out(self, outcome: Outcome, desk: Name) -> Bool {
  declared = @directory[desk]
  declared.needs.any(fact => {
    :finding(source, name) = fact else return false
    (outcome.skips.has(source) and not declared.optional.has(fact))
      or (outcome.counting.has(source)
        and declared.conditions.get(fact) is some(values)
        and not values.has(@story.decisions[source].findings[name]))
  })
}

// Works from nothing, and lets just these desks be skipped, and just the others count.
fn Relay.outcome_with(self, skips: Set<Name>) -> Outcome {
  var outcome = Outcome {}
  for _ in 0..@directory.size {
    for desk, _ in @directory {
      if skips.has(desk) and @is_ruled_out(outcome, desk) { outcome.skips.add(desk) }
      if not skips.has(desk) and @has_its_facts(outcome, desk) { outcome.counting.add(desk) }
    }
  }

  outcome
}

// Each outcome in which all decisions count whose facts are back, with no exception.
fn Relay.outcomes_without_loss(self) -> List<Outcome> {
  var choices: List<Set<Name>> = [Set()]
  for desk in tangled_desks {
    choices.append(choices.map(skips => skips.union(Set.of([desk]))))
  }

  choices.map(skips => @outcome_with(skips)).filter(outcome => tangled_desks.all(desk => {
    counts = @has_its_facts(outcome, desk)
    outcome.counting.has(desk) == counts
      and outcome.skips.has(desk) == (not counts and @is_ruled_out(outcome, desk))
  }))
}

// The desks that could make a difference to whether this one has its facts. A desk that intake
// rules out is ruled out whatever its other needs.
fn Relay.desks_behind(self, desk: Name) -> Set<Name> {
  var behind = Set<Name>(), facts_left = @story.decisions[desk].basis.keys()
  while facts_left.pop() is some(fact) {
    :finding(source, _) = fact else continue
    if not behind.add(source) { continue }
    facts_left.append(@story.decisions.get(source)?.basis.keys() else [])
    if not @is_ruled_out(Outcome { counting: Set.of(["intake"]) }, source) {
      facts_left.append(@directory[source].needs.keys())
    }
  }

  behind
}

test "a decision whose facts are all back counts, unless that's only because its desk is skipped" {
  set_time_limit(120s)
  var exceptions = 0
  play_tangles(relay => {
    outcome = Outcome { counting: relay.story.counted, skips: relay.story.skipped }
    expect relay.outcome_with(outcome.skips) == outcome

    for desk, _ in relay.story.decisions {
      if outcome.counting.has(desk) or not relay.has_its_facts(outcome, desk) { continue }
      exceptions += 1

      // Its facts turn on its own desk, and it couldn't count at no cost to any other decision.
      expect relay.desks_behind(desk).has(desk)
      expect not relay.outcomes_without_loss()
        .any(other => other.counting.has(desk) and other.counting.has_all(outcome.counting))
    }
  })

  expect exceptions > 500
}

test "a caller can always finish a tangled story" {
  set_time_limit(120s)
  play_tangles(relay => {
    var going = copy relay, visits = 0
    while routes.plan(going.story, tangled_desks, going.directory).ready.first() is some(desk) {
      going.visit(desk, "1")
      visits += 1
      expect visits <= 10
    }

    expect tangled_desks.all(desk => going.story.is_done_with(desk))
  })
}
