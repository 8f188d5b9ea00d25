fn Story.answer(edit self, name: Name, value: Value) { @confirm(name, value, Map()) }

// Has a desk decide on the current values of the facts that it needs. Its one finding is `x`.
fn Story.visit(edit self, desk: Name, needs: [Fact], finding: Value) {
  basis = Map.of(needs, fact => (fact, @value_of(fact) else panic("the desk lacks a fact")))
  @decide(desk, Decision { basis, findings: Map.of_pairs([("x", finding)]) }, Map())
}

// Supply depends on grant, which depends on intake. Safety depends on none of them.
fn decided_story() -> Story {
  var story = Story.new()
  story.answer("income", "900")
  story.answer("boiler", "gas")
  story.visit("intake", [:answer("income")], "low")
  story.visit("grant", [:finding("intake", "x")], "300")
  story.visit("supply", [:finding("grant", "x"), :answer("boiler")], "credited")
  story.visit("safety", [:answer("boiler")], "sound")
  story
}

fn Story.counting(self) -> List<Name> { @counted.keys().sorted() }

test "a correction suspends the findings that depend on it, and no others" {
  var story = decided_story()
  story.answer("income", "1500")
  expect story.counting() == ["safety"]
  expect story.value_of(:finding(each("intake", "grant", "supply"), "x")) is none
}

test "repeating an answer, or adding one, suspends nothing" {
  var story = decided_story()
  story.answer("income", "900")
  story.answer("rent", "400")
  expect story.counting() == ["grant", "intake", "safety", "supply"]
}

test "when a desk finds the same again, the decisions after it count again" {
  var story = decided_story()
  story.answer("income", "950")
  story.visit("intake", [:answer("income")], "low")
  expect story.counting() == ["grant", "intake", "safety", "supply"]
}

test "when a desk finds something else, the decisions after it stay suspended" {
  var story = decided_story()
  story.answer("income", "1500")
  story.visit("intake", [:answer("income")], "middle")
  expect story.counting() == ["intake", "safety"]

  story.visit("grant", [:finding("intake", "x")], "300")
  expect story.counting() == ["grant", "intake", "safety", "supply"]
}

test "taking a correction back restores a decision, unless the desk has decided again" {
  var story = decided_story()
  story.answer("income", "1500")
  story.answer("income", "900")
  expect story.counting() == ["grant", "intake", "safety", "supply"]

  story.answer("income", "1500")
  story.visit("intake", [:answer("income")], "middle")
  story.answer("income", "900")
  expect story.counting() == ["safety"]
}

test "a decision is judged by its own basis, even after two desks swap order" {
  var story = Story.new()
  story.answer("income", "900")
  story.visit("a", [:answer("income")], "1")
  story.visit("b", [:finding("a", "x")], "2")
  story.answer("income", "950")
  story.visit("b", [], "2")
  story.visit("a", [:finding("b", "x")], "1")
  story.answer("income", "900")
  expect story.counting() == ["a", "b"]
}
