import ./fixtures/cases { after_intake, Case }

// Supply depends on grant, which depends on intake. Safety depends on none of them.
fn decided_case() -> Case {
  var case = Case {}
  for line in ["intake income", "grant intake.x", "supply grant.x boiler", "safety boiler"] {
    case.declare(line)
  }

  case.answer("income", "900")
  case.answer("boiler", "gas")
  case.visit("intake", "low")
  case.visit("grant", "300")
  case.visit("supply", "credited")
  case.visit("safety", "sound")
  case
}

// ## Corrections

test "a correction suspends the findings that depend on it, and no others" {
  var case = decided_case()
  case.answer("income", "1500")
  expect case.counting() == ["safety"]
  expect case.story.value_of(:finding(each("intake", "grant", "supply"), "x")) is none
}

test "repeating an answer, or adding one, suspends nothing" {
  var case = decided_case()
  case.answer("income", "900")
  case.answer("rent", "400")
  expect case.counting() == ["grant", "intake", "safety", "supply"]
}

test "when a desk finds the same again, the decisions after it count again" {
  var case = decided_case()
  case.answer("income", "950")
  case.visit("intake", "low")
  expect case.counting() == ["grant", "intake", "safety", "supply"]
}

test "when a desk finds something else, the decisions after it stay suspended" {
  var case = decided_case()
  case.answer("income", "1500")
  case.visit("intake", "middle")
  expect case.counting() == ["intake", "safety"]

  case.visit("grant", "300")
  expect case.counting() == ["grant", "intake", "safety", "supply"]
}

test "taking a correction back restores a decision, unless the desk has decided again" {
  var case = decided_case()
  case.answer("income", "1500")
  case.answer("income", "900")
  expect case.counting() == ["grant", "intake", "safety", "supply"]

  case.answer("income", "1500")
  case.visit("intake", "middle")
  case.answer("income", "900")
  expect case.counting() == ["safety"]
}

test "a decision is judged by its own basis, even after two desks swap order" {
  var case = Case {}
  for line in ["a income", "b a.x"] { case.declare(line) }
  case.answer("income", "900")
  case.visit("a", "1")
  case.visit("b", "2")
  case.answer("income", "950")
  for line in ["b", "a b.x"] { case.declare(line) }
  case.visit("b", "2")
  case.visit("a", "1")
  case.answer("income", "900")
  expect case.counting() == ["a", "b"]
}

// ## Skips

test "a changed WHEN doesn't undo a decision that rests on a skip, whichever desk came first" {
  var case = after_intake(each(["pay", "oil"], ["oil", "pay"]))
  case.declare("oil intake.x WHEN intake.x 2")
  case.declare("pay intake.x oil.x?")
  case.visit("pay", "1")
  case.declare("pay intake.x oil.x? WHEN intake.x 2")
  expect case.standings(["oil", "pay"]) == [:skipped, :counts]

  case.answer("income", "950")
  case.visit("intake", "1")
  expect case.standings(["oil", "pay"]) == [:skipped, :counts]
}

test "a decision on NONE stops counting when the skipped desk's own decision comes back" {
  var case = after_intake(["checks bank", "oil intake.x checks.x", "pay oil.x?"])
  case.visit("checks", "1")
  case.visit("oil", "1")
  case.declare("oil intake.x checks.x WHEN intake.x 2")
  case.answer("bank", "5678")
  case.visit("pay", "1")
  expect case.standings(["oil", "pay"]) == [:skipped, :counts]

  case.visit("checks", "1")
  expect case.standings(["oil", "pay"]) == [:counts, :recheck]
}

test "a skip ends when the desk's own decision comes back, and so do the skips that it led to" {
  var case = after_intake(["checks bank", "oil intake.x checks.x", "delivery oil.x"])
  case.visit("checks", "1")
  case.visit("oil", "1")
  case.declare("oil intake.x checks.x WHEN intake.x 2")
  case.answer("bank", "5678")
  expect case.standings(["oil", "delivery"]) == [:skipped, :skipped]

  case.visit("checks", "1")
  expect case.standings(["oil", "delivery"]) == [:counts, :undecided]
}

// ## Amendments

test "an amendment stops the decisions that used the old value, until it's amended back" {
  desks: List<Name> = ["intake", "grant", "supply", "safety"]
  var case = decided_case()
  case.amend("intake", "middle")
  expect case.story.value_of(:finding("intake", "x")) == :given("middle")
  expect case.standings(desks) == [:counts, :recheck, :suspended, :counts]

  case.amend("intake", "low")
  var restored = decided_case().story
  restored.decisions["intake"].number = 3
  expect case.story == restored
}

test "amending a decision that doesn't count doesn't confirm it" {
  var case = decided_case()
  case.answer("income", "1500")
  case.amend("intake", "middle")
  expect case.standings(["intake", "grant"]) == [:recheck, :suspended]

  case.answer("income", "900")
  expect case.standings(["intake", "grant"]) == [:counts, :recheck]
}

test "amending a skipped desk's old decision doesn't undo one that was made on NONE" {
  var case = after_intake(["oil intake.x WHEN intake.x 1", "pay oil.x?"])
  case.visit("oil", "300")
  case.amend("intake", "2")
  case.visit("pay", "0")
  case.amend("oil", "30")
  expect case.standings(["oil", "pay"]) == [:skipped, :counts]

  case.amend("intake", "1")
  expect case.standings(["oil", "pay"]) == [:counts, :recheck]
  expect case.story.value_of(:finding("oil", "x")) == :given("30")
}
