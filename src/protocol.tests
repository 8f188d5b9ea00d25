test "a declaration lists needs and findings" {
  :desk(token, declaration) = parse_greeting("DESK t NEEDS income intake.band FINDS amount")
  expect token == "t"
  expect declaration.needs.keys() == [:answer("income"), :finding("intake", "band")]
  expect declaration.finds.keys() == ["amount"]
}

test "a declaration needs both keywords, and at least one finding" {
  line = each(
    "DESK",
    "DESK t FINDS a",
    "DESK t NEEDS a",
    "DESK t NEEDS a FINDS",
    "DESK t NEEDS FINDS a.b",
  )
  expect parse_greeting(line) fails :malformed
}

test "a declaration has at most 64 needs and 16 findings" {
  _ = parse_greeting("DESK t NEEDS {names(64)} FINDS {names(16)}")
  expect parse_greeting("DESK t NEEDS {names(65)} FINDS a") fails :malformed
  expect parse_greeting("DESK t NEEDS a FINDS {names(17)}") fails :malformed
}

fn names(count: Size) -> Text { List.filled_by(count, i => "n{i}").join(" ") }
