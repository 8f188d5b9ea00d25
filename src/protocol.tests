import ./fixtures/declarations { declaration_of }

fn names(count: Size) -> Text { List.filled_by(count, i => "n{i}").join(" ") }

test "a declaration lists needs and findings" {
  :desk(token, declaration) =
    parse_greeting("DESK t NEEDS income intake.band FINDS amount") else panic("not a desk")
  expect token == "t"
  expect declaration.needs.keys() == [:answer("income"), :finding("intake", "band")]
  expect declaration.finds.keys() == ["amount"]
}

test "a declaration needs both keywords, and at least one finding" {
  line = each(
    "DESK",
    "DESK t FINDS a",
    "DESK t NEEDS a",
    "DESK t NEEDS a FINDS",
    "DESK t NEEDS FINDS a.b",
  )
  expect parse_greeting(line) fails :malformed
}

test "a declaration has at most 64 needs and 16 findings" {
  _ = parse_greeting("DESK t NEEDS {names(64)} FINDS {names(16)}")
  expect parse_greeting("DESK t NEEDS {names(65)} FINDS a") fails :malformed
  expect parse_greeting("DESK t NEEDS a FINDS {names(17)}") fails :malformed
}

test "only a finding can be optional, and it can't be listed both ways" {
  declaration = declaration_of("NEEDS a.x? income a.y a.x? FINDS z")
  expect declaration.needs.keys() == [:finding("a", "x"), :answer("income"), :finding("a", "y")]
  expect declaration.optional.keys() == [:finding("a", "x")]

  needs = each("address?", "a.x a.x?", "a.x? a.x", "a.x??", "?", "a.x ?")
  expect parse_greeting("DESK t NEEDS {needs} FINDS z") fails :malformed
  expect parse_greeting("DESK t NEEDS FINDS z?") fails :malformed
}

test "the pairs in a WHEN may come in any order, and their values may be any words" {
  token = each("t", "WHEN", "aWHENb")
  declaration = declaration_of("NEEDS a.x a.y FINDS z WHEN a.x WHEN  FINDS;a.y 1 ; a.x 2", token)
  expect declaration.conditions.size == 2
  expect declaration.conditions[:finding("a", "x")].keys() == ["WHEN  FINDS", "2"]
  expect declaration == declaration_of("NEEDS a.y a.x FINDS z WHEN a.y 1; a.x 2; a.x WHEN  FINDS")
}

test "a WHEN comes last, and has 1 to 16 pairs" {
  pairs = List.filled_by(17, i => "a.x {i}")
  _ = declaration_of("NEEDS a.x FINDS z WHEN {pairs[..16].join(";")}")

  ending = each("", "a.x", "a.x 1;", "; a.x 1", "a.x? 1", "a.x {"1".repeat(401)}", pairs.join(";"))
  expect parse_greeting("DESK t NEEDS a.x FINDS z WHEN {ending}") fails :malformed
  expect parse_greeting("DESK t NEEDS a.x WHEN a.x 1 FINDS z") fails :malformed
  expect parse_greeting("DESK t NEEDS a.x FINDS WHEN a.x 1") fails :malformed
}

test "an answer keeps its inner spaces and loses its outer ones" {
  expect parse_caller_request(" ANSWER  address  4 Møll  Lane ")
    == :answer("address", "4 Møll  Lane")
  _ = parse_caller_request("ANSWER address {"x".repeat(400)}")
}

test "a value can't be blank, too long or unsafe to print" {
  value = each("", " ", "x".repeat(401), "a;b", "a\rOK", "a\u{1b}[2J", "a\u{2028}b")
  expect parse_caller_request("ANSWER address {value}") fails :malformed
}

test "a caller can't supply a finding" {
  expect parse_caller_request("ANSWER intake.band low") fails :malformed
}

test "a check's number is digits" {
  expect parse_caller_request("YES {each("", "-1", "1 2", "9".repeat(30))}") fails :malformed
}

test "a decision gives each finding once" {
  expect parse_clerk_request("DECIDE 2 band low;note two words ")
    == :decide(2, Map.of_pairs([("band", "low"), ("note", "two words")]))
  findings = each("", "band", "band low;", "band low; band high")
  expect parse_clerk_request("DECIDE 2 {findings}") fails :malformed
}

test "an amendment gives a reference, a number, and each finding once" {
  reference = "0123456789abcdef".repeat(2)
  expect parse_clerk_request("AMEND {reference.upper_ascii()} 2 band low;note two words ")
    == :amend(Reference(reference), 2, Map.of_pairs([("band", "low"), ("note", "two words")]))

  findings = each("", "band", "band low;", "band low; band high", "intake.band low")
  expect parse_clerk_request("AMEND {reference} 2 {findings}") fails :malformed
  expect parse_clerk_request("AMEND {each("", "1", reference[1..])} 2 band low") fails :malformed
  expect parse_clerk_request("AMEND {reference} {each("", "-1", "2.0")} band low") fails :malformed
}

test "speech can't be empty, or pass for a line from the relay" {
  speech = each("", "hello\rFACT income 0", "\u{1b}[1Ahello")
  expect parse_caller_request("SAY intake {speech}") fails :malformed
  expect parse_clerk_request("SAY {speech}") fails :malformed
}

type Word = desk | resume | answer | yes | say | decide | amend | propose | lookup

test "no line makes a parser panic" (command: Word, rest: List<u8>) {
  line = concat([command.name.upper_ascii(), " ", rest])
  _ = parse_greeting(line) catch _ {}
  _ = parse_caller_request(line) catch _ {}
  _ = parse_clerk_request(line) catch _ {}
}
