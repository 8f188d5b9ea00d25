import ./fixtures/declarations { declaration_of }

// Desk c depends on b, which depends on a.
fn chain() -> Directory {
  Map.of_pairs([
    ("a", declaration_of("NEEDS income FINDS x")),
    ("b", declaration_of("NEEDS a.x FINDS y")),
    ("c", declaration_of("NEEDS b.y FINDS z")),
  ])
}

test "a desk may need answers, and findings that have been declared" {
  check_declaration(chain(), "d", declaration_of("NEEDS rent a.x c.z FINDS x"))
  check_declaration(chain(), "b", declaration_of("NEEDS rent FINDS y"))
  need = each("e.x", "a.y")
  expect check_declaration(
    chain(),
    "d",
    declaration_of("NEEDS {need} FINDS x"),
  ) fails :no_such_finding
}

test "a desk can't wait for its own finding" {
  need = each("a.x", "b.y", "c.z")
  expect check_declaration(chain(), "a", declaration_of("NEEDS {need} FINDS x")) fails :circular
}

test "a desk can only drop a finding that no other needs" {
  expect check_declaration(chain(), "b", declaration_of("NEEDS a.x FINDS w")) fails :finding_needed
  check_declaration(chain(), "c", declaration_of("NEEDS b.y FINDS w"))
}
