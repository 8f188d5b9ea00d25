fn declaring(needs: Str, finds: Name) -> Declaration {
  Declaration {
    needs: Set.of(needs.words().map(word => facts.parse_fact(word) else panic("not a fact"))),
    finds: Set.of([finds]),
  }
}

// Desk c depends on b, which depends on a.
fn chain() -> Directory {
  Map.of_pairs([
    ("a", declaring("income", "x")),
    ("b", declaring("a.x", "y")),
    ("c", declaring("b.y", "z")),
  ])
}

test "a desk may need answers, and findings that have been declared" {
  check_declaration(chain(), "d", declaring("rent a.x c.z", "x"))
  check_declaration(chain(), "b", declaring("rent", "y"))
  expect check_declaration(chain(), "d", declaring(each("e.x", "a.y"), "x")) fails :no_such_finding
}

test "a desk can't wait for its own finding" {
  expect check_declaration(chain(), "a", declaring(each("a.x", "b.y", "c.z"), "x")) fails :circular
}

test "a desk can only drop a finding that no other needs" {
  expect check_declaration(chain(), "b", declaring("a.x", "w")) fails :finding_needed
  check_declaration(chain(), "c", declaring("b.y", "w"))
}
