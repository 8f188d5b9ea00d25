// What a desk declares, and the checks that let every caller get through all of the desks.
import ./facts { Fact, Name, Value }
import ./refusal { Refusal }

pub const max_needs = 64
pub const max_findings = 16
pub const max_conditions = 16

// For each finding in a WHEN, the values that the desk is for.
pub type Conditions = Map<Fact, Set<Value>>

pub data Declaration {
  needs: Set<Fact>,
  finds: Set<Name>,
  optional: Set<Fact> = Set(),  // Those of the needs that ended in `?`.
  conditions: Conditions = Map(),
}

// Each desk's declaration, under its name.
pub type Directory = Map<Name, Declaration>

// Conditions are on findings only, so that nobody is turned away for their own spelling.
pub fn check_conditions(declaration: Declaration) {
  claim succeeds == every fact, _ in declaration.conditions {
    fact is :finding(_, _) and declaration.needs.has(fact) and not declaration.optional.has(fact)
  }

  for fact, _ in declaration.conditions {
    if fact is :answer(_) or not declaration.requires(fact) { fail Refusal.bad_condition }
  }
}

pub fn Declaration.requires(self, fact: Fact) -> Bool {
  @needs.has(fact) and not @optional.has(fact)
}

// Fails if some desk could never have enough to proceed, once `desk` has this declaration.
pub fn check_declaration(directory: Directory, desk: Name, declaration: Declaration) {
  if sources_of(directory, declaration).has(desk) { fail Refusal.circular }

  for fact in declaration.needs {
    :finding(source, name) = fact else continue
    upstream = directory.get(source) else fail Refusal.no_such_finding
    if not upstream.finds.has(name) { fail Refusal.no_such_finding }
  }

  for _, other in directory {
    for fact in other.needs {
      :finding(source, name) = fact else continue
      if source == desk and not declaration.finds.has(name) { fail Refusal.finding_needed }
    }
  }
}

// Returns the desks whose findings this declaration needs, directly or through other desks.
fn sources_of(directory: Directory, declaration: Declaration) -> Set<Name> {
  var sources = Set<Name>(), to_visit = declaration.needs.keys()
  while to_visit.pop() is some(fact) {
    :finding(source, _) = fact else continue
    if sources.add(source) and directory.get(source) is some(upstream) {
      to_visit.append(upstream.needs.keys())
    }
  }

  sources
}
