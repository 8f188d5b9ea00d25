// A plain model of what counts and what's skipped, which judges the tangled stories in
// story_circles.tests. It's written from README.md, and uses nothing of the tally's.
import ./facts { Name }
import ./fixtures/cases { Case }

pub data Outcome { counting: Set<Name> = Set(), skips: Set<Name> = Set() }

pub fn has_its_facts(case: Case, outcome: Outcome, desk: Name) -> Bool {
  case.story.decisions.get(desk) is some(decision)
    and decision.basis.all((fact, seen) => match fact {
      :answer(name) => seen is :given(value) and case.story.answers.get(name) == value
      :finding(source, name) => match seen {
        :absent => outcome.skips.has(source)
        :given(value) =>
          outcome.counting.has(source) and case.story.decisions[source].findings[name] == value
      }
    })
}

fn is_ruled_out(case: Case, outcome: Outcome, desk: Name) -> Bool {
  declared = case.directory[desk]
  declared.needs.any(fact => {
    :finding(source, name) = fact else return false
    (outcome.skips.has(source) and not declared.optional.has(fact))
      or (outcome.counting.has(source)
        and declared.conditions.get(fact) is some(values)
        and not values.has(case.story.decisions[source].findings[name]))
  })
}

// Works from nothing, and lets just these desks be skipped, and just the others count.
pub fn outcome_with(case: Case, skips: Set<Name>) -> Outcome {
  var outcome = Outcome {}
  for _ in 0..case.directory.size {
    for desk, _ in case.directory {
      if skips.has(desk) and is_ruled_out(case, outcome, desk) { outcome.skips.add(desk) }
      if not skips.has(desk) and has_its_facts(case, outcome, desk) { outcome.counting.add(desk) }
    }
  }

  outcome
}

// Each outcome in which all decisions count whose facts are back, with no exception.
pub fn outcomes_without_loss(case: Case, desks: [Name]) -> List<Outcome> {
  var choices: List<Set<Name>> = [Set()]
  for desk in desks {
    choices.append(choices.map(skips => skips.union(Set.of([desk]))))
  }

  choices.map(skips => outcome_with(case, skips)).filter(outcome => desks.all(desk => {
    counts = has_its_facts(case, outcome, desk)
    outcome.counting.has(desk) == counts
      and outcome.skips.has(desk) == (not counts and is_ruled_out(case, outcome, desk))
  }))
}

// The desks that could make a difference to whether this one has its facts. A desk that intake
// rules out is ruled out whatever its other needs.
pub fn desks_behind(case: Case, desk: Name) -> Set<Name> {
  var behind = Set<Name>(), facts_left = case.story.decisions[desk].basis.keys()
  while facts_left.pop() is some(fact) {
    :finding(source, _) = fact else continue
    if not behind.add(source) { continue }
    facts_left.append(case.story.decisions.get(source)?.basis.keys() else [])
    if not is_ruled_out(case, Outcome { counting: Set.of(["intake"]) }, source) {
      facts_left.append(case.directory[source].needs.keys())
    }
  }

  behind
}
