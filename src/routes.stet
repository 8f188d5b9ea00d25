// Decides where a caller goes next, from their story and what the desks have declared.
must only panic explicitly

import ./desks { Declaration, Directory }
import ./facts { Fact, Name }
import ./story { Facts, Story }

pub data Route {
  remaining: List<Name> = [],  // The desks that aren't skipped, and have no decision that counts.
  ready: List<Name> = [],      // Those of them that the caller can go to now.
  question: Name? = none,      // The answer to ask for next.
}

// `roster` has every desk that a caller may have to see, including any that has never dialed in.
pub fn plan(story: Story, roster: [Name], directory: Directory) -> Route {
  claim every desk: Name {
    result.remaining.has(desk) == (roster.has(desk) and not story.is_done_with(desk))
  }

  claim every desk in result.ready { roster.has(desk) and is_ready(story, desk, directory) }
  claim every desk in roster {
    if is_ready(story, desk, directory) { result.ready.has(desk) or story.is_unchanged_for(desk) }
  }

  // Nobody is sent back to a desk where nothing has changed, while there's any other way forward.
  claim if has_way_forward(story, roster, directory) {
    every desk in result.ready { not story.is_unchanged_for(desk) }
  }

  // Nobody is sent to a desk that doesn't apply to them, or asked its questions.
  claim if story.follows(directory) {
    every desk in result.ready { applies(story, directory[desk]) }
  }

  claim if story.follows(directory) and result.question is some(name) {
    any desk in roster {
      awaits_answer(story, desk, directory, name) and applies(story, directory[desk])
    }
  }

  // Nobody is asked for an answer that they've already confirmed.
  claim if result.question is some(name) { not story.answers.has(name) }

  // A question is for a desk that's waiting for that answer, and there is one if any desk is.
  claim if result.question is some(name) {
    any desk in result.remaining { awaits_answer(story, desk, directory, name) }
  }

  claim if result.question is none {
    every desk in roster {
      story.is_unchanged_for(desk)
        or every name: Name { not awaits_answer(story, desk, directory, name) }
    }
  }

  // If the caller has nothing to do, it's never for want of an answer.
  claim if result.question is none and result.ready.is_empty() {
    every desk in result.remaining { not has_its_findings(story, desk, directory) }
  }

  remaining = roster.filter(desk => not story.is_done_with(desk))

  // A suspended desk can have all that it needs, if it has dropped a need since it decided. Its
  // decision may yet count again with no visit, so it's the last resort.
  due = roster.filter(desk => story.standing(desk) is :undecided | :recheck)
  to_see = if due.any(desk => is_within_reach(story, desk, directory)) {
    due
  } else {
    last_resorts(story, remaining, directory)
  }

  prove if not to_see.any(desk => is_within_reach(story, desk, directory)) {
    every desk in remaining { not has_its_findings(story, desk, directory) }
  }

  prove every desk in to_see { remaining.has(desk) }
  prove every desk in to_see {
    if story.follows(directory) and has_its_findings(story, desk, directory) {
      applies(story, directory[desk])
    }
  }

  prove every desk in to_see {
    if has_its_findings(story, desk, directory) and has_its_answers(story, directory[desk].needs) {
      is_ready(story, desk, directory)
    }
  }

  Route {
    remaining,
    ready: to_see.filter(desk => is_ready(story, desk, directory)),
    question: next_question(story, to_see, directory),
  }
}

// Chooses among suspended desks, when no other can get anywhere. A desk with a finding that can
// never be confirmed has no helpers, and comes first. If they all have some, they're waiting for
// one another in a circle, and a desk in the circle has fewer than one that's only waiting for it.
fn last_resorts(story: Story, remaining: [Name], directory: Directory) -> List<Name> {
  claim every desk in result {
    remaining.has(desk) and has_its_findings(story, desk, directory)
  }

  claim result.is_empty()
    == every desk in remaining { not has_its_findings(story, desk, directory) }

  choices = remaining.filter(desk => is_within_reach(story, desk, directory))
  var best = List<Name>(), fewest = 0
  for desk in choices {
    helpers = count_helpers(story, desk, choices, directory)
    if best.is_empty() or helpers < fewest {
      best = [desk]
      fewest = helpers
    } else if helpers == fewest {
      best.push(desk)
    }
  }

  best
}

// For each finding that suspends `desk`, counts the other choices that could lead to its being
// confirmed. Returns the lowest count.
fn count_helpers(story: Story, desk: Name, choices: [Name], directory: Directory) -> Int {
  counts = story.awaited_for(story.decisions.get(desk)?.basis.keys() else []).map(source => {
    var awaited = Set.of([desk, source]), to_visit: List<Name> = [source]
    while to_visit.pop() is some(next) {
      for earlier in waits_for(story, next, directory) {
        if awaited.add(earlier) { to_visit.push(earlier) }
      }
    }

    choices.count(other => other != desk and awaited.has(other))
  })

  counts.min() else panic("a suspended decision is waiting for some finding")
}

// The desks that `desk` is waiting for, either to proceed or for its old decision to count again.
fn waits_for(story: Story, desk: Name, directory: Directory) -> Set<Name> {
  var wanted = directory.get(desk)?.needs.keys() else []
  if story.decisions.get(desk) is some(decision) and story.standing(desk) is :suspended {
    wanted.append(decision.basis.keys())
  }

  story.awaited_for(wanted)
}

// Whether each finding that the desk needs has a value that it's for, or else is optional and NONE.
spec fn applies(story: Story, declaration: Declaration) -> Bool {
  every fact in declaration.needs {
    fact is :answer(_) or match story.value_of(fact) {
      some(:given(value)) =>
        not declaration.conditions.has(fact) or declaration.conditions[fact].has(value)
      some(:absent) => declaration.optional.has(fact)
      none => false
    }
  }
}

// Whether some desk has something new to look at, and is waiting for nobody but the caller.
spec fn has_way_forward(story: Story, roster: [Name], directory: Directory) -> Bool {
  any desk in roster {
    not story.skipped.has(desk)
      and not story.is_unchanged_for(desk)
      and has_its_findings(story, desk, directory)
  }
}

// Whether `desk` has dialed in, and every finding that it needs counts, or is a skipped desk's.
spec fn has_its_findings(story: Story, desk: Name, directory: Directory) -> Bool {
  directory.get(desk) is some(declaration)
    and every fact in declaration.needs { fact is :answer(_) or story.value_of(fact) is not none }
}

spec fn has_its_answers(story: Story, needs: Set<Fact>) -> Bool {
  every fact in needs {
    if fact is :answer(name) { story.answers.has(name) }
  }
}

// Whether `desk` has yet to see the caller, has its findings, and lacks the answer called `name`.
spec fn awaits_answer(story: Story, desk: Name, directory: Directory, name: Name) -> Bool {
  not story.is_done_with(desk)
    and has_its_findings(story, desk, directory)
    and directory[desk].needs.has(:answer(name))
    and not story.answers.has(name)
}

// Whether `desk` lacks nothing but answers.
fn is_within_reach(story: Story, desk: Name, directory: Directory) -> Bool {
  claim result == has_its_findings(story, desk, directory)

  directory.get(desk) is some(declaration)
    and not declaration.needs.any(fact => fact is :finding(_, _) and story.value_of(fact) is none)
}

fn is_ready(story: Story, desk: Name, directory: Directory) -> Bool {
  directory.get(desk) is some(declaration) and can_proceed(story, desk, declaration.needs)
}

fn can_proceed(story: Story, desk: Name, needs: Set<Fact>) -> Bool {
  not story.is_done_with(desk) and needs.all(fact => story.value_of(fact) is not none)
}

// Asks only for a desk that already has the findings it needs, so that nobody answers questions for
// a desk that they may never reach.
fn next_question(story: Story, to_see: [Name], directory: Directory) -> Name? {
  claim if result is some(name) {
    not story.answers.has(name) and any desk in to_see {
      has_its_findings(story, desk, directory) and directory[desk].needs.has(:answer(name))
    }
  }

  claim if result is none {
    every desk in to_see {
      if has_its_findings(story, desk, directory) { has_its_answers(story, directory[desk].needs) }
    }
  }

  for desk in to_see {
    declaration = directory.get(desk) else continue
    if not is_within_reach(story, desk, directory) { continue }
    for fact in declaration.needs {
      if fact is :answer(name) and not story.answers.has(name) { return name }
    }
  }

  none
}

// Returns the facts to show a clerk, or none if that desk can't proceed, or doesn't have to.
pub fn briefing(story: Story, desk: Name, needs: Set<Fact>) -> Facts? {
  claim (result is not none)
    == (not story.is_done_with(desk) and every fact in needs { story.value_of(fact) is not none })

  // The clerk gets all of the facts that the desk needs, as they are now, and no others.
  claim if result is some(shown) {
    every fact in needs { shown.has(fact) }
  }

  claim if result is some(shown) {
    every fact, value in shown { needs.has(fact) and story.value_of(fact) == value }
  }

  // Even their order is the desk's own, and says nothing of the story.
  claim if result is some(shown) { shown.keys() == needs.keys() }

  // A caller goes back only if something that the desk saw last time is no longer so.
  claim if result is some(shown) and story.decisions.get(desk) is some(decision) {
    any fact, value in decision.basis { story.value_of(fact) != value and shown.get(fact) != value }
  }

  if not can_proceed(story, desk, needs) { return none }
  var shown = Facts()
  for fact in needs {
    shown[fact] = story.value_of(fact) else panic("the desk can proceed")
  }

  shown
}
