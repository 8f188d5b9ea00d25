// Saves a change to a caller's story, and tells them what it did to their findings.
import ./facts { Name }
import ./lines { LineId }
import ./notices { ToCaller }
import ./state { State }
import ./story { Story }

pub fn edit_story(edit state: State, line: LineId, make_edit: fn(edit Story)) {
  reference = state.caller(line).reference
  before = state.story(reference)
  var after = copy before
  make_edit(edit after)

  state.save_story(reference, after)
  state.edit_caller(line, caller => caller.tell_all(describe_changes(before, after)))
}

// Tells the caller all that the relay holds about them.
pub fn retell(edit state: State, line: LineId) {
  claim state.has_told_the_truth(since: old state)

  story = state.story(state.caller(line).reference)
  state.edit_caller(line, caller => caller.tell_all(describe_story(story)))
}

fn describe_story(story: Story) -> List<ToCaller> {
  claim every notice in result { notice.describes(story) }

  var notices = List<ToCaller>()
  for name, value in story.answers { notices.push(:answered(name, value)) }
  for desk, _ in story.decisions { notices.append(describe_decision(story, desk)) }
  notices
}

fn describe_changes(before: Story, after: Story) -> List<ToCaller> {
  claim every notice in result { notice.describes(after) }

  var notices = List<ToCaller>()
  for desk, _ in after.decisions {
    if after.standing(desk) != before.standing(desk) {
      notices.append(describe_decision(after, desk))
    }
  }

  notices
}

fn describe_decision(story: Story, desk: Name) -> List<ToCaller> {
  claim every notice in result { notice.describes(story) }

  findings = story.decisions[desk].findings
  match story.standing(desk) {
    :counts => findings.map((name, value) => ToCaller.finding(desk, name, value))
    :suspended => [:suspended(desk, findings.keys())]
    :recheck => [:recheck(desk, findings.keys())]
    :undecided => panic("the desk has a decision")
  }
}
