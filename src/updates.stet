// Saves a change to a caller's story, and tells them what it did to their findings and skips.
import ./desks { Directory }
import ./facts { Name }
import ./lines { LineId }
import ./notices { ToCaller }
import ./state { State }
import ./story { Story }
import ./tickets { Reference }

pub fn edit_story(edit state: State, line: LineId, make_edit: fn(edit Story, Directory)) {
  reference = state.caller(line).reference
  before = state.story(reference)
  var after = copy before
  make_edit(edit after, state.directory())

  state.save_story(reference, after)
  state.edit_caller(line, caller => caller.tell_all(describe_changes(before, after)))
}

// Brings the story into line with a declaration that has just changed. Most stories stay as they
// were, and those aren't saved again.
pub fn rework_story(edit state: State, line: LineId) {
  spec reference = (old state).caller_at(line)?.reference

  claim state.line_follows_declarations(line)
  claim state.has_same_records(as_in: old state)
  claim state.has_told_the_truth(since: old state)
  claim state.reference_on(line) == (old state).reference_on(line)
  claim if (old state).is_consistent() { state.is_wired() and state.is_current(except: reference) }
  claim every other: LineId {
    other == line or identical(state.caller_at(other), (old state).caller_at(other))
  }

  claim every other: Reference {
    other == reference or identical(state.story_at(other), (old state).story_at(other))
  }

  before = state.story(state.caller(line).reference)
  after = before.under(state.directory())
  if after.counted != before.counted or after.skipped != before.skipped {
    edit_story(edit state, line, (story, _) => { story = after })
  }
}

// Tells the caller all that the relay holds about them.
pub fn retell(edit state: State, line: LineId) {
  claim state.has_told_the_truth(since: old state)

  story = state.story(state.caller(line).reference)
  state.edit_caller(line, caller => caller.tell_all(describe_story(story)))
}

fn describe_story(story: Story) -> List<ToCaller> {
  claim every notice in result { notice.describes(story) }

  var notices = List<ToCaller>()
  for name, value in story.answers { notices.push(:answered(name, value)) }
  for desk in decided_or_skipped(story) { notices.append(describe_desk(story, desk)) }
  notices
}

fn describe_changes(before: Story, after: Story) -> List<ToCaller> {
  claim every notice in result { notice.describes(after) }

  claim every desk in after.counted { announces(result, before, after, desk) }

  var notices = List<ToCaller>()
  desks = decided_or_skipped(after).union(before.skipped).keys()
  for done, desk in desks {
    invariant every i in 0..done {
      if after.counted.has(desks[i]) { announces(notices, before, after, desks[i]) }
    }

    if has_news(before, after, desk) { notices.append(describe_desk(after, desk)) }
  }

  notices
}

// Whether the caller hears each of the desk's findings, unless it counted before with that value.
spec fn announces(notices: [ToCaller], before: Story, after: Story, desk: Name) -> Bool {
  after.decisions.get(desk) is some(decision) and every name, value in decision.findings {
    before.value_of(:finding(desk, name)) == :given(value)
      or notices.has(:finding(desk, name, value))
  }
}

// An amendment changes findings and not their standing. If they don't count, the caller hears only
// their names, which change if the desk has stopped making one.
fn has_news(before: Story, after: Story, desk: Name) -> Bool {
  claim if after.counted.has(desk) { result or announces([], before, after, desk) }

  standing = after.standing(desk)
  if standing != before.standing(desk) { return true }
  if standing is :skipped | :undecided { return false }

  was = before.decisions[desk].findings
  now = after.decisions[desk].findings
  if standing is :counts { now != was } else { Set.of(now.keys()) != Set.of(was.keys()) }
}

fn decided_or_skipped(story: Story) -> Set<Name> {
  Set.of(story.decisions.keys()).union(story.skipped)
}

fn describe_desk(story: Story, desk: Name) -> List<ToCaller> {
  claim every notice in result { notice.describes(story) }
  claim if story.counted.has(desk) {
    every name, value in story.decisions[desk].findings { result.has(:finding(desk, name, value)) }
  }

  match story.standing(desk) {
    :counts =>
      story.decisions[desk].findings.map((name, value) => ToCaller.finding(desk, name, value))
    :suspended => [:suspended(desk, story.decisions[desk].findings.keys())]
    :recheck => [:recheck(desk, story.decisions[desk].findings.keys())]
    :skipped => [:skipped(desk)]
    :undecided => [:pending(desk)]
  }
}
