// Anyone may begin a story, and stories are personal, so one that's no longer used is removed.
import tasks
import server/rules
import ./state { database, State }
import ./tickets { Reference }

pub const keep_for = 90 * 24h
const sweep_interval = 1h
const batch_size = 1_000

// Runs until it's canceled.
pub fn sweep_regularly() {
  loop {
    sweep() catch e { Log.line("can't remove old stories: {e}") }
    if tasks.sleep(sweep_interval) is not :woke { return }
  }
}

fn sweep() {
  while database.change(rules.no_caller(), (state, tx) => sweep_batch(edit state, tx.now)) {}
}

// Returns true if there may be more.
fn sweep_batch(edit state: State, now: Moment) -> Bool {
  claim if (old state).is_consistent() { state.is_consistent() }

  unused = state.stories_unused_since(now - keep_for, batch_size)
  for reference in unused {
    invariant if (old state).is_consistent() { state.is_consistent() }
    invariant every kept: Reference {
      state.story_at(kept) is none or identical(state.story_at(kept), (old state).story_at(kept))
    }

    if state.line_with_story(reference) is none {
      state.remove_story(reference, now)
    } else {
      state.mark_used(reference, now)
    }
  }

  unused.size == batch_size
}
