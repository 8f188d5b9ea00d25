// The rules that every change to the State has to keep, whichever request or job makes it. A change
// that breaks one saves nothing and sends nothing.
part of state

pub State is saved_state.Stored {
  fn rules(before: State, after: State, edit tx: saved_state.Tx) {
    read_back = after.files.all_changes(before.files, (reference, was, now) => {
      now is not some(file) or every name, value in file.story.answers {
        (was is some(old_file) and old_file.story.answers.get(name) == value)
          or before.is_reading_back(reference, name, value)
      }
    })

    kept_read_back = tx.keeps_rule("an answer is saved only as it was read back", read_back)
    proved require kept_read_back

    decided_there = after.files.all_changes(before.files, (reference, was, now) => {
      now is not some(file) or every desk, decision in file.story.decisions {
        (was is some(old_file) and old_file.story.decisions.get(desk) == decision)
          or before.is_showing(reference, desk, decision.basis)
      }
    })

    tx.guard_rule("a decision is saved only for the visit in which it's made", decided_there)

    nothing_lost = after.files.all_changes(before.files, (_, was, now) => {
      was is not some(old_file)
        or now is not some(file)
        or loses_nothing(old_file.story, file.story)
    })

    kept_nothing_lost = tx.keeps_rule("a story never loses an answer or a decision", nothing_lost)
    proved require kept_nothing_lost

    only_expired = after.files.all_changes(before.files, (_, was, now) => {
      now is not none or (was is some(file) and file.last_used <= tx.now - expiry.keep_for)
    })

    tx.guard_rule("a story is removed only once it has expired", only_expired)

    // Lines aren't saved, so each run of the relay starts out consistent, and this keeps it so.
    if not tx.skips_proof {
      proved require if before.is_consistent() { after.safely_follows(before) }
      proved require if before.is_consistent() { decided_there }
    }
  }
}

// Whether the caller who has this story is being asked to confirm this answer.
fn State.is_reading_back(self, reference: Reference, name: Name, value: Value) -> Bool {
  line = @line_with_story(reference) else return false
  @caller(line).open_check is some(check) and check.name == name and check.value == value
}

// Whether a clerk at this desk has this story's caller, and was last shown just these facts.
fn State.is_showing(self, reference: Reference, desk: Name, shown: Facts) -> Bool {
  line = @line_with_story(reference) else return false
  clerk = @clerk(@caller(line).clerk() else return false)
  clerk.desk == desk
    and clerk.duty is :busy(visit)
    and visit.reference == reference
    and visit.shown == shown
}

fn loses_nothing(was: Story, now: Story) -> Bool {
  (every name, _ in was.answers { now.answers.has(name) })
    and every desk, _ in was.decisions { now.decisions.has(desk) }
}
