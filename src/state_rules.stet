// The rules that every change to the State has to keep, whichever request or job makes it. A change
// that breaks one saves nothing and sends nothing.
part of state

pub State is saved_state.Stored {
  fn rules(before: State, after: State, edit tx: saved_state.Tx) {
    // Each pass over the changes copies their rows, so one pass tests all of the rules.
    is_allowed = after.files.all_changes(
      before.files,
      (reference, was, now) => before.allows_edit(reference, was, now),
    )
    tx.guard_rule("a story changes only by its caller's check, a visit or an amendment", is_allowed)

    // Lines aren't saved, so each run of the relay starts out consistent, and no change spoils
    // that.
    if not tx.skips_proof {
      proved require if before.is_consistent() { after.safely_follows(before) }
      proved require if before.is_consistent() { is_allowed }
    }
  }
}

fn State.allows_edit(self, reference: Reference, was: File?, now: File?) -> Bool {
  file = now else return true  // `remove_story` checks that it has expired.
  old_file = was else return file.story.answers.is_empty() and file.story.decisions.is_empty()
  loses_nothing(old_file.story, file.story)
    and @allows_answers(reference, old_file.story, file.story)
    and @allows_decisions(reference, old_file.story, file.story)
}

// An answer is saved only as it was read back, to the story's own caller.
fn State.allows_answers(self, reference: Reference, was: Story, now: Story) -> Bool {
  every name, value in now.answers {
    was.answers.get(name) == value or @is_reading_back(reference, name, value)
  }
}

// A decision is saved only under the desk that has the caller, with the facts that it was shown,
// in place of the decision that it was shown. After that, only its findings can be amended, while a
// clerk is at that desk. Either way it takes the next number, so no number ever stands for two sets
// of findings.
fn State.allows_decisions(self, reference: Reference, was: Story, now: Story) -> Bool {
  // These are the cases that the requests are proved to keep to.
  claim if identical(now.decisions, was.decisions) { result }
  claim every desk: Name {
    if @is_replacing(reference, desk, was, now) { result }
  }

  every desk, decision in now.decisions {
    was.decisions.get(desk) == decision
      or (decision.number == was.next_number(desk)
        and (@is_showing(reference, desk, decision.basis, was.decision_number(desk))
          or (was.decisions.get(desk)?.basis == decision.basis and @has_clerk_at(desk))))
  }
}

// Whether the caller who has this story is being asked to confirm this answer.
fn State.is_reading_back(self, reference: Reference, name: Name, value: Value) -> Bool {
  line = @line_with_story(reference) else return false
  @caller(line).open_check is some(check) and check.name == name and check.value == value
}

// Whether a clerk at this desk has this story's caller, and was last shown just these facts, and
// the decision that has this number, if any.
fn State.is_showing(self, reference: Reference, desk: Name, shown: Facts, replaces: Size?) -> Bool {
  line = @line_with_story(reference) else return false
  clerk = @clerk(@caller(line).clerk() else return false)
  clerk.desk == desk
    and clerk.duty is :busy(visit)
    and visit.reference == reference
    and visit.shown == shown
    and visit.replaces == replaces
}

fn loses_nothing(was: Story, now: Story) -> Bool {
  (every name, _ in was.answers { now.answers.has(name) })
    and every desk, _ in was.decisions { now.decisions.has(desk) }
}
