// What's true of the people on the line between one change and the next. Only proofs use this.
part of state

pub spec fn State.is_consistent(self) -> Bool { @is_wired() and @is_current(except: none) }

// What each change has to do, if it starts from a State that's consistent.
pub spec fn State.safely_follows(self, before: State) -> Bool {
  @is_consistent()
    and @has_told_the_truth(since: before)
    and if before.follows_declarations() { @follows_declarations() }
}

pub proof fn a_relay_with_no_lines_is_consistent(state: State) {
  require every line: LineId {
    state.caller_at(line) is none and state.clerk_at(line) is none
  }

  claim state.is_consistent() and state.follows_declarations()
}

// Everyone on the line skips just the desks that the present declarations rule out, and none of
// their skips or decisions rests on itself.
pub spec fn State.follows_declarations(self) -> Bool {
  every line: LineId { @line_follows_declarations(line) }
}

pub spec fn State.line_follows_declarations(self, line: LineId) -> Bool {
  if @reference_on(line) is some(reference) and @story_at(reference) is some(story) {
    follows_table(story, @declarations)
  } else {
    true
  }
}

// This is `Story.follows` and `Story.is_founded`, for declarations that are in their table.
spec fn follows_table(story: Story, declarations: store.Table<Name, Declaration>) -> Bool {
  opaque

  every directory: Directory {
    if every desk: Name { identical(directory.get(desk), declarations.row(desk)) } {
      story.follows(directory) and story.is_founded(directory)
    }
  }
}

// Whether every story has the answers and decisions that it had, whichever of those count.
pub spec fn State.has_same_records(self, as_in: State) -> Bool {
  every reference: Reference {
    identical(@story_at(reference)?.answers, as_in.story_at(reference)?.answers)
      and identical(@story_at(reference)?.decisions, as_in.story_at(reference)?.decisions)
  }
}

pub spec fn State.is_wired(self) -> Bool {
  @callers_have_clerks() and @clerks_have_callers() and @stories_have_one_line()
}

// A caller who is at a desk is with a clerk who has them.
spec fn State.callers_have_clerks(self) -> Bool {
  every line: LineId {
    if @caller_at(line) is some(caller) and caller.place is :at_desk(_, seat) {
      @clerk_at(seat) is some(clerk) and clerk.duty is :busy(visit) and visit.caller == line
    }
  }
}

// A busy clerk's caller is at their desk, and has the story that they were shown.
spec fn State.clerks_have_callers(self) -> Bool {
  every seat: LineId {
    if @clerk_at(seat) is some(clerk) and clerk.duty is :busy(visit) {
      @caller_at(visit.caller) is some(caller)
        and caller.reference == visit.reference
        and caller.place is :at_desk(desk, line)
        and desk == clerk.desk
        and line == seat
    }
  }
}

// A caller's story is on file, and no other caller has it.
spec fn State.stories_have_one_line(self) -> Bool {
  every line: LineId {
    if @reference_on(line) is some(reference) {
      @story_at(reference) is not none
        and every other: LineId { other == line or @reference_on(other) != reference }
    }
  }
}

// A clerk's briefing and a waiting caller's route were worked out from the story as it is now.
// Partway through a change, that may not be so of the story that's being changed.
pub spec fn State.is_current(self, except: Reference?) -> Bool {
  @routes_are_current(except) and @visits_are_current(except)
}

spec fn State.routes_are_current(self, except: Reference?) -> Bool {
  every line: LineId {
    if @caller_at(line) is some(caller)
        and caller.reference != except
        and caller.place is :waiting(route) {
      @story_at(caller.reference) is some(story)
        and (if route.remaining.is_empty() { @is_finished(story) })
        and (if route.question is some(name) { not story.answers.has(name) })
    }
  }
}

spec fn State.visits_are_current(self, except: Reference?) -> Bool {
  every seat: LineId {
    if @clerk_at(seat) is some(clerk) and clerk.duty is :busy(visit) and visit.reference != except {
      @story_at(visit.reference) is some(story)
        and story.holds(visit.shown)
        and story.decision_number(clerk.desk) == visit.replaces
        and not story.is_done_with(clerk.desk)
    }
  }
}

// Every notice that a change has added to a caller's outbox is true of the stories as it leaves
// them.
pub spec fn State.has_told_the_truth(self, since: State) -> Bool {
  every line: LineId {
    if @caller_at(line) is some(caller) {
      every i, notice in caller.outbox {
        (since.caller_at(line) is some(was)
            and was.reference == caller.reference
            and i < was.outbox.size
            and identical(was.outbox[i], notice))
          or @is_true_for_caller(notice, caller.reference)
      }
    }
  }
}

spec fn State.is_true_for_caller(self, notice: ToCaller, reference: Reference) -> Bool {
  match notice {
    :finished => @story_at(reference) is some(story) and @is_finished(story)
    :ask(name) => @story_at(reference) is some(story) and not story.answers.has(name)
    :answered(_, _)
      | :finding(_, _, _)
      | :suspended(_, _)
      | :recheck(_, _)
      | :skipped(_)
      | :pending(_) => @story_at(reference) is some(story) and notice.describes(story)
    :ticket(_)
      | :check(_, _, _)
      | :wait(_)
      | :stalled(_)
      | :transfer(_)
      | :said(_, _)
      | :left(_, _)
      | :replaced
      | :dropped => true
  }
}

// Whether every desk in DESKS is skipped, or has a decision that counts.
pub spec fn State.is_finished(self, story: Story) -> Bool {
  every desk: Name { @listed_desks.row(desk) is none or story.is_done_with(desk) }
}

// The story that this line has, if it's a caller's and hasn't been cut off.
pub spec fn State.reference_on(self, line: LineId) -> Reference? {
  caller = try @caller_at(line)
  if caller.place is :cut_off { none } else { caller.reference }
}

pub spec fn State.is_serving(self, seat: LineId, caller: LineId, desk: Name) -> Bool {
  @clerk_at(seat) is some(clerk)
    and clerk.desk == desk
    and clerk.duty is :busy(visit)
    and visit.caller == caller
}

// Whether `now` differs from `was` in just this desk's decision, as a clerk there would amend it or
// decide it.
spec fn State.is_replacing(self, reference: Reference, desk: Name, was: Story, now: Story) -> Bool {
  now.replaces_only(was, desk) and now.decisions.get(desk) is some(decision) and any seat: LineId {
    @clerk_at(seat) is some(clerk)
      and clerk.desk == desk
      and (identical(was.decisions.get(desk)?.basis, some(decision.basis))
        or (@is_wired()
          and clerk.duty is :busy(visit)
          and visit.reference == reference
          and identical(visit.shown, decision.basis)
          and visit.replaces == was.decision_number(desk)))
  }
}

// Whether this line has a caller who is between desks.
pub spec fn State.can_route(self, line: LineId) -> Bool {
  @caller_at(line) is some(caller) and caller.place is :arriving | :waiting(_)
}
