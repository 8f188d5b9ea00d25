// Moves callers from desk to desk. After each change, nobody is waiting for a desk at which a clerk
// is free.
import ./lines { LineId }
import ./notices { Ending, ToCaller }
import ./routes
import ./state { State }
import ./tickets { Reference }
import ./updates

// Works out the next step for a caller who isn't at a desk. Call it whenever their story or a
// declaration changes.
pub fn route(edit state: State, line: LineId) {
  claim if (old state).is_wired() and (old state).can_route(line) { state.is_wired() }
  claim if (old state).is_wired()
      and (old state).can_route(line)
      and (old state).is_current(except: (old state).reference_on(line)) {
    state.is_current(except: none)
  }

  claim state.has_told_the_truth(since: old state)
  claim every other: LineId {
    other == line or identical(state.caller_at(other), (old state).caller_at(other))
  }

  claim state.caller_at(line)?.reference == (old state).caller_at(line)?.reference
  claim every seat: LineId {
    (old state).clerk_at(seat)?.duty is some(:free)
      or identical(state.clerk_at(seat), (old state).clerk_at(seat))
  }

  // A caller who isn't transferred is given the plan for their own story, and asked its question.
  claim (old state).caller_at(line) is some(was)
    and state.caller_at(line) is some(caller)
    and (caller.place is :at_desk(_, _)
      or (caller.place is :waiting(next)
        and next == routes.plan(
          (old state).story(was.reference),
          (old state).roster(),
          (old state).directory(),
        )
        and (was.place == caller.place or caller.was_just_asked(next))))

  story = state.story(state.caller(line).reference)
  next = routes.plan(story, state.roster(), state.directory())
  for desk in next.ready {
    if state.free_clerk_at(desk) is some(clerk) { return begin_visit(edit state, line, clerk) }
  }

  prove if next.remaining.is_empty() { state.is_finished(story) }
  state.edit_caller(line, caller => caller.wait(next))
}

// Responds to a new or changed declaration.
pub fn reconsider_everyone(edit state: State) {
  claim if (old state).is_consistent() {
    state.safely_follows(old state) and state.follows_declarations()
  }

  claim state.has_same_records(as_in: old state)

  on_the_line = state.lines_with_stories()
  for done, line in on_the_line {
    invariant if (old state).is_consistent() { state.is_consistent() }
    invariant if (old state).is_consistent() { state.has_told_the_truth(since: old state) }
    invariant state.has_same_records(as_in: old state)
    invariant if (old state).is_consistent() {
      every other: LineId { state.reference_on(other) == (old state).reference_on(other) }
    }

    invariant if (old state).is_consistent() {
      every i in 0..done { state.line_follows_declarations(on_the_line[i]) }
    }

    invariant if (old state).is_consistent() {
      every other: LineId {
        (old state).reference_on(other) is not none
          or identical(state.caller_at(other), (old state).caller_at(other))
      }
    }

    invariant if (old state).is_consistent() {
      every i in done..on_the_line.size {
        identical(state.caller_at(on_the_line[i]), (old state).caller_at(on_the_line[i]))
      }
    }

    respond_to_declaration(edit state, line)
  }
}

fn respond_to_declaration(edit state: State, line: LineId) {
  spec reference = (old state).reference_on(line)

  claim if (old state).is_consistent() and reference is not none {
    state.is_consistent()
      and state.has_told_the_truth(since: old state)
      and state.line_follows_declarations(line)
      and state.reference_on(line) == reference
      and (every other: LineId {
        other == line or identical(state.caller_at(other), (old state).caller_at(other))
      })
      and every other: Reference {
        other == reference or identical(state.story_at(other), (old state).story_at(other))
      }
  }

  claim state.has_same_records(as_in: old state)

  updates.rework_story(edit state, line)
  reconsider(edit state, line)
}

pub fn begin_visit(edit state: State, caller: LineId, clerk: LineId) {
  claim if (old state).is_wired()
      and (old state).can_route(caller)
      and (old state).clerk_at(clerk)?.duty is some(:free) {
    state.is_wired()
      and if (old state).is_current(except: (old state).reference_on(caller)) {
        state.is_current(except: none)
      }
  }

  claim state.has_told_the_truth(since: old state)
  claim every other: LineId {
    other == caller or identical(state.caller_at(other), (old state).caller_at(other))
  }

  claim every other: LineId {
    other == clerk or identical(state.clerk_at(other), (old state).clerk_at(other))
  }

  reference = state.caller(caller).reference
  story = state.story(reference)
  if not state.edit_clerk(clerk, it => it.begin_visit(caller, reference, story)) {
    panic("a caller only waits for a desk that can proceed")
  }

  desk = state.clerk(clerk).desk
  state.edit_caller(caller, it => it.begin_visit(desk, clerk))
}

// Does nothing if the caller isn't at a desk. Otherwise, route them or remove them next.
pub fn end_visit(edit state: State, caller: LineId, ending: Ending) {
  claim if (old state).is_wired() { state.is_wired() }
  claim if (old state).is_current(except: none) { state.is_current(except: none) }

  clerk = state.caller(caller).clerk() else return
  state.edit_clerk(clerk, it => it.end_visit(ending))
  state.edit_caller(caller, it => it.end_visit(ending))
}

// Ends any visit, and takes the story from a caller whose connection is still open.
pub fn cut_off(edit state: State, line: LineId, goodbye: ToCaller) {
  proved require goodbye is :replaced | :dropped

  claim if (old state).is_consistent() { state.safely_follows(old state) }
  claim every other: LineId {
    state.reference_on(other) == if other == line { none } else { (old state).reference_on(other) }
  }

  end_visit(edit state, line, :hung_up)
  state.edit_caller(line, caller => caller.cut_off(goodbye))
}

// Responds to a new or corrected answer, an amendment or a declaration.
pub fn reconsider(edit state: State, line: LineId) {
  claim if (old state).is_wired()
      and (old state).reference_on(line) is some(reference)
      and (old state).is_current(except: reference) {
    state.is_consistent()
  }

  claim state.has_told_the_truth(since: old state)
  claim every other: LineId {
    other == line or identical(state.caller_at(other), (old state).caller_at(other))
  }

  claim if (old state).reference_on(line) is not none {
    state.reference_on(line) == (old state).reference_on(line)
  }

  caller = state.caller(line)
  if caller.clerk() is some(clerk) {
    story = state.story(caller.reference)
    goes_on = state.edit_clerk(clerk, it => it.update_visit(story))
    prove if (old state).is_wired() { state.is_wired() }
    prove if (old state).is_wired() and (old state).is_current(except: caller.reference) {
      state.is_current(except: caller.reference)
    }

    prove state.has_told_the_truth(since: old state)
    if goes_on { return }
    end_visit(edit state, line, :withdrawn)
  }

  prove if (old state).is_wired() { state.is_wired() }
  prove if (old state).is_wired() and (old state).is_current(except: caller.reference) {
    state.is_current(except: caller.reference)
  }

  prove state.has_told_the_truth(since: old state)

  route(edit state, line)
}

pub fn hang_up_all(edit state: State, lines: [LineId]) {
  claim if (old state).is_consistent() { state.safely_follows(old state) }

  for line in lines { hang_up(edit state, line) }
}

// Lets go of a connection that has ended. It may never have got past its first line.
pub fn hang_up(edit state: State, line: LineId) {
  claim if (old state).is_consistent() { state.safely_follows(old state) }

  if state.has_caller(line) { end_visit(edit state, line, :hung_up) }
  prove state.caller_at(line)?.place is not some(:at_desk(_, _))
  if state.has_clerk(line) and state.clerk(line).duty is :busy(visit) {
    end_visit(edit state, visit.caller, :hung_up)
    prove if (old state).is_consistent() {
      state.is_consistent() and state.can_route(visit.caller) and visit.caller != line
    }

    prove if (old state).is_wired() { state.clerk_at(line)?.duty is some(:away) }
    route(edit state, visit.caller)
  }

  prove if (old state).is_consistent() {
    state.is_consistent()
      and state.caller_at(line)?.place is not some(:at_desk(_, _))
      and state.clerk_at(line)?.duty is not some(:busy(_))
  }

  prove state.has_told_the_truth(since: old state)
  prove if (old state).is_consistent() and (old state).follows_declarations() {
    state.follows_declarations()
  }

  state.remove_line(line)
}
