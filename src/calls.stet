// What callers can do. Each function edits a draft of the State, which is discarded if it fails.
import ./caller { Caller, Check }
import ./facts { Name, Value }
import ./lines { LineId }
import ./notices
import ./protocol { CallerRequest }
import ./refusal { Refusal }
import ./state { State }
import ./story { Story }
import ./tickets { Reference }
import ./transfers
import ./updates

pub fn begin(edit state: State, line: LineId, ticket: Str, now: Moment) {
  claim if (old state).is_consistent() { state.safely_follows(old state) }

  reference = tickets.reference_for(ticket)
  state.add_story(reference, now)
  state.add_caller(line, Caller(reference))
  state.tell_caller(line, :ticket(ticket))
  transfers.route(edit state, line)
}

// An earlier line is cut off, since the relay may not have noticed yet that it has gone dead.
pub fn resume(edit state: State, line: LineId, ticket: Str, now: Moment) {
  claim if succeeds and (old state).is_consistent() { state.safely_follows(old state) }

  reference = tickets.reference_for(ticket)
  if state.find_story(reference) is none { fail Refusal.ticket }
  state.mark_used(reference, now)
  if state.line_with_story(reference) is some(earlier) {
    transfers.cut_off(edit state, earlier, :replaced)
  }

  prove if (old state).is_consistent() { state.safely_follows(old state) }
  prove every other: LineId { state.reference_on(other) != reference }

  // What the earlier line has been told stays true, whatever `reopen` does to the story.
  prove every other: LineId {
    if state.caller_at(other) is some(caller) {
      (old state).caller_at(other) is some(was)
        and was.reference == caller.reference
        and every i, notice in caller.outbox {
          (i < was.outbox.size and identical(was.outbox[i], notice))
            or notice is :left(_, _) | :replaced
        }
    }
  }

  spec freed = state
  reopen(edit state, line, reference)
  prove if (old state).is_consistent() { state.safely_follows(freed) }
  prove if (old state).is_consistent() { state.has_told_the_truth(since: old state) }
}

fn reopen(edit state: State, line: LineId, reference: Reference) {
  spec is_free = (old state).is_consistent()
    and every other: LineId { (old state).reference_on(other) != reference }

  claim if is_free { state.safely_follows(old state) }

  // A declaration may have changed since they last called.
  state.save_story(reference, state.story(reference).under(state.directory()))
  state.add_caller(line, Caller(reference))
  prove if is_free { state.is_wired() and state.is_current(except: none) }
  prove if is_free { state.has_told_the_truth(since: old state) }
  prove if (old state).follows_declarations() { state.follows_declarations() }
  updates.retell(edit state, line)
  prove if is_free { state.safely_follows(old state) }
  transfers.route(edit state, line)
}

pub fn run(edit state: State, line: LineId, request: CallerRequest) {
  spec was = (old state).caller_at(line)

  // Only a YES changes a story, and then only the caller's own.
  claim if succeeds {
    every reference: Reference {
      (request is :yes(_) and reference == was?.reference)
        or identical(state.story_at(reference), (old state).story_at(reference))
    }
  }

  // It saves what was read back under the number that it quotes, and nothing else.
  claim if succeeds and request is :yes(number) {
    was is some(caller)
      and caller.place is not :cut_off
      and caller.open_check is some(check)
      and check.number == number
      and (old state).story_at(caller.reference) is some(before)
      and state.story_at(caller.reference) is some(after)
      and adds_answer(before, after, check.name, check.value)
  }

  // Such a YES is always accepted, unless the clerk has stopped reading.
  claim if request is :yes(number)
      and was is some(caller)
      and caller.place is not :cut_off
      and caller.open_check?.number == number
      and not has_stalled_clerk(old state, caller) {
    succeeds
  }

  // A NO is only accepted for the open check, which can't be confirmed after that.
  claim if succeeds and request is :no(number) {
    was?.open_check?.number == number and state.caller_at(line)?.open_check is none
  }

  // Words reach only a clerk who has this caller, at the desk that they named.
  claim if succeeds and (old state).is_wired() and request is :say(desk, _) {
    every other: LineId {
      identical(state.caller_at(other), (old state).caller_at(other))
        and (identical(state.clerk_at(other), (old state).clerk_at(other))
          or (old state).is_serving(other, line, desk))
    }
  }

  claim if succeeds and (old state).is_consistent() { state.safely_follows(old state) }

  caller = state.caller(line)
  if caller.place is :cut_off { fail Refusal.stale }

  match request {
    :answer(name, value) => {
      if not is_wanted(state, state.story(caller.reference), name) { fail Refusal.not_needed }
      if caller.open_check is some(open) { _ = close_check(edit state, line, open.number, false) }
      state.edit_caller(line, it => it.read_back(name, value))
    }
    :yes(number) => {
      if caller.clerk() is some(clerk) { check_backlog(state, clerk) }
      confirmed = close_check(edit state, line, number, true)
      record_answer(edit state, line, confirmed.name, confirmed.value)
    }
    :no(number) => {
      _ = close_check(edit state, line, number, false)
      state.edit_caller(line, it => it.announce_place())
    }
    :say(desk, speech) => {
      // The caller names the desk, so that words sent as one visit ends don't reach the next desk.
      :at_desk(current, clerk) = caller.place else fail Refusal.no_visit
      if current != desk { fail Refusal.no_visit }
      check_backlog(state, clerk)
      state.edit_clerk(clerk, it => it.hear(speech))
    }
    :story => {
      updates.retell(edit state, line)
      state.edit_caller(line, it => it.announce_place())
    }
  }
}

spec fn adds_answer(before: Story, after: Story, name: Name, value: Value) -> Bool {
  after.answers.get(name) == value
    and (every other: Name {
      other == name or after.answers.get(other) == before.answers.get(other)
    })
    and identical(after.decisions, before.decisions)
}

spec fn has_stalled_clerk(state: State, caller: Caller) -> Bool {
  caller.place is :at_desk(_, line)
    and state.clerk_at(line) is some(clerk)
    and clerk.outbox.size >= notices.max_backlog
}

// The relay collects only what some desk needs, but whatever it holds can be corrected.
fn is_wanted(state: State, story: Story, name: Name) -> Bool {
  roster = state.roster()
  story.answers.has(name) or state.directory()
    .any((desk, declaration) => { roster.has(desk) and declaration.needs.has(:answer(name)) })
}

fn check_backlog(state: State, clerk: LineId) {
  if state.clerk(clerk).outbox.size >= notices.max_backlog { fail Refusal.busy }
}

// A clerk who proposed the answer hears the reply, if they still have the caller.
fn close_check(edit state: State, line: LineId, number: Size, has_agreed: Bool) -> Check {
  claim if succeeds and (old state).is_consistent() { state.is_consistent() }

  closed = state.edit_caller(line, it => it.close_check(number))
  if closed.proposed_by is some(clerk) and state.caller(line).clerk() == clerk {
    state.edit_clerk(clerk, it => it.report_reply(closed.name, has_agreed))
  }

  closed
}

fn record_answer(edit state: State, line: LineId, name: Name, value: Value) {
  claim if (old state).is_consistent() and (old state).reference_on(line) is not none {
    state.safely_follows(old state)
  }

  state.tell_caller(line, :answered(name, value))
  updates.edit_story(edit state, line, (story, directory) => story.confirm(name, value, directory))
  prove if (old state).is_consistent() { state.is_wired() }
  prove state.reference_on(line) == (old state).reference_on(line)
  prove if (old state).is_consistent() and state.reference_on(line) is some(reference) {
    state.is_current(except: reference)
  }

  transfers.reconsider(edit state, line)
}
