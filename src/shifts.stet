// What clerks can do. Each function edits a draft of the State, which is discarded if it fails.
part shifts_specs

import ./clerk { Clerk }
import ./desks { Declaration }
import ./facts { Name }
import ./lines { LineId }
import ./notices { Ending }
import ./protocol { ClerkRequest }
import ./refusal { Refusal }
import ./state { State }
import ./story { Facts, Findings, Story }
import ./tickets { Reference }
import ./transfers
import ./updates

pub fn begin(edit state: State, line: LineId, desk: Name, declaration: Declaration) {
  claim if succeeds and (old state).is_consistent() { state.safely_follows(old state) }

  claim state.has_same_records(as_in: old state)

  // What a clerk may hear is judged by this desk and these needs.
  claim if succeeds {
    state.clerk_at(line) is some(clerk) and clerk.desk == desk and clerk.declaration == declaration
  }

  desks.check_conditions(declaration)
  if state.directory().get(desk) != declaration {
    // A desk's clerks share one queue, so they have to agree on what it needs.
    if state.has_clerk_at(desk) { fail Refusal.in_use }
    state.declare(desk, declaration)
    transfers.reconsider_everyone(edit state)
  }

  state.add_clerk(line, Clerk(desk, declaration))
}

pub fn run(edit state: State, line: LineId, request: ClerkRequest) {
  spec was = (old state).clerk_at(line)

  claim if succeeds and (old state).is_consistent() {
    state.safely_follows(old state) and changes_only_its_story(old state, state, line, request)
  }

  claim if request is :decide(briefing, findings) {
    (if was is some(clerk) { succeeds == clerk.may_decide(briefing, findings) })
      and if succeeds { has_decided(old state, state, line, findings) }
  }

  claim if succeeds
      and (old state).is_wired()
      and (old state).follows_declarations()
      and request is :decide(_, _) {
    decision_counts(old state, state, line)
  }

  claim if succeeds and (old state).is_wired() and request is :decide(_, _) | :drop {
    hears_only_the_end(old state, state, line, if request is :drop { :hung_up } else { :decided })
  }

  claim if request is :amend(reference, number, findings) {
    amends_quietly(old state, state, line, reference, findings)
      and if succeeds {
        has_amended(old state, state, line, reference, number, findings)
      }
  }

  claim if request is :amend(reference, number, findings) and was is some(clerk) {
    match amend_refusal((old state).story_at(reference), clerk, number, findings) {
      some(reason) => fails Refusal(given) and given == reason
      none => succeeds
    }
  }

  claim if request is :look_up(reference) {
    succeeds == ((old state).story_at(reference) is not none)
      and if succeeds { has_looked_up(old state, state, line, reference) }
  }

  clerk = state.clerk(line)
  match request {
    :next => {
      state.edit_clerk(line, it => it.become_free())
      if state.first_in_queue(clerk.desk) is some(caller) {
        transfers.begin_visit(edit state, caller, line)
      }
    }
    :decide(briefing, findings) => {
      visit = clerk.visit_to_decide(briefing, findings)
      decide(edit state, visit.caller, clerk.desk, visit.shown, findings)
    }
    :amend(reference, number, findings) => {
      story = story_on_file(state, reference)
      if clerk.check_amendment(story.decisions.get(clerk.desk), number, findings) is :change {
        amend(edit state, reference, clerk.desk, findings)
      }
    }
    :say(speech) => {
      caller = clerk.visit().caller
      if state.caller(caller).outbox.size >= notices.max_backlog { fail Refusal.busy }
      state.tell_caller(caller, :said(clerk.desk, speech))
    }
    :propose(name, value) => {
      caller = clerk.visit().caller
      if not clerk.may_propose(name) { fail Refusal.not_needed }
      if state.caller(caller).open_check is not none { fail Refusal.busy }
      state.edit_caller(caller, it => it.read_back(name, value, proposed_by: line))
    }
    :drop => transfers.cut_off(edit state, clerk.visit().caller, :dropped)
    :look_up(reference) => look_up(edit state, line, reference)
  }
}

fn look_up(edit state: State, line: LineId, reference: Reference) {
  claim succeeds == ((old state).story_at(reference) is not none)
  claim if succeeds { has_looked_up(old state, state, line, reference) }

  // If its caller isn't on the line, a declaration may have changed since it was saved.
  current = story_on_file(state, reference).under(state.directory())
  state.edit_clerk(line, it => it.answer_lookup(reference, current))
}

fn story_on_file(state: State, reference: Reference) -> Story {
  state.find_story(reference) else fail Refusal.no_such_story
}

fn decide(edit state: State, caller: LineId, desk: Name, basis: Facts, findings: Findings) {
  claim if (old state).is_consistent() and (old state).reference_on(caller) is not none {
    state.is_consistent() and if (old state).follows_declarations() { state.follows_declarations() }
  }

  claim (old state).caller_at(caller) is some(person)
    and (old state).story_at(person.reference) is some(was)
    and state.story_at(person.reference) is some(story)
    and story.is_decided(was, desk, basis, findings)
    and if person.place is not :cut_off and (old state).line_follows_declarations(caller) {
      story.keeps_decisions(was, desk)
    }

  claim state.has_told_the_truth(since: old state)
  claim if (old state).caller_at(caller)?.place is some(:at_desk(_, seat)) {
    (old state).clerk_at(seat) is some(before)
      and state.clerk_at(seat) is some(after)
      and after.has_ended_visit(before, :decided)
  }

  claim every other: Reference {
    other == (old state).caller_at(caller)?.reference
      or identical(state.story_at(other), (old state).story_at(other))
  }

  transfers.end_visit(edit state, caller, :decided)
  prove if (old state).caller_at(caller)?.place is some(:at_desk(_, seat)) {
    state.clerk_at(seat)?.duty is some(:away)
  }

  // allow(slow-guard): It reads only this desk's facts, and is the last check that they're current.
  updates.edit_story(
    edit state,
    caller,
    (story, directory) => story.decide(desk, basis, findings, directory),
  )
  prove state.has_told_the_truth(since: old state)
  transfers.route(edit state, caller)
}

fn amend(edit state: State, reference: Reference, desk: Name, findings: Findings) {
  claim if (old state).is_consistent() { state.safely_follows(old state) }
  claim if (old state).is_wired() { tells_nobody_else(old state, state, reference) }
  claim (old state).story_at(reference) is some(was)
    and state.story_at(reference) is some(story)
    and story.is_amended(was, desk, findings)
    and state.last_used(reference) == (old state).last_used(reference)
  claim every other: Reference {
    other == reference or identical(state.story_at(other), (old state).story_at(other))
  }

  if state.line_with_story(reference) is some(caller) {
    updates.edit_story(
      edit state,
      caller,
      (story, directory) => story.amend(desk, findings, directory),
    )
    prove if (old state).is_consistent() {
      state.is_wired() and state.is_current(except: reference)
    }

    prove state.has_told_the_truth(since: old state)
    prove if (old state).follows_declarations() { state.follows_declarations() }
    transfers.reconsider(edit state, caller)
  } else {
    var story = state.story(reference)
    story.amend(desk, findings, state.directory())
    state.save_story(reference, story)
  }
}
