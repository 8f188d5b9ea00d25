// What clerks can do. Each function edits a draft of the State, which is discarded if it fails.
import ./clerk { Clerk }
import ./desks { Declaration }
import ./facts { Name }
import ./lines { LineId }
import ./notices
import ./protocol { ClerkRequest }
import ./refusal { Refusal }
import ./state { a_current_standing_is_true, State }
import ./story { Facts, Findings }
import ./tickets { Reference }
import ./transfers
import ./updates

pub fn begin(edit state: State, line: LineId, desk: Name, declaration: Declaration) {
  claim if succeeds and (old state).is_consistent() { state.safely_follows(old state) }

  claim state.has_same_records(as_in: old state)

  // What a clerk may hear is judged by this desk and these needs.
  claim if succeeds {
    state.clerk_at(line) is some(clerk) and clerk.desk == desk and clerk.declaration == declaration
  }

  desks.check_conditions(declaration)
  if state.directory().get(desk) != declaration {
    // A desk's clerks share one queue, so they have to agree on what it needs.
    if state.has_clerk_at(desk) { fail Refusal.in_use }
    state.declare(desk, declaration)
    transfers.reconsider_everyone(edit state)
  }

  state.add_clerk(line, Clerk(desk, declaration))
}

pub fn run(edit state: State, line: LineId, request: ClerkRequest) {
  spec was = (old state).clerk_at(line)

  // A DECIDE changes only the story that the clerk was shown, and an AMEND only the one that it
  // names. No other request changes any.
  claim if succeeds and (old state).is_consistent() {
    every reference: Reference {
      (request is :decide(_, _)
          and was?.duty is some(:busy(visit))
          and reference == visit.reference)
        or (request is :amend(named, _, _) and reference == named)
        or identical(state.story_at(reference), (old state).story_at(reference))
    }
  }

  // A DECIDE saves the findings that were sent, under the clerk's own desk, and nothing else.
  claim if succeeds and request is :decide(_, findings) {
    was is some(clerk)
      and clerk.duty is :busy(visit)
      and (old state).caller_at(visit.caller) is some(caller)
      and (old state).story_at(caller.reference) is some(before)
      and state.story_at(caller.reference) is some(after)
      and after.is_decided(before, clerk.desk, visit.shown, findings)
  }

  // Unless it repeats them, an AMEND replaces the findings of the clerk's own desk that have the
  // number that it quotes. It changes no other part of any record.
  claim if succeeds and request is :amend(reference, number, findings) {
    was is some(clerk)
      and (old state).story_at(reference) is some(before)
      and before.decisions.get(clerk.desk) is some(decision)
      and state.story_at(reference) is some(after)
      and (findings == decision.findings
        or (number == decision.number and after.is_amended(before, clerk.desk, findings)))
      and state.last_used(reference) == (old state).last_used(reference)
  }

  // It's refused for the first of these reasons, and for no other.
  claim if request is :amend(reference, number, findings) and was is some(clerk) {
    match (old state).story_at(reference) {
      none => fails Refusal.no_such_story
      some(_) if Set.of(findings.keys()) != clerk.declaration.finds => fails Refusal.wrong_findings
      some(story) if not story.decisions.has(clerk.desk) => fails Refusal.undecided
      some(story)
        if number != story.decisions[clerk.desk].number
          and findings != story.decisions[clerk.desk].findings => fails Refusal.stale
      some(_) => succeeds
    }
  }

  claim if (old state).is_wired() and request is :amend(reference, _, _) {
    tells_nobody_else(old state, state, reference)
  }

  // If it repeats the saved findings, nothing changes and nobody is told anything.
  claim if request is :amend(reference, _, findings)
      and was is some(clerk)
      and (old state).story_at(reference) is some(story)
      and story.decisions.get(clerk.desk)?.findings == findings {
    identical(state, old state)
  }

  // A LOOKUP is answered if the story is on file, with the desk's saved decision and its standing
  // under the present declarations.
  claim if request is :look_up(reference) {
    succeeds == ((old state).story_at(reference) is not none)
  }

  claim if succeeds and request is :look_up(reference) {
    was is some(before)
      and state.clerk_at(line) is some(after)
      and (old state).story_at(reference) is some(story)
      and after.has_looked_up(
        before,
        reference,
        story.decisions.get(before.desk),
        story.under((old state).directory()).standing(before.desk),
      )
  }

  // A DECIDE is accepted exactly if it quotes the latest PROCEED, and has the desk's findings.
  claim if request is :decide(briefing, findings) and was is some(clerk) {
    succeeds
      == (clerk.duty is :busy(_)
        and clerk.is_latest(briefing)
        and Set.of(findings.keys()) == clerk.declaration.finds)
  }

  // Whatever a DECIDE or a DROP leads to, its clerk hears only that the visit is over.
  claim if succeeds and (old state).is_wired() and request is :decide(_, _) | :drop {
    was is some(before)
      and state.clerk_at(line) is some(after)
      and after.has_ended_visit(before, if request is :drop { :hung_up } else { :decided })
  }

  claim if succeeds and (old state).is_consistent() { state.safely_follows(old state) }

  clerk = state.clerk(line)
  match request {
    :next => {
      state.edit_clerk(line, it => it.become_free())
      if state.first_in_queue(clerk.desk) is some(caller) {
        transfers.begin_visit(edit state, caller, line)
      }
    }
    :decide(briefing, findings) => {
      visit = clerk.visit_to_decide(briefing, findings)
      decide(edit state, visit.caller, clerk.desk, visit.shown, findings)
    }
    :amend(reference, number, findings) => {
      story = state.find_story(reference) else fail Refusal.no_such_story
      clerk.check_findings(findings)
      decision = story.decisions.get(clerk.desk) else fail Refusal.undecided

      // A repeat is accepted under any number, so that it's safe to send twice.
      if findings == decision.findings { return }
      if number != decision.number { fail Refusal.stale }
      amend(edit state, reference, clerk.desk, findings)
    }
    :say(speech) => {
      caller = clerk.visit().caller
      if state.caller(caller).outbox.size >= notices.max_backlog { fail Refusal.busy }
      state.tell_caller(caller, :said(clerk.desk, speech))
    }
    :propose(name, value) => {
      caller = clerk.visit().caller
      if not clerk.may_propose(name) { fail Refusal.not_needed }
      if state.caller(caller).open_check is not none { fail Refusal.busy }
      state.edit_caller(caller, it => it.read_back(name, value, proposed_by: line))
    }
    :drop => transfers.cut_off(edit state, clerk.visit().caller, :dropped)
    :look_up(reference) => {
      story = state.find_story(reference) else fail Refusal.no_such_story

      // If its caller isn't on the line, a declaration may have changed since it was saved.
      current = story.under(state.directory())
      proof a_current_standing_is_true(state, current, clerk.desk)
      state.edit_clerk(line, it => it.answer_lookup(reference, current))
    }
  }
}

// Whether the only lines to change are this story's caller's, and those of clerks who have them or
// are free to take them.
spec fn tells_nobody_else(before: State, after: State, reference: Reference) -> Bool {
  every line: LineId {
    (before.reference_on(line) == reference
        or identical(after.caller_at(line), before.caller_at(line)))
      and ((before.clerk_at(line) is some(clerk) and clerk.may_be_briefed_on(reference))
        or identical(after.clerk_at(line), before.clerk_at(line)))
  }
}

fn decide(edit state: State, caller: LineId, desk: Name, basis: Facts, findings: Findings) {
  claim if (old state).is_consistent() and (old state).reference_on(caller) is not none {
    state.is_consistent() and if (old state).applies_declarations() { state.applies_declarations() }
  }

  claim state.has_told_the_truth(since: old state)
  claim if (old state).caller_at(caller)?.place is some(:at_desk(_, seat)) {
    (old state).clerk_at(seat) is some(before)
      and state.clerk_at(seat) is some(after)
      and after.has_ended_visit(before, :decided)
  }

  claim every other: Reference {
    other == (old state).caller_at(caller)?.reference
      or identical(state.story_at(other), (old state).story_at(other))
  }

  transfers.end_visit(edit state, caller, :decided)

  // allow(slow-guard): It reads only this desk's facts, and is the last check that they're current.
  updates.edit_story(
    edit state,
    caller,
    (story, directory) => story.decide(desk, basis, findings, directory),
  )
  prove state.has_told_the_truth(since: old state)
  transfers.route(edit state, caller)
}

fn amend(edit state: State, reference: Reference, desk: Name, findings: Findings) {
  claim if (old state).is_consistent() { state.safely_follows(old state) }
  claim if (old state).is_wired() { tells_nobody_else(old state, state, reference) }
  claim every other: Reference {
    other == reference or identical(state.story_at(other), (old state).story_at(other))
  }

  if state.line_with_story(reference) is some(caller) {
    updates.edit_story(
      edit state,
      caller,
      (story, directory) => story.amend(desk, findings, directory),
    )
    prove if (old state).is_consistent() {
      state.is_wired() and state.is_current(except: reference)
    }

    prove state.has_told_the_truth(since: old state)
    prove if (old state).applies_declarations() { state.applies_declarations() }
    transfers.reconsider(edit state, caller)
  } else {
    var story = state.story(reference)
    story.amend(desk, findings, state.directory())
    state.save_story(reference, story)
  }
}
