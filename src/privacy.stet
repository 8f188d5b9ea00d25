// Proves that what a clerk hears doesn't depend on facts that their desk hasn't declared. Each
// function does the same thing with two stories, and compares the results. Nothing calls them.
import ./clerk { Clerk }
import ./lines { LineId }
import ./protocol { ClerkRequest }
import ./refusal { Refusal }
import ./routes
import ./shifts
import ./state { State }
import ./story { Story }
import ./tickets { Reference }

// The stories agree on the facts that the desk has declared, and on its own decision. They may
// differ in every other answer and finding, and in which of those they have at all.
spec fn look_alike(clerk: Clerk, a: Story, b: Story) -> Bool {
  (every fact in clerk.declaration.needs { a.value_of(fact) == b.value_of(fact) })
    and identical(a.decisions.get(clerk.desk), b.decisions.get(clerk.desk))
    and a.standing(clerk.desk) == b.standing(clerk.desk)
}

proof fn briefings_agree(clerk: Clerk, a: Story, b: Story) {
  spec shown_a = routes.briefing(a, clerk.desk, clerk.declaration.needs)
  spec shown_b = routes.briefing(b, clerk.desk, clerk.declaration.needs)

  claim if look_alike(clerk, a, b) { identical(shown_a, shown_b) }

  maps_go_by_entries()
}

pub fn an_arrival_reveals_nothing_else(
  clerk: Clerk,
  caller: LineId,
  reference: Reference,
  a: Story,
  b: Story,
) -> ProofOnly<Bool> fails nothing {
  claim result

  proof briefings_agree(clerk, a, b)
  var with_a = copy clerk, with_b = copy clerk
  began_a = with_a.begin_visit(caller, reference, a)
  began_b = with_b.begin_visit(caller, reference, b)
  proof_only(not look_alike(clerk, a, b) or (began_a == began_b and identical(with_a, with_b)))
}

pub fn a_correction_reveals_nothing_else(clerk: Clerk, a: Story, b: Story) -> ProofOnly<Bool>
    fails nothing {
  claim result

  proof briefings_agree(clerk, a, b)
  var with_a = copy clerk, with_b = copy clerk
  goes_on_a = with_a.update_visit(a)
  goes_on_b = with_b.update_visit(b)
  proof_only(not look_alike(clerk, a, b) or (goes_on_a == goes_on_b and identical(with_a, with_b)))
}

type Outcome = accepted(Clerk) | refused(Refusal)

fn outcome_of(edit state: State, line: LineId, request: ClerkRequest) -> Outcome {
  shifts.run(edit state, line, request) catch refusal { return :refused(refusal) }
  :accepted(state.clerk(line))
}

pub fn a_reply_reveals_nothing_else(
  edit state: State,
  line: LineId,
  request: ClerkRequest,
  reference: Reference,
  other: Story,
) -> ProofOnly<Bool> fails nothing {
  claim result

  clerk = state.clerk(line)
  story = state.story(reference)

  // LOOKUP gives the standing under the present declarations.
  directory = state.directory()
  standing = story.under(directory).standing(clerk.desk)
  other_standing = other.under(directory).standing(clerk.desk)
  spec applies =
    state.is_consistent() and look_alike(clerk, story, other) and standing == other_standing
  proof briefings_agree(clerk, story, other)

  var draft = copy state

  // allow(lost-edit): It's only compared.
  outcome = outcome_of(edit draft, line, request)
  state.save_story(reference, other)
  prove if applies { state.is_wired() }
  directory_now = state.directory()
  prove identical(directory_now, directory)
  prove identical(state.story_at(reference), some(other))
  other_outcome = outcome_of(edit state, line, request)

  // The prover takes the requests a kind at a time. A DECIDE follows from the claims of `run`.
  prove if applies and request is :say(_) { identical(outcome, other_outcome) }
  prove if applies and request is :propose(_, _) { identical(outcome, other_outcome) }
  prove if applies and request is :drop { identical(outcome, other_outcome) }
  prove if applies and request is :look_up(_) { identical(outcome, other_outcome) }
  prove if applies { (outcome is :accepted(_)) == (other_outcome is :accepted(_)) }
  prove if applies and outcome is :refused(_) { identical(outcome, other_outcome) }
  prove if applies and request is :next { identical(outcome, other_outcome) }

  // An AMEND may bring this clerk the caller, or change their facts. Then they're briefed by the
  // methods that are compared above, and here it's only shown to be accepted or refused alike.
  spec may_be_briefed = request is :amend(named, _, _) and clerk.may_be_briefed_on(named)
  spec is_left_alone = applies and request is :amend(_, _, _) and not may_be_briefed
  prove if is_left_alone { identical(draft.clerk_at(line), some(clerk)) }
  prove if is_left_alone { identical(state.clerk_at(line), some(clerk)) }
  prove if is_left_alone and outcome is :accepted(after) { identical(after, clerk) }
  prove if is_left_alone and other_outcome is :accepted(after) { identical(after, clerk) }
  prove if is_left_alone { identical(outcome, other_outcome) }

  proof_only(
    not applies
      or identical(outcome, other_outcome)
      or (may_be_briefed and outcome is :accepted(_) and other_outcome is :accepted(_))
  )
}
