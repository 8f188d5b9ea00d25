// These tests break each rule in `State.rules` on purpose. No request does, so nothing else would
// notice if a rule allowed too much.
import sim
import tasks
import ./calls
import ./facts { Fact, FactValue }
import ./fixtures/declarations { declaration_of }
import ./protocol
import ./shifts

const ann = 1
const bo = 2
const intake = 3
const grant = 4
const today = Moment.epoch() + 100 * 24h

fn reference_of(caller: LineId) -> Reference { tickets.reference_for("ticket-{caller}") }

fn State.send(edit self, line: LineId, request: Str) {
  if @has_clerk(line) {
    return shifts.run(edit self, line, protocol.parse_clerk_request(request))
  }

  calls.run(edit self, line, protocol.parse_caller_request(request))
}

// Ann and Bo have both confirmed an income of 900. Ann is at intake, and has had 950 read back.
fn during_a_visit() -> State {
  var state = State.new()
  state.set_roster(["grant", "intake"])
  shifts.begin(edit state, intake, "intake", declaration_of("NEEDS income FINDS x"))
  shifts.begin(edit state, grant, "grant", declaration_of("NEEDS intake.x FINDS x"))
  for caller in [ann, bo] {
    calls.begin(edit state, caller, "ticket-{caller}", today)
    for request in ["ANSWER income 900", "YES 1"] { state.send(caller, request) }
  }

  state.send(intake, "NEXT")
  state.send(ann, "ANSWER income 950")
  state
}

fn is_allowed(before: State, make_edit: fn(edit State) fails Refusal) -> Bool {
  var after = copy before, tx = saved_state.fake_tx("", today)
  make_edit(edit after)
  saved_state.run_rules(before, after, edit tx)
  tx.broken_rule is none
}

fn State.force_answer(edit self, caller: LineId, name: Name, value: Value) {
  var story = @story(reference_of(caller))
  story.confirm(name, value, @directory())
  @save_story(reference_of(caller), story)
}

test "an answer is saved only as it was read back to its own caller" {
  expect is_allowed(during_a_visit(), state => state.send(ann, "YES 2"))

  (caller, name, value) = each((ann, "income", "951"), (ann, "rent", "950"), (bo, "income", "950"))
  expect not is_allowed(during_a_visit(), state => state.force_answer(caller, name, value))
}

test "a check on a line that has been cut off can't be saved" {
  var before = during_a_visit()
  calls.resume(edit before, 5, "ticket-{ann}", today)
  expect before.send(ann, "YES 2") fails :stale
  expect not is_allowed(before, state => state.force_answer(ann, "income", "950"))
}

// Gives the caller a decision that rests on these answers.
fn State.force_decision(edit self, caller: LineId, desk: Name, answers: [Name]) {
  var story = @story(reference_of(caller))
  basis = Map.of(answers, name => (Fact.answer(name), FactValue.given(story.answers[name])))
  story.decide(desk, basis, Map.of_pairs([("x", "low")]), @directory())
  @save_story(reference_of(caller), story)
}

test "a decision is saved only under its own desk, in the story and on the facts that it was shown" {
  before = during_a_visit()
  expect is_allowed(before, state => state.send(intake, "DECIDE 1 x low"))

  expect not is_allowed(before, state => state.force_decision(ann, "grant", ["income"]))
  expect not is_allowed(before, state => state.force_decision(bo, "intake", ["income"]))
  expect not is_allowed(before, state => state.force_decision(ann, "intake", []))
}

test "a decision is amended only while a clerk is at its desk, and keeps its facts" {
  var before = during_a_visit()
  before.send(intake, "DECIDE 1 x low")
  amendment = "AMEND {Text(reference_of(ann))} 1 x high"
  expect is_allowed(before, state => state.send(intake, amendment))

  var amended = copy before
  amended.send(intake, amendment)
  var unstaffed = copy before
  unstaffed.remove_line(intake)
  expect not is_allowed(
    unstaffed,
    state => state.save_story(reference_of(ann), amended.story(reference_of(ann))),
  )

  before.send(ann, "YES 2")
  expect not is_allowed(before, state => state.force_decision(ann, "intake", ["income"]))
}

test "findings are saved only under their decision's next number" {
  var before = during_a_visit()
  before.send(intake, "DECIDE 1 x low")
  var story = before.story(reference_of(ann))
  story.amend("intake", Map.of_pairs([("x", "high")]), before.directory())
  expect is_allowed(before, state => state.save_story(reference_of(ann), story))

  // Now the story has other findings under that same number.
  var amended = copy before
  amended.send(intake, "AMEND {Text(reference_of(ann))} 1 x middle")
  expect not is_allowed(amended, state => state.save_story(reference_of(ann), story))

  story.amend("intake", Map.of_pairs([("x", "middle")]), before.directory())
  expect not is_allowed(before, state => state.save_story(reference_of(ann), story))
}

test "a decision is saved only in place of the one that its clerk was shown" {
  var before = during_a_visit()
  before.send(intake, "DECIDE 1 x low")
  before.send(ann, "YES 2")
  before.send(intake, "NEXT")
  expect is_allowed(before, state => state.force_decision(ann, "intake", ["income"]))

  var story = before.story(reference_of(ann))
  story.amend("intake", Map.of_pairs([("x", "high")]), before.directory())
  before.save_story(reference_of(ann), story)
  expect not is_allowed(before, state => state.force_decision(ann, "intake", ["income"]))
}

test "a story never loses an answer or a decision" {
  var before = during_a_visit()
  before.send(intake, "DECIDE 1 x low")

  // Bo's story is Ann's without the decision.
  for story in [Story.new(), before.story(reference_of(bo))] {
    expect not is_allowed(before, state => state.save_story(reference_of(ann), story))
  }

  expect not is_allowed(before, state => state.save_story(reference_of(bo), Story.new()))
}

test "a new story is empty" {
  before = during_a_visit()
  expect is_allowed(before, state => state.add_story(reference_of(5), today))
  expect not is_allowed(before, state => {
    state.add_story(reference_of(5), today)
    state.force_answer(5, "income", "950")
  })
}

test "a story is removed only once it has expired" {
  var state = during_a_visit()
  state.remove_line(bo)
  expiry_time = today + 90 * 24h
  expect is_allowed(state, draft => draft.remove_story(reference_of(bo), expiry_time))

  sim.allow_panics(1)
  expect tasks.isolated(
    () => is_allowed(state, draft => draft.remove_story(reference_of(bo), expiry_time - 1s))
  ) fails tasks.StopReport { .. }
}
