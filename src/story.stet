// One caller's story: the answers that they've confirmed, and what each desk decided.
//
// A decision keeps the facts that it was made on, which are its basis. It counts only while all
// of those are still true. So there's no list of dependencies to keep up to date, and an old
// decision is judged correctly even after its desk has changed what it needs. Skips are different,
// and go by the present declarations.
must only panic explicitly

part story_circles, story_proofs, story_tally

import server/store
import ./desks { Declaration, Directory }
import ./facts { Fact, FactValue, Name, Value }

pub type Facts = Map<Fact, FactValue>
pub type Findings = Map<Name, Value>

pub data Decision {
  basis: Facts,
  findings: Findings,
  number: Size = 1,  // It goes up with each change, so it stands for just these findings.
}

pub Decision is store.Row {
  version = 2

  fn upgrade(take old: DecisionV1) -> Decision {
    basis = Map.of_pairs(old.basis.map((fact, value) => (fact, FactValue.given(value))))
    Decision { basis, findings: old.findings }
  }
}

// A decision as it was saved before a fact could be NONE.
data DecisionV1 { basis: Map<Fact, Value>, findings: Findings }

pub DecisionV1 is store.Row

type Answers = Map<Name, Value>
type Decisions = Map<Name, Decision>  // Each desk's latest.

pub type Story {
  pub readonly answers: Answers = Map(),
  pub readonly decisions: Decisions = Map(),
  pub readonly counted: Set<Name> = Set(),  // The desks whose decisions count.
  pub readonly skipped: Set<Name> = Set(),  // The desks that don't apply to this caller.
}
  // A decision never counts if one of its facts has changed, and always counts if none has, unless
  // its desk is skipped.
  claim every desk, decision in @decisions {
    @skipped.has(desk)
      or @counted.has(desk) == all_hold(@answers, @decisions, @counted, @skipped, decision.basis)
  }
  claim every desk in @counted { @decisions.has(desk) and not @skipped.has(desk) }

  // A skip doesn't take such a decision's place. If some decision was made on NONE, `better_skips`
  // sees to that wherever it can, but that isn't proved.
  claim uses_none(@decisions) or every desk, decision in @decisions {
    @counted.has(desk) or not all_hold(@answers, @decisions, @counted, @skipped, decision.basis)
  }

pub Story is store.Row

pub type Standing =
  | undecided
  | counts
  | suspended  // It rests on a finding that doesn't count. If that's confirmed, this counts again.
  | recheck    // One of its facts has changed or gone, so the desk must look again.
  | skipped    // The desk doesn't apply, whether or not it once decided.

pub fn Story.new() -> Story {
  claim every directory: Directory { result.follows(directory) and result.is_founded(directory) }

  Story {}
}

// Returns a confirmed answer, a finding that counts, or `:absent` for a skipped desk's finding.
pub fn Story.value_of(self, fact: Fact) -> FactValue? {
  claim (result is some(:absent)) == (fact is :finding(desk, _) and @skipped.has(desk))
  claim every value: Value {
    (result == :given(value)) == match fact {
      :answer(name) => @answers.get(name) == value
      :finding(desk, name) => @counted.has(desk) and @decisions[desk].findings.get(name) == value
    }
  }

  if fact is :finding(desk, _) and @skipped.has(desk) { return :absent }
  :given(try look_up(@answers, @decisions, @counted, fact))
}

pub fn Story.holds(self, basis: Facts) -> Bool {
  claim result == every fact, value in basis { @value_of(fact) == value }

  all_hold(@answers, @decisions, @counted, @skipped, basis)
}

pub fn Story.decision_number(self, desk: Name) -> Size? { @decisions.get(desk)?.number }

// The number that the desk's next decision or amendment will have.
pub fn Story.next_number(self, desk: Name) -> Int {
  if @decision_number(desk) is some(number) { number + 1 } else { 1 }
}

// Whether the caller has no more to do at this desk, as things stand.
pub fn Story.is_done_with(self, desk: Name) -> Bool { @counted.has(desk) or @skipped.has(desk) }

// Whether the desks that are skipped are just those that these declarations rule out.
pub spec fn Story.follows(self, directory: Directory) -> Bool {
  opaque

  every desk: Name {
    @skipped.has(desk) == @should_skip(desk, directory.get(desk))
  }
}

// Whether no skip or decision rests on itself, by way of any others.
pub spec fn Story.is_founded(self, directory: Directory) -> Bool {
  @grounds(directory).is_founded(@tally())
}

spec fn Story.should_skip(self, desk: Name, declared: Declaration?) -> Bool {
  not @counted.has(desk) and declared is some(declaration) and @rules_out(declaration)
}

spec fn Story.rules_out(self, declaration: Declaration) -> Bool {
  (any fact, values in declaration.conditions {
    @value_of(fact) is some(:given(value)) and not values.has(value)
  })
    or any fact in declaration.needs {
      fact is :finding(source, _) and not declaration.optional.has(fact) and @skipped.has(source)
    }
}

pub fn Story.standing(self, desk: Name) -> Standing {
  claim (result is :counts) == @counted.has(desk)
  claim (result is :skipped) == @skipped.has(desk)
  claim (result is :undecided) == not (@decisions.has(desk) or @skipped.has(desk))
  claim (result is :counts | :suspended) == @is_unchanged_for(desk)

  // A decision is only called suspended while it rests on another that doesn't count.
  claim if result is :suspended {
    any fact, _ in @decisions[desk].basis {
      fact is :finding(source, _) and not @is_done_with(source)
    }
  }

  if @skipped.has(desk) { return :skipped }
  decision = @decisions.get(desk) else return :undecided
  if @counted.has(desk) { return :counts }
  has_changed =
    decision.basis.any((fact, seen) => not @is_pending(fact) and @value_of(fact) != seen)
  if has_changed { :recheck } else { :suspended }
}

// Whether `desk` has decided, and each fact that it saw is the same, or may yet turn out to be.
pub spec fn Story.is_unchanged_for(self, desk: Name) -> Bool {
  not @skipped.has(desk)
    and @decisions.get(desk) is some(decision)
    and every fact, seen in decision.basis {
      @value_of(fact) == seen or (fact is :finding(source, _) and not @is_done_with(source))
    }
}

// A finding that has no value isn't always pending, since its desk may have stopped making it.
fn Story.is_pending(self, fact: Fact) -> Bool {
  fact is :finding(desk, _) and not @is_done_with(desk)
}

// Returns the desks that have yet to supply any of these facts.
pub fn Story.awaited_for(self, wanted: [Fact]) -> Set<Name> {
  var awaited = Set<Name>()
  for fact in wanted {
    if fact is :finding(source, _) and @is_pending(fact) { awaited.add(source) }
  }

  awaited
}

// Records an answer that the caller has confirmed, which may correct an earlier one.
pub fn Story.confirm(edit self, name: Name, value: Value, directory: Directory) {
  claim @answers.get(name) == value
  claim every other: Name {
    other == name or @answers.get(other) == (old @answers).get(other)
  }

  claim identical(@decisions, old @decisions)
  claim @follows(directory) and @is_founded(directory)

  @answers[name] = value
  self = work_out(@answers, @decisions, directory, was_skipped: @skipped)
}

// Records a desk's decision, which may make other desks' decisions count again.
pub fn Story.decide(edit self, desk: Name, basis: Facts, findings: Findings, directory: Directory) {
  require not @is_done_with(desk)
  require @holds(basis)

  claim @is_decided(old self, desk, basis, findings)

  // It counts, and so do those that did. Only a skipped desk's decision can prevent that, by coming
  // back in place of a NONE.
  claim if not uses_none(@decisions) or every other in old @skipped { not @decisions.has(other) } {
    @counted.has(desk) and every other in old @counted { @counted.has(other) }
  }

  claim if (old self).follows(directory) { @follows(directory) }
  claim if (old self).is_founded(directory) {
    @is_founded(directory) and @keeps_decisions(old self, desk)
  }

  proof follows_by_reasons(self, directory)
  spec was = self
  var so_far = @tally()
  so_far.counted.add(desk)
  number = Size.of(@next_number(desk)) else panic("no decision is replaced 2^56 times")
  @decisions[desk] = Decision { basis, findings, number }
  spec grounds = Grounds { answers: @answers, decisions: @decisions, directory }
  prove every other: Name {
    if was.grounds(directory).has_reason(was.tally(), other) { grounds.has_reason(so_far, other) }
  }

  spec decided = so_far
  proof a_decision_keeps_it_founded(was.grounds(directory), grounds, was.tally(), desk)
  proof a_step_keeps_it_founded(grounds, was.tally(), decided)
  proof without_none_it_is_founded_without_skips(grounds, decided)

  // A tally only adds, so it can keep the skips only if no skipped desk's decision could come back,
  // and what counts only if nothing rests on those. Then it gets what it would from nothing.
  start = if not @skipped.any(other => @decisions.has(other)) {
    so_far
  } else if not uses_none(@decisions) {
    Tally { counted: so_far.counted }
  } else {
    Tally {}
  }

  prove if was.is_founded(directory) { grounds.is_founded(decided) }
  prove if was.is_founded(directory) { grounds.is_founded(start) }
  self = work_out(@answers, @decisions, directory, @skipped, start)
  proof a_complete_tally_keeps_what_is_founded(grounds, decided, @tally())
}

// Whether this desk's new decision counts, and so do those that did. It allows for two exceptions:
// a skipped desk's decision has come back, or one of those desks has been skipped though its facts
// all hold. That takes a changed declaration (`a_desk_keeps_a_caller_whom_it_is_for`), and it's
// only tested that it doesn't cost the new decision its place.
pub spec fn Story.keeps_decisions(self, was: Story, desk: Name) -> Bool {
  opaque

  (@counted.has(desk) and every other in was.counted { @counted.has(other) })
    or (any other in was.skipped { @counted.has(other) })
    or any other in @skipped {
      (other == desk or was.counted.has(other))
        and @decisions.get(other) is some(decision)
        and @holds(decision.basis)
    }
}

// Whether this has the answers and decisions of `was`, apart from this new decision at this desk.
pub spec fn Story.is_decided(
  self,
  was: Story,
  desk: Name,
  basis: Facts,
  findings: Findings,
) -> Bool {
  @decisions.get(desk) is some(decision)
    and identical(decision.basis, basis)
    and identical(decision.findings, findings)
    and @replaces_only(was, desk)
}

// Whether this differs from `was` in no answer and no other decision, and this desk's has the next
// number.
pub spec fn Story.replaces_only(self, was: Story, desk: Name) -> Bool {
  @decisions.get(desk) is some(decision)
    and decision.number == (was.decision_number(desk) else 0) + 1
    and (every other: Name {
      other == desk or identical(@decisions.get(other), was.decisions.get(other))
    })
    and identical(@answers, was.answers)
}

// Replaces the findings in a desk's decision. Its basis stays, so this doesn't confirm a decision
// that has stopped counting.
pub fn Story.amend(edit self, desk: Name, findings: Findings, directory: Directory) {
  require @decisions.has(desk)

  claim @is_amended(old self, desk, findings)
  claim @follows(directory) and @is_founded(directory)

  @decisions[desk].findings = findings
  @decisions[desk].number += 1
  self = work_out(@answers, @decisions, directory, was_skipped: @skipped)
}

// Whether this has the answers and decisions of `was`, apart from these findings at this desk.
pub spec fn Story.is_amended(self, was: Story, desk: Name, findings: Findings) -> Bool {
  was.decisions.get(desk) is some(before)
    and @decisions.get(desk) is some(after)
    and after.findings == findings
    and identical(after.basis, before.basis)
    and @replaces_only(was, desk)
}

// Returns the story as it stands under these declarations, which may have changed since it was
// saved.
pub fn Story.under(self, directory: Directory) -> Story {
  claim identical(result.answers, @answers) and identical(result.decisions, @decisions)
  claim result.follows(directory) and result.is_founded(directory)
  claim if result.counted == @counted and result.skipped == @skipped { @follows(directory) }
  claim if result.counted == @counted and result.skipped == @skipped { @is_founded(directory) }

  current = work_out(@answers, @decisions, directory, was_skipped: @skipped)
  proof follows_by_reasons(current, directory)
  proof follows_by_reasons(self, directory)
  proof order_leaves_it_founded(
    current.grounds(directory),
    @grounds(directory),
    current.tally(),
    @tally(),
  )
  current
}

// Returns the story that has these answers and decisions, and all of `start`. Every change to what
// counts or what's skipped is made here.
fn work_out(
  take answers: Answers,
  take decisions: Decisions,
  directory: Directory,
  was_skipped: Set<Name>,
  start: Tally = Tally {},
) -> Story {
  spec grounds = Grounds { answers: old answers, decisions: old decisions, directory }

  proved require grounds.is_sound(start)
  proved require every desk in start.skipped { not decisions.has(desk) }

  claim identical(result.answers, old answers) and identical(result.decisions, old decisions)
  claim every desk in start.counted { result.counted.has(desk) }
  claim if grounds.has_reasons(start) { result.follows(directory) }
  claim if grounds.is_founded(start) { result.is_founded(directory) }
  claim grounds.is_complete(result.tally())

  Tally { counted, skipped } = Grounds { answers, decisions, directory }.settle(start, was_skipped)
  story = Story { answers, decisions, counted, skipped }
  proof follows_by_reasons(story, directory)
  story
}

fn Story.tally(self) -> Tally { Tally { counted: @counted, skipped: @skipped } }
