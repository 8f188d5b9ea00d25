// A caller who is on the line. None of this is saved.
import ./facts { Name, Value }
import ./lines { LineId }
import ./notices { Ending, Output, ToCaller }
import ./refusal { Refusal }
import ./routes { Route }
import ./tickets { Reference }

// An answer that has been read back to the caller, and isn't confirmed yet.
pub data Check { number: Size, name: Name, value: Value, proposed_by: LineId? }

pub type Place =
  | arriving  // This lasts only within a change, until the caller has a route.
  | waiting(Route)
  | at_desk(desk: Name, clerk: LineId)
  | cut_off  // The connection has only to send its outbox, and no longer has a claim on the story.

pub type Caller {
  pub readonly reference: Reference,
  pub place: Place = :arriving,
  pub readonly open_check: Check? = none,
  checks_made: Size = 0,
  pub readonly outbox: List<ToCaller> = [],
}

pub fn Caller.new(reference: Reference) -> Caller { Caller { reference } }

pub spec fn Caller.has_story(self, reference: Reference) -> Bool {
  @place is not :cut_off and @reference == reference
}

pub fn Caller.tell(edit self, notice: ToCaller) { @outbox.push(notice) }

pub fn Caller.tell_all(edit self, take notices: List<ToCaller>) { @outbox.append(notices) }

pub fn Caller.cut_off(edit self, goodbye: ToCaller) {
  @place = :cut_off
  @tell(goodbye)
}

pub fn Caller.take_output(edit self) -> Output {
  Output { lines: replace(edit @outbox, []).map(it => it.line()), is_last: @place is :cut_off }
}

// Puts the caller on hold, and tells them why unless they already know.
pub fn Caller.wait(edit self, route: Route) {
  claim @place == :waiting(route)
  claim old @place == :waiting(route) or @was_just_asked(route)

  if @place is :waiting(known) and known == route { return }
  @place = :waiting(route)
  @announce_place()
}

// Whether the last thing that the caller was told is the route's question, if it has one.
pub spec fn Caller.was_just_asked(self, route: Route) -> Bool {
  if route.question is some(name) and not route.remaining.is_empty() {
    @outbox.last() == :ask(name)
  } else {
    true
  }
}

pub fn Caller.announce_place(edit self) {
  claim if @place is :waiting(route) { @was_just_asked(route) }

  :waiting(route) = copy @place else return
  if route.remaining.is_empty() { return @tell(:finished) }
  if route.ready.is_empty() and route.question is none { return @tell(:stalled(route.remaining)) }
  if not route.ready.is_empty() { @tell(:wait(route.ready)) }
  if route.question is some(name) { @tell(:ask(name)) }
}

pub fn Caller.clerk(self) -> LineId? {
  if @place is :at_desk(_, clerk) { clerk } else { none }
}

pub fn Caller.begin_visit(edit self, desk: Name, clerk: LineId) {
  @place = :at_desk(desk, clerk)
  @tell(:transfer(desk))
}

pub fn Caller.end_visit(edit self, ending: Ending) {
  :at_desk(desk, _) = replace(edit @place, :arriving) else panic("the caller is at a desk")
  @tell(:left(desk, ending))
}

// Asks the caller to confirm an answer, in place of any that they haven't confirmed.
pub fn Caller.read_back(edit self, name: Name, value: Value, proposed_by: LineId? = none) {
  claim @checks_made == old @checks_made + 1

  // The check that's open is the one that the caller is sent.
  claim @open_check == Check { number: @checks_made, name, value, proposed_by }
  claim @outbox == old @outbox + [:check(@checks_made, name, value)]

  @checks_made += 1
  @open_check = Check { number: @checks_made, name, value, proposed_by }
  @tell(:check(@checks_made, name, value))
}

// A YES or a NO gives the check's number, so it can't land on one that the caller hasn't seen.
pub fn Caller.close_check(edit self, number: Size) -> Check {
  claim succeeds == (old @open_check is some(open) and open.number == number)
  claim if succeeds { old @open_check == result and @open_check is none }

  if @open_check?.number != number { fail Refusal.stale }
  @open_check.take() else panic("its number was just read")
}
