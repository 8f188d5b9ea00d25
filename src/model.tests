// Plays long random days at the relay, and judges it only by the lines that it sends. The rules
// here are written from SPEC.md, in the slowest and plainest way, and use none of the relay's own.
import random
import ./calls
import ./protocol
import ./shifts
import ./state { State }
import ./tickets
import ./transfers

const desk_names: List<Text> = ["a", "b", "c", "d"]
const answer_names: List<Text> = ["p", "q", "r"]
const values: List<Text> = ["1", "2"]
const steps_per_day = 250

data Desk { needs: List<Text>, finds: List<Text> }
data Decided { seen: Map<Text, Text>, findings: Map<Text, Text> }

data Person {
  ticket: Text,
  line: Size = 0,
  answers: Map<Text, Text> = Map(),
  decided: Map<Text, Decided> = Map(),
  check: (Text, Text, Text)? = none,  // Its number, name and value.
  proposed_by: Size? = none,          // The line of the clerk who asked for that check.
  at_desk: Text? = none,
  told: Map<Text, List<Text>> = Map(),  // The last that they heard of each desk's decision.
  next_step: List<Text> = [],           // The last that they heard of what's next.
}

data Seat {
  desk: Text,
  line: Size = 0,
  is_free: Bool = false,
  person: Size? = none,
  seen: Map<Text, Text> = Map(),
  briefing: Size = 0,
  owed: List<Text> = [],  // What they should hear next, apart from facts.
}

data Day {
  relay: State = State.new(),
  desks: Map<Text, Desk> = Map(),
  people: List<Person> = [],
  seats: List<Seat> = [],
  lines_opened: Size = 0,
  heard: Map<Text, Int> = Map(),  // How many lines of each kind the relay has sent.
}

// ## The rules

fn Day.value(self, person: Person, fact: Str) -> Text? {
  (desk, finding) = fact.cut('.')
  name = finding else return person.answers.get(fact)
  if @counts(person, desk) { person.decided[desk].findings.get(name) } else { none }
}

fn Day.counts(self, person: Person, desk: Str) -> Bool {
  person.decided.get(desk) is some(decided)
    and decided.seen.all((fact, seen) => @value(person, fact) == seen)
}

// A decision is only suspended if it could come to count again with no visit to its own desk.
fn Day.standing(self, person: Person, desk: Str) -> Text {
  decided = person.decided.get(desk) else return "undecided"
  if @counts(person, desk) { return "counts" }
  may_count_again = decided.seen.all((fact, seen) => {
    (source, finding) = fact.cut('.')
    @value(person, fact) == seen or (finding is not none and not @counts(person, source))
  })

  if may_count_again { "suspended" } else { "recheck" }
}

fn Day.can_see(self, person: Person, desk: Str) -> Bool {
  not @counts(person, desk) and @desks[desk].needs.all(fact => @value(person, fact) is not none)
}

// The answers that are all that some desk is still waiting for.
fn Day.questions(self, person: Person) -> List<Text> {
  desk_names
    .filter(desk => not @counts(person, desk))
    .map(desk => @desks[desk].needs.filter(fact => @value(person, fact) is none))
    .filter(missing => answer_names.count(name => missing.has(name)) == missing.size)
    .flat_map(missing => missing)
}

fn Day.describe(self, person: Person, desk: Str) -> List<Text> {
  findings = person.decided[desk].findings
  standing = @standing(person, desk)
  if standing == "counts" {
    return findings.map((name, value) => "FINDING {desk}.{name} {value}")
  }

  ["{standing.upper_ascii()} {desk} {findings.keys().join(" ")}"]
}

// Nobody is ever stalled, since every desk has dialed in.
fn Day.check_next_step(self, person: Person) {
  if desk_names.all(desk => @counts(person, desk)) {
    expect person.next_step == ["FINISHED"]
    return
  }

  ready = desk_names.filter(desk => @can_see(person, desk))
  wait: List<Text> = if ready.is_empty() { [] } else { ["WAIT {ready.join(" ")}"] }
  questions = @questions(person)
  if questions.is_empty() {
    expect not wait.is_empty() and person.next_step == wait
  } else {
    expect questions.any(name => person.next_step == wait + ["ASK {name}"])
  }
}

fn Day.check_rules(self) {
  for index, person in @people {
    expect @seats.filter(seat => seat.person == index).map(seat => seat.desk)
      == desk_names.filter(desk => person.at_desk == desk)
    if person.at_desk is none {
      expect not @seats.any(seat => seat.is_free and @can_see(person, seat.desk))
      @check_next_step(person)
    }
  }

  for seat in @seats {
    person = @people[seat.person else continue]
    expect @can_see(person, seat.desk)
    expect seat.seen.keys().sorted() == @desks[seat.desk].needs.sorted()
    expect seat.seen.all((fact, seen) => @value(person, fact) == seen)
    expect person.decided.get(seat.desk)?.seen != seat.seen
  }
}

// ## Listening

fn reference_of(person: Person) -> Text { Text(tickets.reference_for(person.ticket)) }

fn Day.listen(edit self, line: Size) -> List<Text> {
  if not @relay.has_output(line) { return [] }
  lines = @relay.take_output(line).lines
  for text in lines {
    word = text.cut(' ').0
    @heard.increment(if word is "STANDING" | "END" { text } else { word })
  }

  lines
}

fn Day.listen_as_person(edit self, index: Size) {
  var person = copy @people[index], news = List<Text>(), next_step = List<Text>()
  for line in @listen(person.line) {
    match line.words().list() {
      ["CHECK", number, name, value] => person.check = (number, name, value)
      ["TRANSFER", desk] => {
        person.at_desk = desk
        person.next_step = []
      }
      ["LEFT", ..] => person.at_desk = none
      ["FINDING" | "RECHECK" | "SUSPENDED", ..] => news.push(line)
      ["ASK" | "WAIT" | "STALLED" | "FINISHED", ..] => next_step.push(line)
      else => {}
    }
  }

  if not next_step.is_empty() {
    expect person.at_desk is none
    person.next_step = next_step
  }

  // They hear of each decision whose standing has changed, and of no other.
  var changes = List<Text>()
  for desk in person.decided.keys() {
    description = @describe(person, desk)
    if person.told.put(desk, description) != description { changes.append(description) }
  }

  expect news == changes
  @people[index] = person
}

// Every line that a clerk hears is worked out here, from the facts that their desk has declared.
fn Day.listen_as_clerk(edit self, index: Size) {
  var seat = copy @seats[index]
  lines = @listen(seat.line)
  if seat.is_free and not lines.is_empty() {
    arrival = @people.find_where(person => lines.has("VISIT {reference_of(person)}"))
    if arrival is some(person) { @begin_visit(edit seat, person) }
  } else if seat.person is some(person) {
    @continue_visit(edit seat, @people[person])
  }

  expect lines == replace(edit seat.owed, [])
  @seats[index] = seat
}

fn Day.begin_visit(self, edit seat: Seat, index: Size) {
  person = @people[index]
  expect @can_see(person, seat.desk)
  expect not @people.any(
    other => other.line < person.line and other.at_desk is none and @can_see(other, seat.desk)
  )

  last_time = person.decided.get(seat.desk) else Decided { seen: Map(), findings: Map() }
  seat.owed.push("VISIT {reference_of(person)}")
  for name, value in last_time.findings { seat.owed.push("EARLIER {name} {value}") }
  seat.is_free = false
  seat.person = index
  seat.seen = @facts(person, seat.desk)
  for fact, value in copy seat.seen { seat.show(fact, value, last_time.seen.get(fact)) }
  seat.proceed()
}

fn Day.continue_visit(self, edit seat: Seat, person: Person) {
  if not @can_see(person, seat.desk) { return seat.end_visit("withdrawn") }
  facts = @facts(person, seat.desk)
  before = replace(edit seat.seen, facts)
  if facts == before { return }
  for fact, value in facts {
    if before[fact] != value { seat.show(fact, value, before[fact]) }
  }

  seat.proceed()
}

fn Day.facts(self, person: Person, desk: Str) -> Map<Text, Text> {
  Map.of(@desks[desk].needs, fact => (fact, @value(person, fact) else panic("the desk lacks it")))
}

fn Seat.show(edit self, fact: Str, value: Str, before: Text?) {
  if before is some(was) and was != value { @owed.push("WAS {fact} {was}") }
  @owed.push("FACT {fact} {value}")
}

fn Seat.proceed(edit self) {
  @briefing += 1
  @owed.push("PROCEED {@briefing}")
}

fn Seat.end_visit(edit self, ending: Str) {
  @person = none
  @owed.push("END {ending}")
}

// ## Acting

fn pick(edit rng: random.Rng, choices: [Text]) -> Text { choices[rng.below(choices.size)] }

fn Day.new_line(edit self) -> Size {
  @lines_opened += 1
  @lines_opened
}

fn Day.dial_in(edit self, index: Size) {
  desk = copy @seats[index].desk
  Desk { needs, finds } = copy @desks[desk]
  :desk(_, declaration) = protocol.parse_greeting(
    "DESK t NEEDS {needs.join(" ")} FINDS {finds.join(" ")}"
  ) else panic("not a desk")
  line = @new_line()
  shifts.begin(edit @relay, line, desk, declaration)
  @seats[index] = Seat { desk, line }
}

fn Day.act_as_person(edit self, edit rng: random.Rng, index: Size) {
  person = copy @people[index]
  if rng.below(20) == 0 {
    for edit seat in @seats {
      if seat.person == index { seat.end_visit("hung_up") }
    }

    line = @new_line()
    if rng.below(2) == 0 { transfers.hang_up(edit @relay, person.line) }
    calls.resume(edit @relay, line, person.ticket, Moment.epoch())
    @people[index] = Person {
      ticket: person.ticket,
      line,
      answers: person.answers,
      decided: person.decided,
    }

    return
  }

  var request = "ANSWER {pick(edit rng, answer_names)} {pick(edit rng, values)}"
  var has_agreed = false
  if person.check is some((number, name, value)) and rng.below(6) > 0 {
    has_agreed = rng.below(5) > 0
    request = "{if has_agreed { "YES" } else { "NO" }} {number}"
    if has_agreed { @people[index].answers[name] = value }
  }

  calls.run(edit @relay, person.line, protocol.parse_caller_request(request)) catch :not_needed {
    expect not @desks.any((_, desk) => desk.needs.any(fact => request.contains(" {fact} ")))
    return
  }

  @close_check(index, has_agreed)
}

// The clerk who proposed the answer hears the reply, if they have the caller.
fn Day.close_check(edit self, index: Size, has_agreed: Bool) {
  (_, name, _) = @people[index].check.take() else return
  proposer = @people[index].proposed_by.take()
  for edit seat in @seats {
    if seat.person == index and seat.line == proposer {
      seat.owed.push("{if has_agreed { "AGREED" } else { "DECLINED" }} {name}")
    }
  }
}

fn Day.act_as_clerk(edit self, edit rng: random.Rng, index: Size) {
  seat = copy @seats[index]
  if rng.below(20) == 0 {
    transfers.hang_up(edit @relay, seat.line)
    return @dial_in(index)
  }

  if rng.below(6) == 0 {
    subject = copy @people[rng.below(@people.size)]
    @seats[index].owed.push("STANDING {@standing(subject, seat.desk)}")
    request = protocol.parse_clerk_request("LOOKUP {reference_of(subject)}")
    return shifts.run(edit @relay, seat.line, request)
  }

  person = seat.person else {
    @seats[index].is_free = true
    return shifts.run(edit @relay, seat.line, :next)
  }

  name = pick(edit rng, answer_names)
  var request = "PROPOSE {name} {pick(edit rng, values)}"
  if rng.below(3) > 0 or not seat.seen.has(name) or @people[person].check is not none {
    findings = Map.of(@desks[seat.desk].finds, finding => (finding, pick(edit rng, values)))
    request = "DECIDE {seat.briefing} {findings.map((k, v) => "{k} {v}").join("; ")}"
    @people[person].decided[seat.desk] = Decided { seen: seat.seen, findings }
    @seats[index].end_visit("decided")
  } else {
    @people[person].proposed_by = seat.line
  }

  shifts.run(edit @relay, seat.line, protocol.parse_clerk_request(request))
}

// A desk may need the findings of those that have dialed in before it.
fn Day.draw_desk(self, edit rng: random.Rng) -> Desk {
  var possible = copy answer_names
  for name, desk in @desks {
    possible.append(desk.finds.map(finding => "{name}.{finding}"))
  }

  Desk {
    needs: possible.filter(_ => rng.below(3) == 0),
    finds: if rng.below(2) == 0 { ["x"] } else { ["x", "y"] },
  }
}

fn begin_day(edit rng: random.Rng) -> Day {
  var day = Day {}
  day.relay.set_roster(desk_names.map(name => name))
  for desk in desk_names {
    day.desks[desk] = day.draw_desk(edit rng)
    for _ in 0..=rng.below(2) {
      day.seats.push(Seat { desk })
      day.dial_in(day.seats.size - 1)
    }
  }

  for ticket in ["ann", "bo"] {
    line = day.new_line()
    calls.begin(edit day.relay, line, ticket, Moment.epoch())
    day.people.push(Person { ticket, line })
  }

  day
}

fn Day.listen_to_everyone(edit self) {
  for index in 0..@people.size { @listen_as_person(index) }
  for index in 0..@seats.size { @listen_as_clerk(index) }
  @check_rules()
}

fn play_day(seed: u64) -> Day {
  var rng = random.new(seed)
  var day = begin_day(edit rng)
  day.listen_to_everyone()
  for _ in 0..steps_per_day {
    if rng.below(4) == 0 {
      day.act_as_person(edit rng, rng.below(day.people.size))
    } else {
      day.act_as_clerk(edit rng, rng.below(day.seats.size))
    }

    day.listen_to_everyone()
  }

  day
}

test "the rules hold all day, whatever callers and clerks do" {
  set_time_limit(120s)
  days = List.filled_by(300, seed => play_day(u64(seed)))

  // The days have to reach the cases that matter.
  expect days.sum(day => day.heard.get("EARLIER") else 0) > 1_000
  expect days.count(day => day.people.any(person => person.next_step == ["FINISHED"])) > 100
  for kind in [
    "WAS", "RECHECK", "SUSPENDED", "AGREED", "DECLINED", "END withdrawn", "STANDING undecided",
    "STANDING counts", "STANDING suspended", "STANDING recheck",
  ] {
    expect days.sum(day => day.heard.get(kind) else 0) > 20
  }
}
