// Plays long random days at the relay, and judges it only by the lines that it sends. The rules
// here are written from SPEC.md, in the slowest and plainest way, and use none of the relay's own.
import random
import ./calls
import ./protocol
import ./shifts
import ./state { State }
import ./tickets
import ./transfers

const desk_names: List<Text> = ["a", "b", "c", "d"]  // Each finds `x`, and may need earlier ones'.
const answer_names: List<Text> = ["p", "q", "r"]
const values: List<Text> = ["1", "2"]
const steps_per_day = 250

data Decided { seen: Map<Text, Text>, finding: Text }

data Person {
  ticket: Text,
  line: Size = 0,
  answers: Map<Text, Text> = Map(),
  decided: Map<Text, Decided> = Map(),
  check: (Text, Text, Text)? = none,  // Its number, name and value.
  at_desk: Text? = none,
  is_finished: Bool = false,
}

data Seat {
  desk: Text,
  line: Size = 0,
  is_free: Bool = false,
  person: Size? = none,
  seen: Map<Text, Text> = Map(),
  briefing: Text = "0",
}

data Day {
  relay: State = State.new(),
  needs: Map<Text, List<Text>> = Map(),
  people: List<Person> = [],
  seats: List<Seat> = [],
  lines_opened: Size = 0,
  returns: Size = 0,
}

// ## The rules

fn Day.value(self, person: Person, fact: Str) -> Text? {
  desk = fact.strip_suffix(".x") else return person.answers.get(fact)
  if @counts(person, desk) { person.decided[desk].finding } else { none }
}

fn Day.counts(self, person: Person, desk: Str) -> Bool {
  person.decided.get(desk) is some(decided)
    and decided.seen.all((fact, seen) => @value(person, fact) == seen)
}

fn Day.can_see(self, person: Person, desk: Str) -> Bool {
  not @counts(person, desk) and @needs[desk].all(fact => @value(person, fact) is not none)
}

fn Day.check_rules(self) {
  for index, person in @people {
    expect person.is_finished == desk_names.all(desk => @counts(person, desk))
    expect @seats.filter(seat => seat.person == index).map(seat => seat.desk)
      == desk_names.filter(desk => person.at_desk == desk)
    if person.at_desk is none {
      expect not @seats.any(seat => seat.is_free and @can_see(person, seat.desk))
    }
  }

  for seat in @seats {
    person = @people[seat.person else continue]
    expect @can_see(person, seat.desk)
    expect seat.seen.keys().sorted() == @needs[seat.desk].sorted()
    expect seat.seen.all((fact, seen) => @value(person, fact) == seen)
    expect person.decided.get(seat.desk)?.seen != seat.seen
  }
}

// ## Listening

fn Day.listen_as_person(edit self, index: Size) {
  edit person = @people[index]
  for line in @relay.take_output(person.line).lines {
    match line.words().list() {
      ["CHECK", number, name, value] => person.check = (number, name, value)
      ["ASK", name] => {
        expect not person.answers.has(name)
        person.is_finished = false
      }
      ["TRANSFER", desk] => {
        person.at_desk = desk
        person.is_finished = false
      }
      ["LEFT", ..] => person.at_desk = none
      ["WAIT", ..] => person.is_finished = false
      ["FINISHED"] => person.is_finished = true
      ["STALLED", ..] => panic("every desk has dialed in")
      else => {}
    }
  }
}

fn Day.listen_as_clerk(edit self, index: Size) {
  edit seat = @seats[index]
  for line in @relay.take_output(seat.line).lines {
    words = line.words().list()
    if words is ["FACT" | "WAS" | "AGREED" | "DECLINED", fact, ..] {
      expect @needs[seat.desk].has(fact)
    }

    match words {
      ["VISIT", reference] => {
        expect seat.is_free
        seat.is_free = false
        seat.person = @people.find_where(it => Text(tickets.reference_for(it.ticket)) == reference)
        seat.seen.clear()
      }
      ["EARLIER", ..] => @returns += 1
      ["FACT", fact, value] => seat.seen[fact] = value
      ["PROCEED", briefing] => seat.briefing = briefing
      ["END", _] => seat.person = none
      else => {}
    }
  }
}

// ## Acting

fn pick(edit rng: random.Rng, choices: [Text]) -> Text { choices[rng.below(choices.size)] }

fn Day.new_line(edit self) -> Size {
  @lines_opened += 1
  @lines_opened
}

fn Day.dial_in(edit self, index: Size) {
  desk = copy @seats[index].desk
  :desk(_, declaration) = protocol.parse_greeting("DESK t NEEDS {@needs[desk].join(" ")} FINDS x")
    else panic("not a desk")
  line = @new_line()
  shifts.begin(edit @relay, line, desk, declaration)
  @seats[index] = Seat { desk, line }
}

fn Day.act_as_person(edit self, edit rng: random.Rng, index: Size) {
  person = copy @people[index]
  if rng.below(20) == 0 {
    line = @new_line()
    if rng.below(2) == 0 { transfers.hang_up(edit @relay, person.line) }
    calls.resume(edit @relay, line, person.ticket, Moment.epoch())
    @people[index] = Person { ..person, line, check: none, at_desk: none }
    return
  }

  var request = "ANSWER {pick(edit rng, answer_names)} {pick(edit rng, values)}"
  if person.check is some((number, name, value)) and rng.below(6) > 0 {
    has_agreed = rng.below(5) > 0
    request = "{if has_agreed { "YES" } else { "NO" }} {number}"
    if has_agreed { @people[index].answers[name] = value }
    @people[index].check = none
  }

  calls.run(edit @relay, person.line, protocol.parse_caller_request(request)) catch :not_needed {
    expect not @needs.any((_, needs) => needs.any(fact => request.contains(" {fact} ")))
  }
}

fn Day.act_as_clerk(edit self, edit rng: random.Rng, index: Size) {
  seat = copy @seats[index]
  if rng.below(20) == 0 {
    transfers.hang_up(edit @relay, seat.line)
    return @dial_in(index)
  }

  person = seat.person else {
    @seats[index].is_free = true
    return shifts.run(edit @relay, seat.line, :next)
  }

  name = pick(edit rng, answer_names)
  value = pick(edit rng, values)
  var request = "PROPOSE {name} {value}"
  if rng.below(3) > 0 or not seat.seen.has(name) or @people[person].check is not none {
    request = "DECIDE {seat.briefing} x {value}"
    @people[person].decided[seat.desk] = Decided { seen: seat.seen, finding: value }
  }

  shifts.run(edit @relay, seat.line, protocol.parse_clerk_request(request))
}

fn begin_day(edit rng: random.Rng) -> Day {
  var day = Day {}
  day.relay.set_roster(desk_names.map(name => name))
  for at, desk in desk_names {
    possible = answer_names + desk_names[..at].map(earlier => "{earlier}.x")
    day.needs[desk] = possible.filter(_ => rng.below(5) < 2)
    for _ in 0..=rng.below(2) {
      day.seats.push(Seat { desk })
      day.dial_in(day.seats.size - 1)
    }
  }

  for ticket in ["ann", "bo"] {
    line = day.new_line()
    calls.begin(edit day.relay, line, ticket, Moment.epoch())
    day.people.push(Person { ticket, line })
  }

  day
}

fn play_day(seed: u64) -> Day {
  var rng = random.new(seed)
  var day = begin_day(edit rng)
  for _ in 0..steps_per_day {
    if rng.below(4) == 0 {
      day.act_as_person(edit rng, rng.below(day.people.size))
    } else {
      day.act_as_clerk(edit rng, rng.below(day.seats.size))
    }

    for index in 0..day.people.size { day.listen_as_person(index) }
    for index in 0..day.seats.size { day.listen_as_clerk(index) }
    day.check_rules()
  }

  day
}

test "the rules hold all day, whatever callers and clerks do" {
  set_time_limit(120s)
  days = List.filled_by(300, seed => play_day(u64(seed)))

  // The days have to reach the cases that matter.
  expect days.sum(day => day.returns) > 1_000
  expect days.count(day => day.people.any(person => person.is_finished)) > 100
}
