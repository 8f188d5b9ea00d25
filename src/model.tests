// Plays long random days at the relay, and judges it only by the lines that it sends. The rules
// here are written from SPEC.md and README.md, in the slowest and plainest way, and use none of the
// relay's own.
import random
import server/saved_state
import ./calls
import ./fixtures/declarations { declaration_of }
import ./protocol
import ./refusal { Refusal }
import ./shifts
import ./state { State }
import ./tickets
import ./transfers

const desk_names: List<Text> = ["a", "b", "c", "d"]
const answer_names: List<Text> = ["p", "q", "r"]
const values: List<Text> = ["1", "2"]
const absent = "NONE"
const no_line = 0
const steps_per_day = 400

data Desk {
  needs: List<Text>,
  finds: List<Text>,
  optional: List<Text> = [],
  conditions: List<(Text, Text)> = [],
}

data Decided { seen: Map<Text, Text>, findings: Map<Text, Text>, number: Size = 0 }
data Check { name: Text, value: Text, proposer: Size? = none }

data Person {
  ticket: Text,
  line: Size = 0,
  answers: Map<Text, Text> = Map(),
  decided: Map<Text, Decided> = Map(),
  check: Check? = none,
  checks: Size = 0,
  at_desk: Text? = none,
  is_dropped: Bool = false,
  told: Map<Text, List<Text>> = Map(),  // The last that they heard of each desk.
  next_step: List<Text> = [],           // The last that they heard of what's next.
  owed: List<Text> = [],                // What else they should hear next, apart from a TRANSFER.
}

data Seat {
  desk: Text,
  line: Size = no_line,
  is_free: Bool = false,
  person: Size? = none,
  seen: Map<Text, Text> = Map(),
  earlier: Map<Text, Text> = Map(),
  is_last_resort: Bool = false,  // The desk was suspended when the visit began.
  briefing: Size = 0,
  owed: List<Text> = [],  // What they should hear next, apart from facts.
}

data Day {
  has_skips: Bool,  // Whether desks may use WHEN and `?`.
  has_amendments: Bool,
  relay: State = State.new(),
  desks: Map<Text, Desk> = Map(),
  people: List<Person> = [],
  seats: List<Seat> = [],
  lines_opened: Size = 0,
  heard: Map<Text, Int> = Map(),  // How many lines and amendments of each kind there have been.
}

// ## The rules

fn Day.value(self, person: Person, fact: Str) -> Text? {
  (desk, finding) = fact.cut('.')
  name = finding else return person.answers.get(fact)
  if @counts(person, desk) { return person.decided[desk].findings.get(name) }
  if @skips(person, desk) { absent } else { none }
}

fn source_of(fact: Str) -> Str { fact.cut('.').0 }

fn Day.is_so(self, person: Person, fact: Str, seen: Str) -> Bool {
  (desk, finding) = fact.cut('.')
  name = finding else return person.answers.get(fact) == seen
  if seen == absent { return @skips(person, desk) }
  @counts(person, desk) and person.decided[desk].findings.get(name) == seen
}

fn Day.skips(self, person: Person, desk: Str) -> Bool {
  if not @has_skips or @counts(person, desk) { return false }
  declared = @desks[desk]
  declared.conditions.any(
    ((fact, _)) => @counts(person, source_of(fact))
      and not declared.conditions.any(pair => pair.0 == fact and @is_so(person, fact, pair.1))
  )
    or declared.needs.any(
      fact => fact.has('.') and not declared.optional.has(fact) and @skips(person, source_of(fact))
    )
}

fn Day.is_open(self, person: Person, desk: Str) -> Bool {
  not @counts(person, desk) and not @skips(person, desk)
}

// Whether a decision rests on a skip that could turn on that decision. The rules above would go
// round for ever, so the day ends there, and story_circles.tests has those stories.
fn Day.has_circle(self) -> Bool {
  @people.any(person => person.decided.any((desk, decided) => {
    var behind = decided.seen.keys().filter(fact => decided.seen[fact] == absent)
    for _ in desk_names {
      for fact in copy behind {
        source = source_of(fact)
        for next in @desks[source].needs + (person.decided.get(source)?.seen.keys() else []) {
          if next.has('.') { behind.push_unique(next) }
        }
      }
    }

    behind.any(fact => source_of(fact) == desk)
  }))
}

fn Day.counts(self, person: Person, desk: Str) -> Bool {
  person.decided.get(desk) is some(decided)
    and decided.seen.all((fact, seen) => @is_so(person, fact, seen))
}

// A decision is only suspended if it could come to count again with no visit to its own desk.
fn Day.standing(self, person: Person, desk: Str) -> Text {
  if @skips(person, desk) { return "skipped" }
  decided = person.decided.get(desk) else return "undecided"
  if @counts(person, desk) { return "counts" }
  may_count_again = decided.seen.all((fact, seen) => {
    (source, finding) = fact.cut('.')
    @value(person, fact) == seen or (finding is not none and @is_open(person, source))
  })

  if may_count_again { "suspended" } else { "recheck" }
}

// If so, they could only get it by returning to a desk whose facts haven't changed.
fn Person.lacks_finding(self, desk: Str, finds: [Text]) -> Bool {
  @decided.get(desk) is some(decided) and finds.any(name => not decided.findings.has(name))
}

fn Person.number_at(self, desk: Str) -> Size { @decided.get(desk)?.number else 0 }

fn Person.is_waiting(self) -> Bool { @at_desk is none and not @is_dropped }

// This goes by whom the desk says that it's for, and not by whether it's skipped.
fn Day.applies(self, person: Person, desk: Str) -> Bool {
  declared = @desks[desk]
  declared.needs.all(fact => {
    allowed = declared.conditions.filter(pair => pair.0 == fact)
    (allowed.is_empty() or allowed.any(pair => @value(person, fact) == pair.1))
      and (declared.optional.has(fact) or @value(person, fact) != absent)
  })
}

fn Day.can_proceed(self, person: Person, desk: Str) -> Bool {
  not @counts(person, desk)
    and @desks[desk].needs.all(fact => @value(person, fact) is not none)
    and @applies(person, desk)
}

fn Day.has_its_findings(self, person: Person, desk: Str) -> Bool {
  @desks[desk].needs.all(fact => not fact.has('.') or @value(person, fact) is not none)
}

// A suspended desk may never have to look again, so it's left while another can get anywhere. Then
// it's still left if another has less hope of counting again.
fn Day.is_put_off(self, person: Person, desk: Str) -> Bool {
  if @standing(person, desk) != "suspended" { return false }
  choices = desk_names.filter(it => @is_open(person, it) and @has_its_findings(person, it))
  choices.any(other => @standing(person, other) != "suspended")
    or choices.any(other => @hope(person, other, choices) < @hope(person, desk, choices))
}

// How many of the other choices could lead to the most hopeless of a suspended desk's findings.
fn Day.hope(self, person: Person, desk: Str, choices: [Text]) -> Int {
  counts = @awaited(person, person.decided[desk].seen.keys()).map(source => {
    var behind = Set.of([source])
    for _ in desk_names {
      for other in behind.keys().filter(it => it != desk) {
        behind.extend(@awaited(person, @desks[other].needs))
        if @standing(person, other) == "suspended" {
          behind.extend(@awaited(person, person.decided[other].seen.keys()))
        }
      }
    }

    choices.count(other => other != desk and behind.has(other))
  })

  counts.min() else panic("the desk is suspended")
}

fn Day.awaited(self, person: Person, facts: [Text]) -> List<Text> {
  desk_names.filter(
    desk => @is_open(person, desk) and facts.any(fact => fact.starts_with("{desk}."))
  )
}

fn Day.can_see(self, person: Person, desk: Str) -> Bool {
  @can_proceed(person, desk) and not @is_put_off(person, desk)
}

// Whether a visit that has begun still has a purpose.
fn Day.goes_on(self, seat: Seat, person: Person) -> Bool {
  @can_proceed(person, seat.desk)
    and (seat.is_last_resort or @standing(person, seat.desk) != "suspended")
}

// The answers that are all that some desk is still waiting for.
fn Day.questions(self, person: Person) -> List<Text> {
  desk_names
    .filter(
      desk => not @counts(person, desk) and @applies(person, desk) and not @is_put_off(person, desk)
    )
    .map(desk => @desks[desk].needs.filter(fact => @value(person, fact) is none))
    .filter(missing => answer_names.count(name => missing.has(name)) == missing.size)
    .flat_map(missing => missing)
}

fn Day.describe(self, person: Person, desk: Str) -> List<Text> {
  standing = @standing(person, desk)
  if standing == "skipped" { return ["SKIPPED {desk}"] }
  findings = person.decided.get(desk)?.findings else return ["PENDING {desk}"]
  if standing == "counts" {
    return findings.map((name, value) => "FINDING {desk}.{name} {value}")
  }

  ["{standing.upper_ascii()} {desk} {findings.keys().join(" ")}"]
}

// Nobody is ever stalled, since every desk has dialed in.
fn Day.check_next_step(self, person: Person) {
  if not desk_names.any(desk => @is_open(person, desk)) {
    expect person.next_step == ["FINISHED"]
    return
  }

  ready = desk_names.filter(desk => @can_see(person, desk))
  wait: List<Text> = if ready.is_empty() { [] } else { ["WAIT {ready.join(" ")}"] }
  questions = @questions(person)
  if questions.is_empty() {
    expect not wait.is_empty() and person.next_step == wait
  } else {
    expect questions.any(name => person.next_step == wait + ["ASK {name}"])
  }
}

fn Day.check_rules(self) {
  for index, person in @people {
    expect @seats.filter(seat => seat.person == index).map(seat => seat.desk)
      == desk_names.filter(desk => person.at_desk == desk)
    if person.is_waiting() {
      expect not @seats.any(seat => seat.is_free and @can_see(person, seat.desk))
      @check_next_step(person)
    }
  }

  for seat in @seats {
    person = @people[seat.person else continue]
    expect @goes_on(seat, person)
    expect seat.seen.keys().sorted() == @desks[seat.desk].needs.sorted()
    expect seat.seen.all((fact, seen) => @value(person, fact) == seen)
    expect person.decided.get(seat.desk)?.seen != seat.seen
  }
}

// ## Listening

fn reference_of(person: Person) -> Text { Text(tickets.reference_for(person.ticket)) }

fn Day.listen(edit self, line: Size) -> List<Text> {
  if line == no_line or not @relay.has_output(line) { return [] }
  lines = @relay.take_output(line).lines
  for text in lines {
    word = text.cut(' ').0
    @heard.increment(if word is "STANDING" | "END" { text } else { word })
  }

  lines
}

fn Day.listen_as_person(edit self, index: Size) {
  var person = copy @people[index], news = List<Text>(), next_step = List<Text>()
  var others = List<Text>()
  for line in @listen(person.line) {
    match line.words().list() {
      ["TRANSFER", desk] => {
        person.at_desk = desk
        person.next_step = []
      }
      ["FINDING" | "RECHECK" | "SUSPENDED" | "SKIPPED" | "PENDING", ..] => {
        expect next_step.is_empty()
        news.push(line)
      }
      ["ASK" | "WAIT" | "STALLED" | "FINISHED", ..] => next_step.push(line)
      else => others.push(line)
    }
  }

  expect others == replace(edit person.owed, [])
  if not next_step.is_empty() {
    expect person.is_waiting()
    person.next_step = next_step
  }

  // They hear of each desk whose description has changed, and of no other. Those that have never
  // decided come last, in any order.
  var changes = List<Text>(), skips = List<Text>()
  for desk in if person.is_dropped {
    List<Text>()
  } else {
    Set.of(person.decided.keys() + desk_names).keys()
  } {
    description = @describe(person, desk)
    if (person.told.put(desk, description) else ["PENDING {desk}"]) == description { continue }
    if person.decided.has(desk) { changes.append(description) } else { skips.append(description) }
  }

  expect news.first_items(changes.size) == changes
  expect news[changes.size..].sorted() == skips.sorted()
  @people[index] = person
}

// Every line that a clerk hears is worked out here, from the facts that their desk has declared.
fn Day.listen_as_clerk(edit self, index: Size) {
  var seat = copy @seats[index]
  lines = @listen(seat.line)
  if seat.is_free and not lines.is_empty() {
    arrival = @people.find_where(person => lines.has("VISIT {reference_of(person)}"))
    if arrival is some(person) { @begin_visit(edit seat, person) }
  } else if seat.person is some(person) {
    @continue_visit(edit seat, @people[person])
  }

  expect lines == replace(edit seat.owed, [])
  @seats[index] = seat
}

fn Day.begin_visit(self, edit seat: Seat, index: Size) {
  person = @people[index]
  expect @can_see(person, seat.desk)
  expect not @people.any(
    other => other.line < person.line and other.is_waiting() and @can_see(other, seat.desk)
  )

  last_time = person.decided.get(seat.desk) else Decided { seen: Map(), findings: Map() }
  seat.owed.push("VISIT {reference_of(person)}")
  seat.recall(last_time.findings)
  seat.is_free = false
  seat.person = index
  seat.is_last_resort = @standing(person, seat.desk) == "suspended"
  seat.seen = @facts(person, seat.desk)
  for fact, value in copy seat.seen { seat.show(fact, value, last_time.seen.get(fact)) }
  seat.proceed()
}

fn Day.continue_visit(self, edit seat: Seat, person: Person) {
  if not @goes_on(seat, person) { return seat.end_visit("withdrawn") }
  facts = @facts(person, seat.desk)
  before = replace(edit seat.seen, facts)
  findings = person.decided.get(seat.desk)?.findings else Map()
  if facts == before and findings == seat.earlier { return }
  if findings != seat.earlier { seat.recall(findings) }
  for fact, value in facts {
    if before[fact] != value { seat.show(fact, value, before[fact]) }
  }

  seat.proceed()
}

fn Day.facts(self, person: Person, desk: Str) -> Map<Text, Text> {
  Map.of(@desks[desk].needs, fact => (fact, @value(person, fact) else panic("the desk lacks it")))
}

fn Seat.recall(edit self, findings: Map<Text, Text>) {
  @earlier = findings
  for name, value in findings { @owed.push("EARLIER {name} {value}") }
}

fn Seat.show(edit self, fact: Str, value: Str, before: Text?) {
  if before is some(was) and was != value {
    @owed.push(if was == absent { "WAS {fact}" } else { "WAS {fact} {was}" })
  }

  @owed.push(if value == absent { "NONE {fact}" } else { "FACT {fact} {value}" })
}

fn Seat.proceed(edit self) {
  @briefing += 1
  @owed.push("PROCEED {@briefing}")
}

fn Seat.end_visit(edit self, ending: Str) {
  @person = none
  @owed.push("END {ending}")
}

// ## What each request should do

// Carries out a caller's request on the model, and returns the reply that they should get.
fn Day.apply_as_person(edit self, index: Size, request: Str) -> Text {
  person = copy @people[index]
  match request.words().list() {
    ["STORY"] => @people[index].retell()
    ["SAY", desk, words] => {
      seat =
        @seats.find_where(it => it.person == index and it.desk == desk) else return "ERR no_visit"
      @seats[seat].owed.push("SAID {words}")
    }
    ["ANSWER", name, value] => {
      is_needed = @desks.any((_, desk) => desk.needs.has(name))
      if not is_needed and not person.answers.has(name) { return "ERR not_needed" }
      @close_check(index, "DECLINED")
      @people[index].read_back(Check { name, value })
    }
    [reply, number] => {
      check = person.check else return "ERR stale"
      if number != "{person.checks}" { return "ERR stale" }
      @close_check(index, if reply == "YES" { "AGREED" } else { "DECLINED" })
      if reply == "YES" { @confirm(index, check) }
    }
    else => panic("no such request")
  }

  "OK"
}

// The clerk who proposed the answer hears the reply, if they have the caller.
fn Day.close_check(edit self, index: Size, reply: Str) {
  check = @people[index].check.take() else return
  for edit seat in @seats {
    if seat.person == index and seat.line == check.proposer {
      seat.owed.push("{reply} {check.name}")
    }
  }
}

fn Day.confirm(edit self, index: Size, check: Check) {
  @people[index].answers[check.name] = check.value
  @people[index].owed.push("ANSWERED {check.name} {check.value}")
  @leave_if_withdrawn(index)
}

fn Day.leave_if_withdrawn(edit self, index: Size) {
  seat = @seats.first_where(it => it.person == index) else return
  if not @goes_on(seat, @people[index]) { @people[index].leave(seat.desk, "withdrawn") }
}

// Carries out a clerk's request on the model, and returns the reply that they should get.
fn Day.apply_as_clerk(edit self, index: Size, request: Str) -> Text {
  seat = copy @seats[index]
  if request.strip_prefix("LOOKUP ") is some(reference) {
    subject = @people.first_where(it => reference_of(it) == reference) else panic("no such story")
    standing = @standing(subject, seat.desk)
    if subject.decided.get(seat.desk) is some(decided) {
      pairs = decided.findings.map((name, value) => "{name} {value}").sorted()
      @seats[index].owed.push("DECISION {decided.number} {pairs.join("; ")}")
    }

    @seats[index].owed.push("STANDING {standing}")
    return "OK"
  }

  if request.starts_with("AMEND ") { return @amend(seat.desk, request) }
  if request == "NEXT" {
    if seat.person is not none { return "ERR in_visit" }
    @seats[index].is_free = true
    return "OK"
  }

  edit person = @people[seat.person else return "ERR no_visit"]
  match request.words().list() {
    ["SAY", words] => person.owed.push("SAID {seat.desk} {words}")
    ["PROPOSE", name, value] => {
      if not @desks[seat.desk].needs.has(name) { return "ERR not_needed" }
      if person.check is not none { return "ERR busy" }
      person.read_back(Check { name, value, proposer: seat.line })
    }
    ["DECIDE", number, ..] => {
      if number != "{seat.briefing}" { return "ERR stale" }
      findings = findings_in(request.words().list()[2..])
      if findings.keys() != @desks[seat.desk].finds { return "ERR wrong_findings" }
      person.decided[seat.desk] = Decided {
        seen: seat.seen,
        findings,
        number: person.number_at(seat.desk) + 1,
      }

      person.leave(seat.desk, "decided")
      @seats[index].end_visit("decided")
    }
    ["DROP"] => {
      person.leave(seat.desk, "hung_up")
      person.owed.push("BYE dropped")
      person.is_dropped = true
      @seats[index].end_visit("hung_up")
    }
    else => panic("no such request")
  }

  "OK"
}

fn Day.amend(edit self, desk: Str, request: Str) -> Text {
  index =
    @people.find_where(it => request.contains(reference_of(it))) else return "ERR no_such_story"
  words = request.words().list()
  findings = findings_in(words[3..])
  if findings.keys().sorted() != @desks[desk].finds { return "ERR wrong_findings" }
  edit decided = @people[index].decided.get(desk) else return "ERR undecided"
  if decided.findings == findings { return "OK" }
  if words[2] != "{decided.number}" {
    @heard.increment("amended too late")
    return "ERR stale"
  }

  decided.findings = findings
  decided.number += 1
  @heard.increment("amended {@standing(@people[index], desk)}")
  if @people[index].at_desk == desk { @heard.increment("amended at the same desk") }
  if @people[index].is_dropped { @heard.increment("amended while away") }
  @leave_if_withdrawn(index)
  "OK"
}

// The refusals that a new declaration could get.
fn Day.objections(self, desk: Text, wanted: Desk) -> List<Text> {
  var desks = copy @desks, objections = List<Text>()
  desks[desk] = wanted
  for name, other in desks {
    for fact in other.needs {
      (source, finding) = fact.cut('.')
      if desks.get(source)?.finds is some(finds) and not finds.any(it => it == finding) {
        objections.push(if name == desk { "ERR no_such_finding" } else { "ERR finding_needed" })
      }
    }
  }

  if has_chain(desks, desk, desks.size) { objections.push("ERR circular") }
  if @people.any(person => person.lacks_finding(desk, wanted.finds)) {
    objections.push("ERR finding_added")
  }

  objections
}

// Whether `desk` needs a finding from a desk that needs one from another, and so on `length` times.
fn has_chain(desks: Map<Text, Desk>, desk: Str, length: Int) -> Bool {
  needs = desks.get(desk)?.needs else return false
  length == 0 or needs.any(fact => has_chain(desks, fact.cut('.').0, length - 1))
}

fn findings_in(words: [Str]) -> Map<Text, Text> {
  var findings = Map<Text, Text>()
  for pair in words.chunks(2) { findings[pair[0]] = pair[1].trim_suffix(";") }

  findings
}

fn Person.read_back(edit self, check: Check) {
  @checks += 1
  @check = check
  @owed.push("CHECK {@checks} {check.name} {check.value}")
}

fn Person.retell(edit self) {
  for name, value in @answers { @owed.push("ANSWERED {name} {value}") }
  @told.clear()
  @next_step.clear()
}

fn Person.leave(edit self, desk: Str, ending: Str) {
  @at_desk = none
  @owed.push("LEFT {desk} {ending}")
}

// ## Acting

fn pick(edit rng: random.Rng, choices: [Text]) -> Text { choices[rng.below(choices.size)] }

fn Day.new_line(edit self) -> Size {
  @lines_opened += 1
  @lines_opened
}

// Returns the reply. If it's OK, the seat has a new clerk.
fn Day.dial_in(edit self, index: Size, declared: Desk) -> Text {
  desk = copy @seats[index].desk
  needs = declared.needs.map(fact => if declared.optional.has(fact) { "{fact}?" } else { fact })
  pairs = declared.conditions.map(((fact, value)) => "{fact} {value}")
  var text = "NEEDS {needs.join(" ")} FINDS {declared.finds.join(" ")}"
  if not pairs.is_empty() { text += " WHEN {pairs.join("; ")}" }

  declaration = declaration_of(text)
  line = @new_line()
  reply = @reply_to(relay => shifts.begin(edit relay, line, desk, declaration))
  if reply == "OK" { @seats[index] = Seat { desk, line } }
  reply
}

fn Day.hang_up(edit self, index: Size) {
  seat = copy @seats[index]
  transfers.hang_up(edit @relay, seat.line)
  if seat.person is some(person) { @people[person].leave(seat.desk, "hung_up") }
  @seats[index] = Seat { desk: seat.desk }
}

// The desk's clerks all hang up, and come back with a new declaration, unless it's refused.
fn Day.redeclare(edit self, edit rng: random.Rng, desk: Text) {
  wanted = @draw_desk(edit rng)
  seats = List.filled_by(@seats.size, index => index).filter(index => @seats[index].desk == desk)
  if wanted != @desks[desk] { expect @dial_in(seats[0], wanted) == "ERR in_use" }
  for index in seats {
    @hang_up(index)
    @listen_to_everyone()
  }

  objections = @objections(desk, wanted)
  reply = @dial_in(seats[0], wanted)
  if objections.is_empty() {
    expect reply == "OK"
    @desks[desk] = wanted
    if @has_circle() { return }
    for index in 0..@people.size { @leave_if_withdrawn(index) }
  } else {
    expect objections.has(reply)
  }

  for index in seats {
    if @seats[index].line == no_line { expect @dial_in(index, @desks[desk]) == "OK" }
  }
}

// As in the store, a request that's refused changes nothing, and any other has to pass its rules.
fn Day.reply_to(edit self, request: fn(edit State) fails Refusal) -> Text {
  var draft = copy @relay
  request(edit draft) catch refusal {
    @heard.increment("ERR {refusal.name}")
    return "ERR {refusal.name}"
  }

  var tx = saved_state.fake_tx("", Moment.epoch())
  saved_state.run_rules(@relay, draft, edit tx)
  expect tx.broken_rule is none
  @relay = draft
  "OK"
}

// The earlier line may have hung up, or may still be open.
fn Day.call_again(edit self, edit rng: random.Rng, index: Size) {
  for edit seat in @seats {
    if seat.person == index { seat.end_visit("hung_up") }
  }

  Person { ticket, line: earlier, answers, decided, .. } = copy @people[index]
  line = @new_line()
  if rng.below(2) == 0 { transfers.hang_up(edit @relay, earlier) }
  calls.resume(edit @relay, line, ticket, Moment.epoch())
  @people[index] = Person { ticket, line, answers, decided }
  @people[index].retell()
}

fn Day.act_as_person(edit self, edit rng: random.Rng, index: Size) {
  person = copy @people[index]
  if person.is_dropped or rng.below(20) == 0 { return @call_again(edit rng, index) }

  request = match rng.below(12) {
    0 => "STORY"
    1 | 2 => "SAY {pick(edit rng, desk_names)} from-{person.ticket}"
    3 => "{pick(edit rng, ["YES", "NO"])} {rng.below(person.checks + 2)}"
    4..=10 if person.check is not none =>
      "{if rng.below(5) > 0 { "YES" } else { "NO" }} {person.checks}"
    else => "ANSWER {pick(edit rng, answer_names)} {pick(edit rng, values)}"
  }

  parsed = protocol.parse_caller_request(request)
  expect @reply_to(relay => calls.run(edit relay, person.line, parsed))
    == @apply_as_person(index, request)
}

fn Day.act_as_clerk(edit self, edit rng: random.Rng, index: Size) {
  seat = copy @seats[index]
  if rng.below(20) == 0 {
    @hang_up(index)
    expect @dial_in(index, @desks[seat.desk]) == "OK"
    return
  }

  finds = if rng.below(10) == 0 {
    pick(edit rng, ["x", "y", "x y z"]).words().list()
  } else {
    @desks[seat.desk].finds.map(name => name[..])
  }

  findings = finds.map(name => "{name} {pick(edit rng, values)}").join("; ")
  request = match rng.below(if @has_amendments { 25 } else { 20 }) {
    0 => "DROP"
    1 => "NEXT"
    2 | 3 => "SAY from-{seat.line}"
    4..=6 => "LOOKUP {reference_of(@people[rng.below(@people.size)])}"
    7..=10 => "PROPOSE {pick(edit rng, answer_names)} {pick(edit rng, values)}"
    11 => "DECIDE {rng.below(seat.briefing + 2)} {findings}"
    20..=24 => "AMEND {@draw_decision(edit rng, seat.desk)} {findings}"
    else => if seat.person is none { "NEXT" } else { "DECIDE {seat.briefing} {findings}" }
  }

  parsed = protocol.parse_clerk_request(request)
  expect @reply_to(relay => shifts.run(edit relay, seat.line, parsed))
    == @apply_as_clerk(index, request)
}

// Returns a reference and a number, which are usually those of one of the desk's decisions.
fn Day.draw_decision(self, edit rng: random.Rng, desk: Str) -> Text {
  person = @people[rng.below(@people.size)]
  reference = if rng.below(10) == 0 { "0".repeat(32) } else { reference_of(person) }
  number = person.number_at(desk)
  "{reference} {if rng.below(4) == 0 { rng.below(number + 3) } else { number }}"
}

// A desk may need the findings of any that has dialed in.
fn Day.draw_desk(self, edit rng: random.Rng) -> Desk {
  var possible = copy answer_names
  for name, desk in @desks {
    possible.append(desk.finds.map(finding => "{name}.{finding}"))
  }

  var desk = Desk {
    needs: possible.filter(_ => rng.below(3) == 0),
    finds: if rng.below(2) == 0 { ["x"] } else { ["x", "y"] },
  }

  if not @has_skips { return desk }
  for fact in desk.needs.filter(it => it.has('.')) {
    match rng.below(8) {
      0..=2 => desk.optional.push(fact)
      3..=5 => desk.conditions.push((fact, pick(edit rng, values)))
      6 => desk.conditions.append([(fact, "3"), (fact, pick(edit rng, values))])
      else => {}
    }
  }

  desk
}

fn begin_day(edit rng: random.Rng, has_skips: Bool, has_amendments: Bool) -> Day {
  var day = Day { has_skips, has_amendments }
  day.relay.set_roster(desk_names.map(name => name))
  for desk in desk_names {
    day.desks[desk] = day.draw_desk(edit rng)
    for _ in 0..=rng.below(2) {
      day.seats.push(Seat { desk })
      expect day.dial_in(day.seats.size - 1, day.desks[desk]) == "OK"
    }
  }

  for ticket in ["ann", "bo"] {
    line = day.new_line()
    calls.begin(edit day.relay, line, ticket, Moment.epoch())
    day.people.push(Person { ticket, line, owed: ["TICKET {ticket}"] })
  }

  day
}

fn Day.listen_to_everyone(edit self) {
  for index in 0..@people.size { @listen_as_person(index) }
  for index in 0..@seats.size { @listen_as_clerk(index) }
  @check_rules()
}

fn play_day(seed: u64, has_skips: Bool, has_amendments: Bool = false) -> Day {
  var rng = random.new(seed)
  var day = begin_day(edit rng, has_skips, has_amendments)
  day.listen_to_everyone()
  for _ in 0..steps_per_day {
    // On half of the days, the desks keep their declarations.
    if seed % 2 == 1 and rng.below(12) == 0 {
      day.redeclare(edit rng, pick(edit rng, desk_names))
    } else if rng.below(4) == 0 {
      day.act_as_person(edit rng, rng.below(day.people.size))
    } else {
      day.act_as_clerk(edit rng, rng.below(day.seats.size))
    }

    if day.has_circle() { break }
    day.listen_to_everyone()
  }

  day
}

test "the rules hold all day, whatever callers and clerks do" {
  set_time_limit(120s)
  days = List.filled_by(300, seed => play_day(u64(seed), has_skips: false))

  // The days have to reach the cases that matter.
  expect days.sum(day => day.heard.get("EARLIER") else 0) > 1_000
  expect days.count(day => day.people.any(person => person.next_step == ["FINISHED"])) > 100
  for kind in [
    "WAS", "RECHECK", "SUSPENDED", "AGREED", "DECLINED", "END withdrawn", "STANDING undecided",
    "STANDING counts", "STANDING suspended", "STANDING recheck", "SAID", "BYE", "ERR not_needed",
    "ERR stale", "ERR no_visit", "ERR in_visit", "ERR busy", "ERR wrong_findings", "ERR in_use",
    "ERR circular", "ERR finding_needed", "ERR finding_added",
  ] {
    expect days.sum(day => day.heard.get(kind) else 0) > 20
  }
}

test "they hold too when desks say whom they're for" {
  set_time_limit(120s)
  days = List.filled_by(300, seed => play_day(u64(seed), has_skips: true))

  expect days.count(day => day.has_circle()) < 30
  expect days.count(day => day.people.any(person => person.next_step == ["FINISHED"])) > 100
  for kind in ["SKIPPED", "PENDING", "NONE", "STANDING skipped", "END withdrawn"] {
    expect days.sum(day => day.heard.get(kind) else 0) > 100
  }
}

test "they hold too when desks amend their findings" {
  set_time_limit(120s)
  days = List.filled_by(300, seed => play_day(u64(seed), has_skips: true, has_amendments: true))

  expect days.count(day => day.has_circle()) < 30
  for kind in [
    "amended counts",
    "amended recheck",
    "amended suspended",
    "amended skipped",
    "amended at the same desk",
    "amended while away",
    "amended too late",
    "DECISION",
    "ERR undecided",
    "ERR no_such_story",
  ] {
    expect days.sum(day => day.heard.get(kind) else 0) > 20
  }
}
