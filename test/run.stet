// Checks the built relay for what a simulation can't show: real sockets, a crowd of callers, the
// largest declarations and values, a real kill, a relay that's full, and amendments and a changed
// WHEN for a crowd.
//
// This runs in an empty folder, with the program's path in PROGRAM and a free port in PORT.
import exec
import net
import settings
import tasks
import server/listener
import /src/tickets { reference_for }

const crowd_size = 200
const few_files = 256

// Each of these desks needs a finding from the one before.
const chain: List<Setting> = ["intake", "grant", "supply"]

// How many facts each desk needs and finds, and how long each value is.
data Sizes { needs: Size, findings: Size, value: Size }

const usual = Sizes { needs: 3, findings: 1, value: 8 }
const largest = Sizes { needs: 64, findings: 16, value: 400 }

// A name of the greatest length.
fn name(kind: Str, number: Int) -> Text { "{kind}-{number}-".pad_end(32, 'x') }

fn finding_of(desk: Str, number: Int = 0) -> Text { "{desk}.{name("finding", number)}" }

// ## The relay

fn token(desk: Setting) -> Setting { "the-test-token-of-{desk}" }

fn start_relay(
  port: net.Port,
  data: Setting,
  limits: List<exec.ResourceLimit> = [],
  desks: [Setting] = chain,
) -> exec.Child {
  var listed: Setting = ""
  for desk in desks {
    entry: Setting = "{desk}:{token(desk)}"
    listed = if listed == "" { entry } else { "{listed},{entry}" }
  }

  program = Env.get("PROGRAM") else panic("PROGRAM isn't set")
  variables = [
    exec.EnvVar { name: "DESKS", value: listed },
    exec.EnvVar { name: "DATA", value: data },
  ]
  command = exec.any_program(program, ["--listen", "127.0.0.1:{port}"])
  :started(relay) = exec.start(command, exec.Start {
    output: :pipe,
    error: :inherit,
    settings: variables,
    limits,
  }) else panic("the relay didn't start")

  if Exec.stream(relay, :output)?.next() is none { panic("the relay didn't start") }
  relay
}

// ## Connections

// A caller or a clerk. Dropping it hangs up.
type Client { connection: listener.Connection, socket: net.Conn }

fn connect(port: net.Port, timeout: Duration = 60s) -> Client {
  socket = net.connect("127.0.0.1", port)
  Client { connection: listener.wrap_outgoing(socket.id(), timeout), socket }
}

fn Client.send(edit self, line: Str) { @connection.send("{line}\n") }

fn Client.any_line(edit self) -> Text { @connection.read_line(8_192).utf8_lossy() }

// Panics at a refusal or a goodbye.
fn Client.next_line(edit self) -> Text {
  line = @any_line()
  if is_rejection(line) { panic("the relay sent {line}") }
  line
}

fn is_rejection(line: Str) -> Bool { line.starts_with("ERR") or line.starts_with("BYE") }

// Sends a first line, and returns the client if it's accepted.
fn try_greeting(port: net.Port, greeting: Str) -> Client? {
  var client = connect(port)
  client.send(greeting)
  loop {
    line = client.any_line()
    if line == "OK" { return client }
    if is_rejection(line) { return none }
  }
}

// ## Clerks

fn findings_of(sizes: Sizes, letter: Str) -> Text {
  List
    .filled_by(sizes.findings, i => "{name("finding", i)} {letter.repeat(sizes.value)}")
    .join("; ")
}

fn declare(port: net.Port, desk: Setting, needs: [Text], sizes: Sizes, ending: Str = "") -> Client {
  finds = List.filled_by(sizes.findings, i => name("finding", i))

  var clerk = connect(port)
  clerk.send("DESK {token(desk)} NEEDS {needs.join(" ")} FINDS {finds.join(" ")}{ending}")
  if clerk.next_line() != "OK" { panic("desk {desk} was refused") }
  clerk
}

// Dials in at one of the desks in the chain.
fn dial_in(port: net.Port, desk: Setting, sizes: Sizes) -> Client {
  var needs = List.filled_by(sizes.needs, i => name("{desk}-answer", i))
  if chain.find(desk) is some(at) and at > 0 { needs[0] = finding_of(chain[at - 1]) }
  declare(port, desk, needs, sizes)
}

// The clerk always finds the same, and returns after the given number of visits.
fn work_at_desk(edit clerk: Client, sizes: Sizes, visits: Size) {
  findings = findings_of(sizes, "f")
  for _ in 0..visits {
    clerk.send("NEXT")
    var line = ""
    while not line.starts_with("PROCEED ") { line = clerk.next_line() }
    clerk.send("DECIDE {line.trim_prefix("PROCEED ")} {findings}")
    while line != "END decided" { line = clerk.next_line() }
  }
}

fn amend(edit clerk: Client, ticket: Str, number: Size, findings: Str) {
  clerk.send("AMEND {Text(reference_for(ticket))} {number} {findings}")
  if clerk.next_line() != "OK" { panic("an amendment was refused") }
}

fn check_decision(edit clerk: Client, ticket: Str, number: Size, findings: Str) {
  clerk.send("LOOKUP {Text(reference_for(ticket))}")
  by_name = findings.split_text("; ").map(it => "{it}").sorted().join("; ")
  for line in ["DECISION {number} {by_name}", "STANDING counts", "OK"] {
    if clerk.next_line() != line { panic("LOOKUP didn't give the amended decision") }
  }
}

// ## Callers

// Returns the ticket.
fn begin_story(edit caller: Client) -> Text {
  caller.send("CALL")
  "{caller.next_line().trim_prefix("TICKET ")}"
}

// Answers every question until the line `last` arrives. Returns the number of transfers.
fn follow_until(edit caller: Client, sizes: Sizes, last: Str) -> Int {
  var transfers = 0
  loop {
    line = caller.next_line()
    if line == last { return transfers }
    match line.words().list() {
      ["ASK", question] => caller.send("ANSWER {question} {"a".repeat(sizes.value)}")
      ["CHECK", number, ..] => caller.send("YES {number}")
      ["TRANSFER", _] => transfers += 1
      else => {}
    }
  }
}

// Goes through the chain, and then corrects an answer that intake used. Returns the ticket.
fn call(port: net.Port, sizes: Sizes) -> Text {
  var caller = connect(port)
  ticket = begin_story(edit caller)
  if follow_until(edit caller, sizes, "FINISHED") != chain.size { panic("a desk wasn't seen once") }

  caller.send("ANSWER {name("intake-answer", 0)} corrected")
  if follow_until(edit caller, sizes, "FINISHED") != 1 { panic("the correction took extra visits") }
  ticket
}

// Begins a story, hangs up, and returns the ticket.
fn get_ticket(port: net.Port) -> Text {
  var caller = connect(port)
  ticket = begin_story(edit caller)
  while caller.next_line() != "OK" {}
  ticket
}

fn check_still_finished(port: net.Port, ticket: Str) {
  var caller = connect(port)
  caller.send("RESUME {ticket}")
  loop {
    line = caller.next_line()
    if line == "FINISHED" { return }
    if line == "OK" { panic("part of a story was lost") }
  }
}

// ## The checks

fn check_day(port: net.Port, data: Setting, sizes: Sizes, callers: Size) {
  relay = start_relay(port, data)
  var clerks = chain.map(desk => dial_in(port, desk, sizes))
  (_, tickets) = tasks.all(
    () => tasks.each(edit clerks, (at, clerk) => {
      visits = if chain[at] == "intake" { 2 * callers } else { callers }
      work_at_desk(edit clerk, sizes, visits)
    }),
    () => tasks.map_index(callers, _ => call(port, sizes)),
  )

  _ = exec.stop(relay, :kill, 10s)
  restarted = start_relay(port, data)
  for ticket in tickets { check_still_finished(port, ticket) }
  if exec.stop(restarted, :term, 10s) is not :exited(0) { panic("the relay didn't stop cleanly") }
  check_amendments(port, data, sizes, tickets)
}

// Intake amends every story while its caller is away, and the relay is killed. Each caller comes
// back to a recheck, and finishes with no visit when intake amends its findings back.
fn check_amendments(port: net.Port, data: Setting, sizes: Sizes, finished: [Text]) {
  relay = start_relay(port, data)
  var intake = dial_in(port, "intake", sizes)
  for ticket in finished { amend(edit intake, ticket, 2, findings_of(sizes, "g")) }
  _ = exec.stop(relay, :kill, 10s)

  restarted = start_relay(port, data)
  _ = tasks.map(finished, max_tasks: 20, ticket => {
    var caller = connect(port)
    caller.send("RESUME {ticket}")
    _ = follow_until(edit caller, sizes, "WAIT grant")
    var clerk = dial_in(port, "intake", sizes)
    check_decision(edit clerk, ticket, 3, findings_of(sizes, "g"))
    amend(edit clerk, ticket, 3, findings_of(sizes, "f"))
    if follow_until(edit caller, sizes, "FINISHED") != 0 { panic("an amendment took a visit") }
  })

  _ = exec.stop(restarted, :kill, 10s)
}

// Callers on hold are waiting for clerks, so nobody without a token may keep the clerks out. Such
// a person can hold a connection by calling, by coming back or by saying nothing.
fn check_full_relay(port: net.Port) {
  limit = exec.ResourceLimit { resource: :files, soft: few_files, hard: few_files }
  relay = start_relay(port, "full", [limit])

  // There are more of these than fit at once, so this also shows that hanging up makes room.
  tickets = List.filled_by(few_files, _ => get_ticket(port))

  var on_hold = List<Client>()
  while try_greeting(port, "CALL") is some(caller) { on_hold.push(caller) }
  if on_hold.size < few_files / 4 { panic("only {on_hold.size} callers got in") }
  for ticket in tickets {
    if try_greeting(port, "RESUME {ticket}") is some(caller) { on_hold.push(caller) }
  }

  for _ in 0..few_files / 4 { on_hold.push(connect(port)) }
  _ = tasks.sleep(6s)  // A silent connection has 5 s before it can lose its place.

  _ = chain.map(desk => dial_in(port, desk, usual))
  _ = exec.stop(relay, :kill, 10s)
}

// The longest WHEN there is. Only its last value can be one that intake finds.
fn longest_when(last: Str) -> Text {
  values = List.filled_by(15, i => "{i}".pad_end(400, 'v')) + [last.repeat(400)]
  " WHEN {values.map(value => "{finding_of("intake")} {value}").join("; ")}"
}

// Callers see intake and the desks that are for them, skip the rest, and end at pay, which gets
// NONE for all 64 of its needs. Then a new desk's WHEN rules them out. Their stories come to more
// than the store's usual 64 MiB a change.
fn check_skips(port: net.Port) {
  callers = 260
  seen: List<Setting> = ["rent", "water", "power", "food", "health", "debt", "advice"]
  skipped: List<Setting> = ["gas", "oil", "wood", "coal"]
  relay = start_relay(port, "skips", desks: seen + skipped + ["intake", "pay", "new"])

  answers = List.filled_by(largest.needs, i => "a{i}")
  needs = answers[1..] + [finding_of("intake")]
  optional =
    skipped.flat_map(desk => List.filled_by(largest.findings, i => "{finding_of(desk, i)}?"))
  for_these_callers = longest_when("f")
  for_others = longest_when("g")

  var clerks: List<Client> = [declare(port, "intake", answers, largest)]
  for desk in seen {
    clerks.push(declare(port, desk, needs, largest, for_these_callers))
  }

  for desk in skipped { _ = declare(port, desk, needs, largest, for_others) }
  clerks.push(declare(port, "pay", optional, largest))

  visits = clerks.size
  (_, crowd) = tasks.all(
    () => tasks.each(edit clerks, (_, clerk) => work_at_desk(edit clerk, largest, visits: callers)),
    () => tasks.map_index(callers, _ => {
      var caller = connect(port, timeout: 120s)
      _ = begin_story(edit caller)
      if follow_until(edit caller, largest, "STALLED new") != visits {
        panic("a caller didn't see just the desks that apply")
      }

      caller
    }),
  )

  _ = declare(port, "new", needs, largest, for_others)
  var on_hold = take crowd
  for edit caller in on_hold {
    if caller.next_line() != "SKIPPED new" or caller.next_line() != "FINISHED" {
      panic("a caller wasn't told of the skip")
    }
  }

  _ = exec.stop(relay, :kill, 10s)
}

fn main() {
  port = settings.port("PORT") else panic("PORT isn't set")
  check_day(port, "crowd", usual, crowd_size)
  check_day(port, "largest", largest, callers: 1)
  check_full_relay(port)
  check_skips(port)
}
