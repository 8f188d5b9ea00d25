// Checks the built relay for what a simulation can't show: real sockets, a crowd of callers, the
// largest declarations and values, a real kill, a relay that's full, and amendments and a changed
// WHEN for a crowd.
//
// This runs in an empty folder, with the program's path in PROGRAM and a free port in PORT.
import exec
import net
import settings
import tasks
import server/listener
import /src/tickets { reference_for }

const desk_count = 3

const desk_tokens: Setting =
  "d0:token-of-desk-number-0,d1:token-of-desk-number-1,d2:token-of-desk-number-2"

const crowd_size = 200
const few_files = 256

// How many facts each desk needs and finds, and how long each value is.
data Sizes { needs: Size, findings: Size, value: Size }

const usual = Sizes { needs: 3, findings: 1, value: 8 }
const largest = Sizes { needs: 64, findings: 16, value: 400 }

fn token(desk: Int) -> Text { "token-of-desk-number-{desk}" }

// A name of the greatest length.
fn name(kind: Str, number: Int) -> Text { "{kind}-{number}-".pad_end(32, 'x') }

fn start_relay(
  port: net.Port,
  data: Setting,
  limits: List<exec.ResourceLimit> = [],
  desks: Setting = desk_tokens,
) -> exec.Child {
  program = Env.get("PROGRAM") else panic("PROGRAM isn't set")
  variables = [
    exec.EnvVar { name: "DESKS", value: desks },
    exec.EnvVar { name: "DATA", value: data },
  ]
  command = exec.any_program(program, ["--listen", "127.0.0.1:{port}"])
  :started(relay) = exec.start(command, exec.Start {
    output: :pipe,
    error: :inherit,
    settings: variables,
    limits,
  }) else panic("the relay didn't start")

  if Exec.stream(relay, :output)?.next() is none { panic("the relay didn't start") }
  relay
}

fn next_line(edit connection: listener.Connection) -> Text {
  line = connection.read_line(8_192).utf8_lossy()
  if line.starts_with("ERR") or line.starts_with("BYE") { panic("the relay sent {line}") }
  line
}

fn findings_of(sizes: Sizes, letter: Str) -> Text {
  List
    .filled_by(sizes.findings, i => "{name("finding", i)} {letter.repeat(sizes.value)}")
    .join("; ")
}

// Each desk needs a finding from the one before, and always finds the same. It returns after the
// given number of visits.
fn work_at_desk(socket: net.Conn, sizes: Sizes, visits: Size) {
  var connection = listener.wrap_outgoing(socket.id(), 60s)
  findings = findings_of(sizes, "f")
  for _ in 0..visits {
    connection.send("NEXT\n")
    var line = ""
    while not line.starts_with("PROCEED ") { line = next_line(edit connection) }
    connection.send("DECIDE {line.trim_prefix("PROCEED ")} {findings}\n")
    while line != "END decided" { line = next_line(edit connection) }
  }
}

fn dial_in(port: net.Port, desk: Int, sizes: Sizes) -> net.Conn {
  var needs = List.filled_by(sizes.needs, i => name("answer-{desk}", i))
  if desk > 0 { needs[0] = "d{desk - 1}.{name("finding", 0)}" }
  declare(port, desk, needs, sizes)
}

fn declare(port: net.Port, desk: Int, needs: [Text], sizes: Sizes, ending: Str = "") -> net.Conn {
  finds = List.filled_by(sizes.findings, i => name("finding", i))

  socket = net.connect("127.0.0.1", port)
  socket.add("DESK {token(desk)} NEEDS {needs.join(" ")} FINDS {finds.join(" ")}{ending}\n".bytes)
  if (socket.next() else []) != "OK\n" { panic("desk {desk} was refused") }
  socket
}

// Answers every question, and then corrects an answer that the first desk used. Returns the ticket.
fn call(port: net.Port, sizes: Sizes) -> Text {
  socket = net.connect("127.0.0.1", port)
  var connection = listener.wrap_outgoing(socket.id(), 60s)
  connection.send("CALL\n")
  ticket = "{next_line(edit connection).trim_prefix("TICKET ")}"

  if follow_until(edit connection, sizes, "FINISHED") != desk_count {
    panic("a desk wasn't seen once")
  }

  connection.send("ANSWER {name("answer-0", 0)} corrected\n")
  if follow_until(edit connection, sizes, "FINISHED") != 1 {
    panic("the correction took extra visits")
  }

  ticket
}

// Returns the number of transfers.
fn follow_until(edit connection: listener.Connection, sizes: Sizes, last: Str) -> Int {
  var transfers = 0
  loop {
    line = next_line(edit connection)
    if line == last { return transfers }
    match line.words().list() {
      ["ASK", question] => connection.send("ANSWER {question} {"a".repeat(sizes.value)}\n")
      ["CHECK", number, ..] => connection.send("YES {number}\n")
      ["TRANSFER", _] => transfers += 1
      else => {}
    }
  }
}

fn check_still_finished(port: net.Port, ticket: Str) {
  socket = net.connect("127.0.0.1", port)
  var connection = listener.wrap_outgoing(socket.id(), 60s)
  connection.send("RESUME {ticket}\n")
  loop {
    line = next_line(edit connection)
    if line == "FINISHED" { return }
    if line == "OK" { panic("part of a story was lost") }
  }
}

fn amend(desk: net.Conn, ticket: Str, number: Size, findings: Str) {
  desk.add("AMEND {Text(reference_for(ticket))} {number} {findings}\n".bytes)
  if (desk.next() else []) != "OK\n" { panic("an amendment was refused") }
}

fn check_decision(desk: net.Conn, ticket: Str, number: Size, findings: Str) {
  var connection = listener.wrap_outgoing(desk.id(), 60s)
  connection.send("LOOKUP {Text(reference_for(ticket))}\n")
  by_name = findings.split_text("; ").map(it => "{it}").sorted().join("; ")
  for line in ["DECISION {number} {by_name}", "STANDING counts", "OK"] {
    if next_line(edit connection) != line { panic("LOOKUP didn't give the amended decision") }
  }
}

// The first desk amends every story while its caller is away, and the relay is killed. Each caller
// comes back to a recheck, and finishes with no visit when the desk amends its findings back.
fn check_amendments(port: net.Port, data: Setting, sizes: Sizes, finished: [Text]) {
  relay = start_relay(port, data)
  desk = dial_in(port, 0, sizes)
  for ticket in finished { amend(desk, ticket, 2, findings_of(sizes, "g")) }
  _ = exec.stop(relay, :kill, 10s)

  restarted = start_relay(port, data)
  _ = tasks.map(finished, max_tasks: 20, ticket => {
    socket = net.connect("127.0.0.1", port)
    var connection = listener.wrap_outgoing(socket.id(), 60s)
    connection.send("RESUME {ticket}\n")
    _ = follow_until(edit connection, sizes, "WAIT d1")
    clerk = dial_in(port, 0, sizes)
    check_decision(clerk, ticket, 3, findings_of(sizes, "g"))
    amend(clerk, ticket, 3, findings_of(sizes, "f"))
    if follow_until(edit connection, sizes, "FINISHED") != 0 { panic("an amendment took a visit") }
  })

  _ = exec.stop(restarted, :kill, 10s)
}

fn check_day(port: net.Port, data: Setting, sizes: Sizes, callers: Size) {
  relay = start_relay(port, data)
  desks = List.filled_by(desk_count, desk => dial_in(port, desk, sizes))
  (tickets, _) = tasks.all(
    () => tasks.map_index(callers, _ => call(port, sizes)),
    () => tasks.map_index(desk_count, desk => {
      work_at_desk(desks[desk], sizes, visits: if desk == 0 { 2 * callers } else { callers })
    }),
  )

  _ = exec.stop(relay, :kill, 10s)
  restarted = start_relay(port, data)
  for ticket in tickets { check_still_finished(port, ticket) }
  if exec.stop(restarted, :term, 10s) is not :exited(0) { panic("the relay didn't stop cleanly") }
  check_amendments(port, data, sizes, tickets)
}

// Sends a first line, and returns the connection if it's accepted.
fn try_greeting(port: net.Port, greeting: Str) -> net.Conn? {
  socket = net.connect("127.0.0.1", port)
  var connection = listener.wrap_outgoing(socket.id(), 60s)
  connection.send("{greeting}\n")
  loop {
    line = connection.read_line(8_192).utf8_lossy()
    if line == "OK" { return socket }
    if line.starts_with("ERR") or line.starts_with("BYE") { return none }
  }
}

// Begins a story, hangs up, and returns the ticket.
fn get_ticket(port: net.Port) -> Text {
  socket = net.connect("127.0.0.1", port)
  var connection = listener.wrap_outgoing(socket.id(), 60s)
  connection.send("CALL\n")
  ticket = "{next_line(edit connection).trim_prefix("TICKET ")}"
  while next_line(edit connection) != "OK" {}
  ticket
}

// Callers on hold are waiting for clerks, so nobody without a token may keep the clerks out. Such
// a person can hold a connection by calling, by coming back or by saying nothing.
fn check_full_relay(port: net.Port) {
  limit = exec.ResourceLimit { resource: :files, soft: few_files, hard: few_files }
  relay = start_relay(port, "full", [limit])

  // There are more of these than fit at once, so this also shows that hanging up makes room.
  tickets = List.filled_by(few_files, _ => get_ticket(port))

  var on_hold = List<net.Conn>()
  while try_greeting(port, "CALL") is some(socket) { on_hold.push(socket) }
  if on_hold.size < few_files / 4 { panic("only {on_hold.size} callers got in") }
  for ticket in tickets {
    if try_greeting(port, "RESUME {ticket}") is some(socket) { on_hold.push(socket) }
  }

  for _ in 0..few_files / 4 { on_hold.push(net.connect("127.0.0.1", port)) }
  _ = tasks.sleep(6s)  // A silent connection has 5 s before it can lose its place.

  _ = List.filled_by(desk_count, desk => dial_in(port, desk, usual))
  _ = exec.stop(relay, :kill, 10s)
}

// The longest WHEN there is. Only its last value can be one that d0 finds.
fn longest_when(last: Str) -> Text {
  values = List.filled_by(15, i => "{i}".pad_end(400, 'v')) + [last.repeat(400)]
  " WHEN {values.map(value => "d0.{name("finding", 0)} {value}").join("; ")}"
}

// Callers see eight desks, skip four, and end at one that gets NONE for all 64 of its needs. Then a
// new desk's WHEN rules them out. Their stories come to more than the store's usual 64 MiB a
// change.
fn check_skips(port: net.Port) {
  callers = 260
  var listed = copy desk_tokens
  numbers: List<Setting> = ["3", "4", "5", "6", "7", "8", "9", "10", "11", "12", "13"]
  for desk in numbers { listed = "{listed},d{desk}:token-of-desk-number-{desk}" }

  relay = start_relay(port, "skips", desks: listed)
  answers = List.filled_by(64, i => "a{i}")
  needs = answers[1..] + ["d0.{name("finding", 0)}"]
  optional = List.filled_by(64, i => "d{8 + i / 16}.{name("finding", i % 16)}?")

  var staffed: List<net.Conn> = [declare(port, 0, answers, largest)]
  for desk in 1..8 {
    staffed.push(declare(port, desk, needs, largest, longest_when("f")))
  }

  for desk in 8..12 { _ = declare(port, desk, needs, largest, longest_when("g")) }
  staffed.push(declare(port, 12, optional, largest))

  sockets = List.filled_by(callers, _ => net.connect("127.0.0.1", port))
  var connections = sockets.map(socket => listener.wrap_outgoing(socket.id(), 120s))
  _ = tasks.all(
    () => tasks.each(edit connections, (_, connection) => {
      connection.send("CALL\n")
      if follow_until(edit connection, largest, "STALLED d13") != staffed.size {
        panic("a caller didn't see just the desks that apply")
      }
    }),
    () => tasks.map_index(staffed.size, i => work_at_desk(staffed[i], largest, visits: callers)),
  )

  _ = declare(port, 13, needs, largest, longest_when("g"))
  for edit connection in connections {
    if next_line(edit connection) != "SKIPPED d13" or next_line(edit connection) != "FINISHED" {
      panic("a caller wasn't told of the skip")
    }
  }

  _ = exec.stop(relay, :kill, 10s)
}

fn main() {
  port = settings.port("PORT") else panic("PORT isn't set")
  check_day(port, "crowd", usual, crowd_size)
  check_day(port, "largest", largest, callers: 1)
  check_full_relay(port)
  check_skips(port)
}
