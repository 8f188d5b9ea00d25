// What callers and clerks do in a scene. A connection is known by a name, such as `ann`, and stays
// open until it's closed. A desk's usual clerk is on the connection that has the desk's name.
import server/scenarios { close, day, move_clock, power_loss, start, wait, write_bytes }
import /src/main { with_relay }
import /src/tickets

// ## Connections

// Sends a request, and returns the lines that arrive.
pub fn send(connection: Str, request: Str) -> List<Text> { exchange(connection, "{request}\n") }

pub fn receive(connection: Str) -> List<Text> { exchange(connection, "") }

pub fn exchange(connection: Str, text: Str) -> List<Text> {
  write_bytes(connection, text, 2s).bytes().utf8_lossy().lines().map(line => "{line}")
}

// Notices about different desks may come in any order, and then comes the rest.
pub fn expect_news(heard: [Text], news: [Text], rest: [Text]) {
  expect heard.first_items(news.size).sorted() == news.sorted()
  expect heard[news.size..] == rest
}

// ## Callers

// Begins a story, and returns its ticket.
pub fn call(connection: Str) -> Text {
  lines = send(connection, "CALL")
  expect lines.last() == "OK"
  lines[0].strip_prefix("TICKET ") else panic("no ticket")
}

// Gives an answer and confirms it. Returns the lines that follow ANSWERED.
pub fn tell(connection: Str, answer: Str) -> List<Text> {
  read_back = send(connection, "ANSWER {answer}")
  number = read_back[0].words().get(1) else panic("no number")
  expect read_back == ["CHECK {number} {answer}", "OK"]

  lines = send(connection, "YES {number}")
  expect lines[0] == "ANSWERED {answer}"
  copy lines[1..]
}

// ## Desks

pub data Desk { name: Text, declaration: Text }

fn token_of(desk: Str) -> Text { "{desk}-0123456789ab" }

pub fn desks_setting(names: [Text]) -> Text {
  "DESKS={names.map(desk => "{desk}:{token_of(desk)}").join(",")}"
}

// Runs the scene on a new relay, once a clerk has dialed in at each of these desks.
pub fn with_desks(desks: [Desk], scene: fn()) {
  with_relay(desks.map(desk => desk.name), () => {
    staff(desks)
    scene()
  })
}

pub fn staff(desks: [Desk]) {
  for desk in desks { declare(desk.name, desk.declaration) }
}

// The desk's usual clerk dials in, after hanging up if they were on the line.
pub fn declare(desk: Str, declaration: Str, reply: Str = "OK") {
  _ = receive(desk)  // This opens the connection if there's none yet, so that it can be closed.
  close(desk)
  expect dial_in(desk, desk, declaration) == [reply]
}

pub fn dial_in(connection: Str, desk: Str, declaration: Str) -> List<Text> {
  send(connection, "DESK {token_of(desk)} {declaration}")
}

pub fn reference_of(ticket: Str) -> Text { Text(tickets.reference_for(ticket)) }

pub fn visit_line(ticket: Str) -> Text { "VISIT {reference_of(ticket)}" }

// Has a clerk take the next caller, and decide at once.
pub fn serve_next(clerk: Str, findings: Str) {
  lines = send(clerk, "NEXT")
  briefing = lines[lines.size - 2].strip_prefix("PROCEED ") else panic("nobody was waiting")
  expect send(clerk, "DECIDE {briefing} {findings}") == ["END decided", "OK"]
}

// `rest` is the number and the findings.
pub fn amend(clerk: Str, ticket: Str, rest: Str) -> List<Text> {
  send(clerk, "AMEND {reference_of(ticket)} {rest}")
}

pub fn look_up(clerk: Str, ticket: Str) -> List<Text> {
  send(clerk, "LOOKUP {reference_of(ticket)}")
}

// Returns just the word that follows STANDING.
pub fn standing(clerk: Str, ticket: Str) -> Text {
  lines = look_up(clerk, ticket)
  lines[lines.size - 2].trim_prefix("STANDING ")
}

// ## The relay

// The power fails, and the relay starts again with any settings that have changed.
pub fn crash_and_restart(settings: [Text] = []) {
  power_loss()
  start(settings)
}

pub fn let_days_pass(days: Int) {
  move_clock(day * days)
  wait(1h, jumps: 10)
}
