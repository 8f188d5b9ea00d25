// Handles one connection. A request gets its reply only once its change is on disk.
import error
import net
import server/auth_throttle
import server/config
import server/listener
import server/rate
import server/rules
import ./calls
import ./facts { Name }
import ./lines { LineId, Lines }
import ./protocol
import ./refusal { Refusal }
import ./shifts
import ./state { database, State }
import ./tickets
import ./transfers

pub const options: listener.Options = listener.Options {
  read_timeout: 60s,
  request_read_timeout: 60s,
  shutdown_timeout: 4s,
  files_per_connection: 0,
}

// This is for each address. It's generous, since a whole help line may call through one gateway.
const new_stories = rate.Rate { name: "new stories", n: 1_000, per: 1h }

type Role = caller | clerk

// The store failed, and the last change may or may not have been saved.
type StoreDown {}

pub fn handle_connection(edit connection: listener.Connection, tokens: config.Tokens) {
  connection.mark_idle()
  greeting = connection.read_line(protocol.max_line_size)
  line = lines.open()

  converse(edit connection, line.id, greeting, tokens) catch StoreDown(_) {
    connection.send("BYE down\n")
  }
}

fn converse(
  edit connection: listener.Connection,
  line: LineId,
  greeting: [u8],
  tokens: config.Tokens,
) {
  // A client whose first line is refused may be guessing, or speaking some other protocol.
  role = greet(connection, line, greeting, tokens) catch Refusal(reason) {
    return connection.send("ERR {reason.name}\n")
  }

  // People on hold say nothing for a long time. TCP keepalive drops a line that has gone dead.
  connection.idle_timeout = forever

  // A reply follows the notices that its request caused, so it marks the end of them.
  var reply: Text = "OK\n"
  loop {
    if database.state().has_output(line) {
      output = change(state => state.take_output(line)) catch Refusal(_) { fail StoreDown {} }
      connection.send("{output.lines.join("\n")}\n")
      if output.is_last { return }
    }

    connection.send(replace(edit reply, ""))
    connection.mark_idle()
    request = next_request(edit connection, line) else continue
    reply = answer(role, line, request)
  }
}

// Returns none if there's something to send first.
fn next_request(edit connection: listener.Connection, line: LineId) -> List<u8>? {
  news = database.watch(state => state.has_output(line)) catch _ { fail StoreDown {} }
  connection.read_line_or(protocol.max_line_size, news.key, () => news.is_due())
}

fn greet(
  connection: listener.Connection,
  line: LineId,
  greeting: [u8],
  tokens: config.Tokens,
) -> Role {
  now = Clock.now()
  request = protocol.parse_greeting(greeting)
  if request is not :desk(_, _) and not Lines.admit_caller(line) { fail Refusal.try_later }

  match request {
    :call => {
      if not rate.spend(new_stories, "{connection.source()}", 1) { fail Refusal.try_later }
      ticket = tickets.new_ticket()
      change(state => calls.begin(edit state, line, ticket, now))
    }
    :resume(ticket) => change(state => calls.resume(edit state, line, ticket, now))
    :desk(token, declaration) => {
      desk = desk_with_token(connection.socket, token, tokens)
      change(state => shifts.begin(edit state, line, desk, declaration))

      return :clerk
    }
  }

  :caller
}

fn answer(role: Role, line: LineId, text: [u8]) -> Text {
  run_request(role, line, text) catch Refusal(reason) { return "ERR {reason.name}\n" }
  "OK\n"
}

fn run_request(role: Role, line: LineId, text: [u8]) {
  match role {
    :caller => {
      request = protocol.parse_caller_request(text)
      change(state => calls.run(edit state, line, request))
    }
    :clerk => {
      request = protocol.parse_clerk_request(text)
      change(state => shifts.run(edit state, line, request))
    }
  }
}

fn desk_with_token(socket: net.Conn, token: Str, tokens: config.Tokens) -> Name {
  match auth_throttle.verify_token_text(socket, token, tokens) {
    :valid(name) => Name.of(name) else panic("main checked the desks' names")
    :invalid => fail Refusal.token
    :try_later => fail Refusal.try_later
  }
}

// Runs `apply` on a draft of the State, and waits until its edits are on disk.
fn change<T: Copy + Owned>(apply: pure fn(edit State) -> T fails Refusal uses nothing) -> T {
  database.change(rules.no_caller(), (state, _) => apply(edit state)) catch error.Error(failure) {
    Log.line("can't save a change: {failure}")
    if failure.had_no_effect() { fail Refusal.try_later }
    fail StoreDown {}
  }
}

// Takes the people whose connections have ended out of the State. Runs until it's canceled.
pub fn release_ended_lines() {
  lines.release_ended(ended => {
    database.change(rules.no_caller(), (state, tx) => {
      // This may add a few notices, but refusing it would leave people talking to nobody.
      tx.allow_when_full()
      transfers.hang_up_all(edit state, ended)
    }) catch failure {
      Log.line("can't release the lines that have ended: {failure}")
      return false
    }

    true
  })
}

pub fn send_goodbye(socket: net.Conn, reason: listener.EndReason) {
  word = match reason {
    :full => "full"
    :idle => "idle"
    :too_long => "too_long"
    :draining => "shutdown"
    :stopped(_) | :closed | :aborted => return
  }

  _ = Net.write(socket, "BYE {word}\n")
}
