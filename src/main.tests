// These tests run the real main on a simulated network, disk and clock.
import server/scenarios { power_loss, start, write_bytes }

with scenarios

const desks = "DESKS=intake:intake-0123456789ab,grant:grant-0123456789ab,supply:supply-0123456789ab"

fn with_relay(scenario: fn()) {
  scenarios.run(main, settings: ["--listen", "127.0.0.1:8090", desks], scenario)
}

// Sends a request on the named connection, which stays open, and returns the lines that arrive.
fn send(connection: Str, request: Str) -> List<Text> { exchange(connection, "{request}\n") }

fn receive(connection: Str) -> List<Text> { exchange(connection, "") }

fn exchange(connection: Str, text: Str) -> List<Text> {
  write_bytes(connection, text, 2s).bytes().utf8_lossy().lines().map(line => "{line}")
}

fn dial_in(connection: Str, desk: Str, declaration: Str) -> List<Text> {
  send(connection, "DESK {desk}-0123456789ab {declaration}")
}

// Begins a story, and returns its ticket.
fn call(connection: Str) -> Text {
  lines = send(connection, "CALL")
  expect lines.last() == "OK"
  lines[0].strip_prefix("TICKET ") else panic("no ticket")
}

// Gives an answer and confirms it. Returns the lines that follow ANSWERED.
fn tell(connection: Str, answer: Str) -> List<Text> {
  read_back = send(connection, "ANSWER {answer}")
  number = read_back[0].words().get(1) else panic("no number")
  expect read_back == ["CHECK {number} {answer}", "OK"]

  lines = send(connection, "YES {number}")
  expect lines[0] == "ANSWERED {answer}"
  copy lines[1..]
}

test "a desk needs its token" {
  with_relay(() => {
    reply = write_bytes("stranger", "DESK guess NEEDS income FINDS band\n", 1s)
    expect reply.bytes() == "ERR token\n"
    expect reply.is_closed()
  })
}

test "a declaration survives a power failure" {
  with_relay(() => {
    expect dial_in("early", "grant", "NEEDS intake.band FINDS amount") == ["ERR no_such_finding"]
    expect dial_in("intake", "intake", "NEEDS income FINDS band") == ["OK"]
    power_loss()
    start([])
    expect dial_in("grant", "grant", "NEEDS intake.band FINDS amount") == ["OK"]
  })
}

test "an answer is kept only once it's confirmed" {
  with_relay(() => {
    _ = dial_in("intake", "intake", "NEEDS income rent FINDS band")
    ticket = call("ann")
    expect send("ann", "ANSWER religion none") == ["ERR not_needed"]
    expect send("ann", "ANSWER income 90") == ["CHECK 1 income 90", "OK"]
    expect send("ann", "NO 1") == ["ASK income", "OK"]
    expect send("ann", "YES 1") == ["ERR stale"]
    expect send("ann", "ANSWER income 99") == ["CHECK 2 income 99", "OK"]
    expect send("ann", "ANSWER income 900") == ["CHECK 3 income 900", "OK"]
    expect send("ann", "YES 2") == ["ERR stale"]
    expect send("ann", "YES 3") == ["ANSWERED income 900", "ASK rent", "OK"]
    expect send("ann", "ANSWER rent 400") == ["CHECK 4 rent 400", "OK"]

    power_loss()
    start([])
    expect send("ann-again", "RESUME {ticket}") == ["ANSWERED income 900", "ASK rent", "OK"]
  })
}

test "a ticket opens its own story, and cuts off the line that had it" {
  with_relay(() => {
    _ = dial_in("intake", "intake", "NEEDS income rent FINDS band")
    ticket = call("ann")
    _ = call("bo")
    _ = tell("ann", "income 900")
    _ = tell("bo", "income 70")
    expect send("stranger", "RESUME {"0".repeat(32)}") == ["ERR ticket"]
    expect send("ann-again", "RESUME {ticket}") == ["ANSWERED income 900", "ASK rent", "OK"]

    goodbye = write_bytes("ann", "", 1s)
    expect goodbye.bytes() == "BYE replaced\n"
    expect goodbye.is_closed()
  })
}

test "a caller who is early waits for the desks to dial in" {
  with_relay(() => {
    expect send("ann", "CALL")[1..] == ["STALLED grant intake supply", "OK"]
    _ = dial_in("intake", "intake", "NEEDS income FINDS band")
    expect receive("ann") == ["ASK income"]
    expect tell("ann", "income 900") == ["WAIT intake", "OK"]

    _ = dial_in("grant", "grant", "NEEDS intake.band bill FINDS amount")
    expect receive("ann").is_empty()
    _ = dial_in("supply", "supply", "NEEDS income meter FINDS credit")
    expect receive("ann") == ["WAIT intake", "ASK meter"]
    expect send("ann", "STORY") == ["ANSWERED income 900", "WAIT intake", "ASK meter", "OK"]
  })
}
