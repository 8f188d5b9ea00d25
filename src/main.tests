// These tests run the real main on a simulated network, disk and clock.
import server/scenarios { power_loss, start, write_bytes }

with scenarios

const desks = "DESKS=intake:intake-0123456789ab,grant:grant-0123456789ab,supply:supply-0123456789ab"

fn with_relay(scenario: fn()) {
  scenarios.run(main, settings: ["--listen", "127.0.0.1:8090", desks], scenario)
}

// Sends a request on the named connection, which stays open, and returns the lines that arrive.
fn send(connection: Str, request: Str) -> List<Text> { exchange(connection, "{request}\n") }

fn exchange(connection: Str, text: Str) -> List<Text> {
  write_bytes(connection, text, 2s).bytes().utf8_lossy().lines().map(line => "{line}")
}

fn dial_in(connection: Str, desk: Str, declaration: Str) -> List<Text> {
  send(connection, "DESK {desk}-0123456789ab {declaration}")
}

test "a desk needs its token" {
  with_relay(() => {
    reply = write_bytes("stranger", "DESK guess NEEDS income FINDS band\n", 1s)
    expect reply.bytes() == "ERR token\n"
    expect reply.is_closed()
  })
}

test "a declaration survives a power failure" {
  with_relay(() => {
    expect dial_in("early", "grant", "NEEDS intake.band FINDS amount") == ["ERR no_such_finding"]
    expect dial_in("intake", "intake", "NEEDS income FINDS band") == ["OK"]
    power_loss()
    start([])
    expect dial_in("grant", "grant", "NEEDS intake.band FINDS amount") == ["OK"]
  })
}
