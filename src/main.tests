// A scene runs the real main on a simulated network, disk and clock. Those here are about starting,
// stopping and connections. The rest are in scenes/, by subject.
import net
import server/scenarios { host, send_sigterm, wait, write_bytes }
import ./scenes/helpers/grants { call_and_answer, finish_ann, grant_desk_names, grant_desks }
import ./scenes/helpers/steps { call, desks_setting, look_up, receive, send, with_desks }

with scenarios

// Runs the scene on a new relay that has these names in DESKS. No desk has dialed in.
pub fn with_relay(desks: [Text], scene: fn()) {
  scenarios.run(main, settings: ["--listen", "0.0.0.0:8090", desks_setting(desks)], scene)
}

// Calls the relay from the named machine, which has an address of its own. Sends a first line,
// hangs up, and returns the first line of the reply.
fn greet_from(machine: Str, greeting: Str) -> Text {
  host(machine).run_function(() => {
    socket = net.connect("10.0.0.1", 8090)  // This is the machine that the relay runs on.
    socket.add("{greeting}\n".bytes)
    "{(socket.next() else []).utf8_lossy().cut('\n').0}"
  })
}

test "a second relay exits with 2 for a bad name or 3 for data in use, and the first goes on" {
  with_desks(grant_desks, () => {
    ticket = finish_ann()
    (desk, code) = each(("Gas", 2), ("gas", 3))
    second = scenarios.start_command("{desks_setting([desk])} --listen 127.0.0.1:8091")
    expect second.wait_for_exit(60s) == code
    expect look_up("grant", ticket) == ["DECISION 1 amount 300", "STANDING counts", "OK"]
  })
}

test "the relay doesn't start with more desks than a line can name" {
  // STALLED has room for 248 of these.
  crowded = List.filled_by(249, i => "{i.zero_pad(32)}:token-{i.zero_pad(16)}").join(",")
  scenarios.run(main, autostart: false, settings: ["DESKS={crowded}"], () => {
    expect scenarios.start_command("--listen 127.0.0.1:8090").wait_for_exit(10s) == 2
  })
}

test "a first line that's refused, or any line that's too long, closes the connection" {
  with_relay(grant_desk_names, () => {
    stranger = write_bytes("stranger", "HELLO\nCALL\n", 1s)
    expect stranger.bytes() == "ERR unknown\n" and stranger.is_closed()

    _ = call("ann")
    expect send("ann", "NEXT") == ["ERR unknown"]
    rambling = write_bytes("ann", "SAY intake {"x".repeat(9_000)}\n", 1s)
    expect rambling.bytes() == "BYE too_long\n" and rambling.is_closed()
  })
}

test "one address may begin 1,000 stories an hour, and can still come back to them" {
  set_time_limit(120s)
  with_relay(grant_desk_names, () => {
    replies = List.filled_by(1_000, _ => greet_from("gateway", "CALL"))
    expect replies.all(reply => reply.starts_with("TICKET "))
    expect greet_from("gateway", "CALL") == "ERR try_later"

    ticket = replies[0].trim_prefix("TICKET ")
    expect greet_from("gateway", "RESUME {ticket}") == "STALLED grant intake supply"
    expect greet_from("neighbor", "CALL").starts_with("TICKET ")

    wait(58m, jumps: 10)
    expect greet_from("gateway", "CALL") == "ERR try_later"
    wait(3m, jumps: 10)
    expect greet_from("gateway", "CALL").starts_with("TICKET ")
  })
}

test "a caller can hold for hours, and is told of a shutdown" {
  with_desks(grant_desks, () => {
    _ = call_and_answer("ann")
    wait(3h, jumps: 10)
    _ = send("intake", "NEXT")
    expect receive("ann") == ["TRANSFER intake"]
    send_sigterm()
    expect receive("ann") == ["BYE shutdown"]
  })
}
