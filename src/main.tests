// These tests run the real main on a simulated network, disk and clock.
import net
import tasks
import server/scenarios { close, host, send_sigterm, set_disk_fault, start, wait, write_bytes }
import ./scenes/helpers/fuels { bring_wood_to_pay, fuel_desks, oil_for_wood }
import ./scenes/helpers/grants { call_and_answer, finish_ann, grant_desk_names, grant_desks }
import ./scenes/helpers/steps {
  amend, call, crash_and_restart, declare, desks_setting, dial_in, expect_news, look_up, receive,
  send, serve_next, standing, tell, with_desks,
}

with scenarios

// Runs the scene on a new relay that has these names in DESKS. No desk has dialed in.
pub fn with_relay(desks: [Text], scene: fn()) {
  scenarios.run(main, settings: ["--listen", "0.0.0.0:8090", desks_setting(desks)], scene)
}

// Calls the relay from the named machine, which has an address of its own. Sends a first line,
// hangs up, and returns the first line of the reply.
fn greet_from(machine: Str, greeting: Str) -> Text {
  host(machine).run_function(() => {
    socket = net.connect("10.0.0.1", 8090)  // This is the machine that the relay runs on.
    socket.add("{greeting}\n".bytes)
    "{(socket.next() else []).utf8_lossy().cut('\n').0}"
  })
}

test "one address may begin 1,000 stories an hour, and can still come back to them" {
  set_time_limit(120s)
  with_relay(grant_desk_names, () => {
    replies = List.filled_by(1_000, _ => greet_from("gateway", "CALL"))
    expect replies.all(reply => reply.starts_with("TICKET "))
    expect greet_from("gateway", "CALL") == "ERR try_later"

    ticket = replies[0].trim_prefix("TICKET ")
    expect greet_from("gateway", "RESUME {ticket}") == "STALLED grant intake supply"
    expect greet_from("neighbor", "CALL").starts_with("TICKET ")

    wait(58m, jumps: 10)
    expect greet_from("gateway", "CALL") == "ERR try_later"
    wait(3m, jumps: 10)
    expect greet_from("gateway", "CALL").starts_with("TICKET ")
  })
}

// This runs many times, with a crash, a power loss, a full disk or a failed sync at each write.
test "whatever fails, a confirmed correction is kept, and never without its suspensions" {
  with_desks(grant_desks, () => {
    ticket = finish_ann()
    expect send("ann", "ANSWER income 2000") == ["CHECK 5 income 2000", "OK"]
    reply = simulate(() => send("ann", "YES 5"))

    lines = send("ann-again", "RESUME {ticket}")
    was_saved = lines[0] == "ANSWERED income 2000"
      and lines[4..] == [
        "RECHECK intake band",
        "SUSPENDED grant amount",
        "SUSPENDED supply credit date",
        "WAIT intake",
        "OK",
      ]
    was_dropped = lines[0] == "ANSWERED income 900" and lines.last_items(2) == ["FINISHED", "OK"]
    expect was_saved or (was_dropped and not reply.has("ANSWERED income 2000"))
  })
}

test "whatever fails, a caller isn't sent back to a desk that was told its decision was recorded" {
  with_desks(grant_desks, () => {
    ticket = call_and_answer("ann")
    _ = send("intake", "NEXT")
    reply = simulate(() => send("intake", "DECIDE 1 band low"))

    lines = send("ann-again", "RESUME {ticket}")[4..]
    was_saved = lines == ["FINDING intake.band low", "WAIT grant", "OK"]
    expect was_saved or (lines == ["WAIT intake", "OK"] and not reply.has("END decided"))
  })
}

test "while the disk is full, an answer is refused but a visit goes on" {
  with_desks(grant_desks, () => {
    _ = call_and_answer("ann")
    _ = send("intake", "NEXT")
    _ = send("ann", "ANSWER income 2000")
    set_disk_fault(:full)
    expect send("ann", "YES 5") == ["ERR try_later"]
    expect send("ann", "SAY intake hello") == ["OK"]
    expect receive("intake") == ["SAID hello"]
    close("intake")
    expect receive("ann") == ["LEFT intake hung_up", "WAIT intake"]

    set_disk_fault(:ok)
    expect send("ann", "YES 5") == ["ANSWERED income 2000", "OK"]
  })
}

// At a rare length of its journal, such as 2,030 bytes, the store takes a clean stop for a crash,
// and needs room for a copy. The desks alone come to just that length, so this saves a story too.
test "the relay starts on a full disk" {
  with_desks(grant_desks, () => {
    _ = call("ann")
    send_sigterm()
    set_disk_fault(:full)
    start([])
    expect dial_in("again", "intake", "NEEDS income household FINDS band") == ["OK"]
  })
}

test "a caller can hold for hours, and is told of a shutdown" {
  with_desks(grant_desks, () => {
    _ = call_and_answer("ann")
    wait(3h, jumps: 10)
    _ = send("intake", "NEXT")
    expect receive("ann") == ["TRANSFER intake"]
    send_sigterm()
    expect receive("ann") == ["BYE shutdown"]
  })
}

test "a first line that's refused, or any line that's too long, closes the connection" {
  with_relay(grant_desk_names, () => {
    stranger = write_bytes("stranger", "HELLO\nCALL\n", 1s)
    expect stranger.bytes() == "ERR unknown\n" and stranger.is_closed()

    _ = call("ann")
    expect send("ann", "NEXT") == ["ERR unknown"]
    rambling = write_bytes("ann", "SAY intake {"x".repeat(9_000)}\n", 1s)
    expect rambling.bytes() == "BYE too_long\n" and rambling.is_closed()
  })
}

test "whatever fails, a caller doesn't hear of a decision that wasn't saved" {
  with_desks(grant_desks, () => {
    ticket = call_and_answer("ann")
    _ = send("intake", "NEXT")
    (_, heard) = simulate(
      () => tasks.all(() => send("intake", "DECIDE 1 band low"), () => send("ann", "STORY"))
    )

    finding = "FINDING intake.band low"
    expect send("ann-again", "RESUME {ticket}").has(finding) or not heard.has(finding)
  })
}

test "the relay doesn't start with more desks than a line can name" {
  // STALLED has room for 248 of these.
  crowded = List.filled_by(249, i => "{i.zero_pad(32)}:token-{i.zero_pad(16)}").join(",")
  scenarios.run(main, autostart: false, settings: ["DESKS={crowded}"], () => {
    expect scenarios.start_command("--listen 127.0.0.1:8090").wait_for_exit(10s) == 2
  })
}

test "whatever fails, a changed WHEN is kept with all that it does to a story, or not at all" {
  with_desks(fuel_desks, () => {
    ticket = bring_wood_to_pay("cy")
    _ = send("pay", "DECIDE 1 paid 0")
    close("oil")
    reply = simulate(() => dial_in("oil", "oil", oil_for_wood))

    lines = send("cy-again", "RESUME {ticket}")[5..]
    was_saved = lines == ["SUSPENDED pay paid", "SKIPPED gas", "ASK tank", "OK"]
    was_dropped = lines
      == ["FINDING pay.paid 0", "SKIPPED gas", "SKIPPED oil", "SKIPPED delivery", "FINISHED", "OK"]
    expect was_saved or (was_dropped and reply != ["OK"])
  })
}

// Whichever clerk comes second only repeats the findings, but their OK has to wait for the disk
// too.
test "whatever fails, an amendment that got OK is kept, and never without its rechecks" {
  with_desks(grant_desks, () => {
    ticket = finish_ann()
    _ = dial_in("relief", "grant", "NEEDS intake.band bill FINDS amount")
    if each(false, true) { close("ann") }
    heard =
      simulate(() => tasks.map(["grant", "relief"], clerk => amend(clerk, ticket, "1 amount 30")))

    lines = send("ann-again", "RESUME {ticket}")[5..]
    was_saved =
      lines == ["FINDING grant.amount 30", "RECHECK supply credit date", "WAIT supply", "OK"]
    was_dropped =
      lines[0] == "FINDING grant.amount 300" and lines.last_items(2) == ["FINISHED", "OK"]
    expect was_saved or (was_dropped and not heard.has(["OK"]))
  })
}

// ## Desks that have swapped order

// This rules out a caller who burns gas.
const ruled_out = "NEEDS intake.fuel FINDS x WHEN intake.fuel oil"

// Intake dials in, and finds that Ann burns gas. Returns her ticket.
fn find_that_ann_burns_gas() -> Text {
  declare("intake", "NEEDS FINDS fuel")
  ticket = call("ann")
  serve_next("intake", "fuel gas")
  ticket
}

// Tries every order of these names.
fn each_order(names: [Text]) -> List<Text> {
  var left = copy names
  List.filled_by(names.size, _ => left.remove(each(0..left.size)))
}

test "a caller and the desks are told the same, before and after calling again or a restart" {
  names = each_order(["a", "b", "c", "pay"])
  [a, b, c, pay] = names else panic("four")
  with_relay(names + ["intake"], () => {
    ticket = find_that_ann_burns_gas()
    declare(c, ruled_out)
    declare(a, "NEEDS {c}.x? FINDS x")
    serve_next(a, "x 1")
    declare(b, "NEEDS {a}.x? FINDS x")
    serve_next(b, "x 1")
    declare(pay, "NEEDS {a}.x? FINDS paid")
    serve_next(pay, "paid 300")
    expect receive("ann").last() == "FINISHED"
    for desk in [a, b] { declare(desk, ruled_out) }
    expect receive("ann").is_empty()

    declare(c, "NEEDS {a}.x {b}.x FINDS x WHEN {a}.x 1")
    expect_news(
      receive("ann"),
      ["SKIPPED {a}", "SKIPPED {b}", "RECHECK {pay} paid"],
      ["WAIT {pay}"],
    )
    expect names.map(desk => standing(desk, ticket)) == ["skipped", "skipped", "skipped", "recheck"]

    serve_next(pay, "paid 0")
    expect receive("ann")[2..] == ["FINDING {pay}.paid 0", "FINISHED"]
    expect look_up(pay, ticket) == ["DECISION 2 paid 0", "STANDING counts", "OK"]

    told: List<Text> = [
      "FINDING intake.fuel gas",
      "SKIPPED {a}",
      "SKIPPED {b}",
      "SKIPPED {c}",
      "FINDING {pay}.paid 0",
    ]
    expect_news(send("ann-again", "RESUME {ticket}"), told, ["FINISHED", "OK"])
    crash_and_restart()
    expect_news(send("ann-once-more", "RESUME {ticket}"), told, ["FINISHED", "OK"])
  })
}

test "a mistyped answer that's put right brings back a grant that rests on desks in a circle" {
  names = each_order(["a", "b", "grant", "pay"])
  [a, b, grant, pay] = names else panic("four")
  with_relay(names + ["intake"], () => {
    ticket = find_that_ann_burns_gas()
    declare(b, ruled_out)
    declare(a, "NEEDS {b}.x? FINDS x")
    serve_next(a, "x 1")
    declare(a, ruled_out)
    declare(b, "NEEDS {a}.x? FINDS x")
    serve_next(b, "x 1")
    declare(b, ruled_out)

    declare(grant, "NEEDS {a}.x? income FINDS amount")
    _ = receive("ann")
    _ = tell("ann", "income 900")
    serve_next(grant, "amount 300")
    declare(pay, "NEEDS {grant}.amount? FINDS paid")
    serve_next(pay, "paid 300")
    expect receive("ann").last() == "FINISHED"

    declare(grant, "NEEDS {a}.x? income intake.fuel FINDS amount WHEN intake.fuel oil")
    expect receive("ann").is_empty()
    expect_news(
      tell("ann", "income 90"),
      ["SKIPPED {grant}", "RECHECK {pay} paid"],
      ["WAIT {pay}", "OK"],
    )
    expect_news(
      tell("ann", "income 900"),
      ["FINDING {grant}.amount 300", "FINDING {pay}.paid 300"],
      ["FINISHED", "OK"],
    )
    for desk in [grant, pay] { expect standing(desk, ticket) == "counts" }
  })
}
