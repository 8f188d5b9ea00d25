// These tests run the real main on a simulated network, disk and clock.
import net
import tasks
import server/scenarios { close, host, send_sigterm, set_disk_fault, start, wait, write_bytes }
import ./scenes/helpers/fuels { bring_wood_to_pay, fuel_desks, oil_for_wood }
import ./scenes/helpers/grants { call_and_answer, finish_ann, grant_desk_names, grant_desks }
import ./scenes/helpers/steps {
  amend, call, crash_and_restart, declare, Desk, desks_setting, dial_in, expect_news, look_up,
  receive, send, serve_next, standing, tell, with_desks,
}

with scenarios

// Runs the scene on a new relay that has these names in DESKS. No desk has dialed in.
pub fn with_relay(desks: [Text], scene: fn()) {
  scenarios.run(main, settings: ["--listen", "0.0.0.0:8090", desks_setting(desks)], scene)
}

// Calls the relay from the named machine, which has an address of its own. Sends a first line,
// hangs up, and returns the first line of the reply.
fn greet_from(machine: Str, greeting: Str) -> Text {
  host(machine).run_function(() => {
    socket = net.connect("10.0.0.1", 8090)  // This is the machine that the relay runs on.
    socket.add("{greeting}\n".bytes)
    "{(socket.next() else []).utf8_lossy().cut('\n').0}"
  })
}

test "one address may begin 1,000 stories an hour, and can still come back to them" {
  set_time_limit(120s)
  with_relay(grant_desk_names, () => {
    replies = List.filled_by(1_000, _ => greet_from("gateway", "CALL"))
    expect replies.all(reply => reply.starts_with("TICKET "))
    expect greet_from("gateway", "CALL") == "ERR try_later"

    ticket = replies[0].trim_prefix("TICKET ")
    expect greet_from("gateway", "RESUME {ticket}") == "STALLED grant intake supply"
    expect greet_from("neighbor", "CALL").starts_with("TICKET ")

    wait(58m, jumps: 10)
    expect greet_from("gateway", "CALL") == "ERR try_later"
    wait(3m, jumps: 10)
    expect greet_from("gateway", "CALL").starts_with("TICKET ")
  })
}

// This runs many times, with a crash, a power loss, a full disk or a failed sync at each write.
test "whatever fails, a confirmed correction is kept, and never without its suspensions" {
  with_desks(grant_desks, () => {
    ticket = finish_ann()
    expect send("ann", "ANSWER income 2000") == ["CHECK 5 income 2000", "OK"]
    reply = simulate(() => send("ann", "YES 5"))

    lines = send("ann-again", "RESUME {ticket}")
    was_saved = lines[0] == "ANSWERED income 2000"
      and lines[4..] == [
        "RECHECK intake band",
        "SUSPENDED grant amount",
        "SUSPENDED supply credit date",
        "WAIT intake",
        "OK",
      ]
    was_dropped = lines[0] == "ANSWERED income 900" and lines.last_items(2) == ["FINISHED", "OK"]
    expect was_saved or (was_dropped and not reply.has("ANSWERED income 2000"))
  })
}

test "whatever fails, a caller isn't sent back to a desk that was told its decision was recorded" {
  with_desks(grant_desks, () => {
    ticket = call_and_answer("ann")
    _ = send("intake", "NEXT")
    reply = simulate(() => send("intake", "DECIDE 1 band low"))

    lines = send("ann-again", "RESUME {ticket}")[4..]
    was_saved = lines == ["FINDING intake.band low", "WAIT grant", "OK"]
    expect was_saved or (lines == ["WAIT intake", "OK"] and not reply.has("END decided"))
  })
}

test "while the disk is full, an answer is refused but a visit goes on" {
  with_desks(grant_desks, () => {
    _ = call_and_answer("ann")
    _ = send("intake", "NEXT")
    _ = send("ann", "ANSWER income 2000")
    set_disk_fault(:full)
    expect send("ann", "YES 5") == ["ERR try_later"]
    expect send("ann", "SAY intake hello") == ["OK"]
    expect receive("intake") == ["SAID hello"]
    close("intake")
    expect receive("ann") == ["LEFT intake hung_up", "WAIT intake"]

    set_disk_fault(:ok)
    expect send("ann", "YES 5") == ["ANSWERED income 2000", "OK"]
  })
}

// At a rare length of its journal, such as 2,030 bytes, the store takes a clean stop for a crash,
// and needs room for a copy. The desks alone come to just that length, so this saves a story too.
test "the relay starts on a full disk" {
  with_desks(grant_desks, () => {
    _ = call("ann")
    send_sigterm()
    set_disk_fault(:full)
    start([])
    expect dial_in("again", "intake", "NEEDS income household FINDS band") == ["OK"]
  })
}

test "a caller can hold for hours, and is told of a shutdown" {
  with_desks(grant_desks, () => {
    _ = call_and_answer("ann")
    wait(3h, jumps: 10)
    _ = send("intake", "NEXT")
    expect receive("ann") == ["TRANSFER intake"]
    send_sigterm()
    expect receive("ann") == ["BYE shutdown"]
  })
}

test "a first line that's refused, or any line that's too long, closes the connection" {
  with_relay(grant_desk_names, () => {
    stranger = write_bytes("stranger", "HELLO\nCALL\n", 1s)
    expect stranger.bytes() == "ERR unknown\n" and stranger.is_closed()

    _ = call("ann")
    expect send("ann", "NEXT") == ["ERR unknown"]
    rambling = write_bytes("ann", "SAY intake {"x".repeat(9_000)}\n", 1s)
    expect rambling.bytes() == "BYE too_long\n" and rambling.is_closed()
  })
}

test "whatever fails, a caller doesn't hear of a decision that wasn't saved" {
  with_desks(grant_desks, () => {
    ticket = call_and_answer("ann")
    _ = send("intake", "NEXT")
    (_, heard) = simulate(
      () => tasks.all(() => send("intake", "DECIDE 1 band low"), () => send("ann", "STORY"))
    )

    finding = "FINDING intake.band low"
    expect send("ann-again", "RESUME {ticket}").has(finding) or not heard.has(finding)
  })
}

test "the relay doesn't start with more desks than a line can name" {
  // STALLED has room for 248 of these.
  crowded = List.filled_by(249, i => "{i.zero_pad(32)}:token-{i.zero_pad(16)}").join(",")
  scenarios.run(main, autostart: false, settings: ["DESKS={crowded}"], () => {
    expect scenarios.start_command("--listen 127.0.0.1:8090").wait_for_exit(10s) == 2
  })
}

test "whatever fails, a changed WHEN is kept with all that it does to a story, or not at all" {
  with_desks(fuel_desks, () => {
    ticket = bring_wood_to_pay("cy")
    _ = send("pay", "DECIDE 1 paid 0")
    close("oil")
    reply = simulate(() => dial_in("oil", "oil", oil_for_wood))

    lines = send("cy-again", "RESUME {ticket}")[5..]
    was_saved = lines == ["SUSPENDED pay paid", "SKIPPED gas", "ASK tank", "OK"]
    was_dropped = lines
      == ["FINDING pay.paid 0", "SKIPPED gas", "SKIPPED oil", "SKIPPED delivery", "FINISHED", "OK"]
    expect was_saved or (was_dropped and reply != ["OK"])
  })
}

// Whichever clerk comes second only repeats the findings, but their OK has to wait for the disk
// too.
test "whatever fails, an amendment that got OK is kept, and never without its rechecks" {
  with_desks(grant_desks, () => {
    ticket = finish_ann()
    _ = dial_in("relief", "grant", "NEEDS intake.band bill FINDS amount")
    if each(false, true) { close("ann") }
    heard =
      simulate(() => tasks.map(["grant", "relief"], clerk => amend(clerk, ticket, "1 amount 30")))

    lines = send("ann-again", "RESUME {ticket}")[5..]
    was_saved =
      lines == ["FINDING grant.amount 30", "RECHECK supply credit date", "WAIT supply", "OK"]
    was_dropped =
      lines[0] == "FINDING grant.amount 300" and lines.last_items(2) == ["FINISHED", "OK"]
    expect was_saved or (was_dropped and not heard.has(["OK"]))
  })
}

// ## Decisions' numbers

const payment_desks: List<Desk> = [
  Desk { name: "intake", declaration: "NEEDS income FINDS fuel eligible" },
  Desk {
    name: "gas",
    declaration: "NEEDS intake.eligible meter FINDS amount WHEN intake.eligible yes",
  },
  Desk { name: "pay", declaration: "NEEDS gas.amount FINDS paid" },
]

// Each desk has a second clerk, on a connection such as `gas-2`.
fn add_second_clerks() {
  for Desk { name: desk, declaration } in payment_desks {
    expect dial_in("{desk}-2", desk, declaration) == ["OK"]
  }
}

// Intake decides twice for Ann, and then tries to amend the first decision. Returns her ticket.
fn amend_too_late() -> Text {
  ticket = call("ann")
  _ = tell("ann", "income 900")
  serve_next("intake", "fuel gas; eligible yes")
  expect look_up("intake", ticket) == ["DECISION 1 eligible yes; fuel gas", "STANDING counts", "OK"]
  _ = receive("ann")
  _ = tell("ann", "income 90000")
  serve_next("intake", "eligible no; fuel gas")
  expect receive("ann").last() == "FINISHED"

  expect amend("intake", ticket, "eligible yes; fuel lpg") == ["ERR malformed"]
  expect amend("intake", ticket, "1 eligible yes; fuel lpg") == ["ERR stale"]
  expect amend("intake", ticket, "3 eligible yes; fuel lpg") == ["ERR stale"]
  expect amend("intake", ticket, "1 fuel lpg") == ["ERR wrong_findings"]
  expect look_up("gas", ticket) == ["STANDING skipped", "OK"]
  expect amend("gas", ticket, "7 amount 1") == ["ERR undecided"]
  expect receive("ann").is_empty()
  ticket
}

fn amend_twice_and_crash(ticket: Str) {
  expect amend("intake", ticket, "2 eligible no; fuel lpg") == ["OK"]
  expect receive("ann") == ["FINDING intake.eligible no", "FINDING intake.fuel lpg"]
  expect amend("intake", ticket, "2 eligible no; fuel lpg") == ["OK"]
  expect amend("intake", ticket, "2 eligible no; fuel oil") == ["ERR stale"]
  expect receive("ann").is_empty()

  crash_and_restart()
  for Desk { name: desk, declaration } in payment_desks {
    declare(desk, declaration)
    close("{desk}-2")
  }

  add_second_clerks()
  expect look_up("intake", ticket) == ["DECISION 3 eligible no; fuel lpg", "STANDING counts", "OK"]
  expect amend("intake", ticket, "1 eligible no; fuel oil") == ["ERR stale"]
}

test "an amendment has to quote the number of the findings that it replaces" {
  with_desks(payment_desks, () => {
    add_second_clerks()
    ticket = amend_too_late()
    amend_twice_and_crash(ticket)
    expect amend("intake", ticket, "3 eligible no; fuel oil") == ["OK"]
  })
}

// Bo is granted 200, and then pay's second clerk amends what's to be paid. Returns Bo's ticket.
fn amend_before_paying() -> Text {
  ticket = call("bo")
  _ = tell("bo", "income 900")
  serve_next("intake", "eligible yes; fuel gas")
  _ = receive("bo")
  _ = tell("bo", "meter 7")
  serve_next("gas", "amount 200")
  serve_next("pay", "paid 200")
  expect amend("pay-2", ticket, "1 paid 20") == ["OK"]
  expect look_up("pay", ticket) == ["DECISION 2 paid 20", "STANDING counts", "OK"]
  expect receive("bo").last() == "FINDING pay.paid 20"
  ticket
}

test "a clerk who checks before paying hears the findings as they've been amended" {
  with_desks(payment_desks, () => {
    add_second_clerks()
    _ = amend_before_paying()
  })
}

// Bo goes back to gas, and its second clerk amends the amount that the first was shown.
fn amend_under_a_colleague(ticket: Str) {
  _ = tell("bo", "meter 8")
  expect send("gas", "NEXT")[1..] == [
    "EARLIER amount 200",
    "FACT intake.eligible yes",
    "WAS meter 7",
    "FACT meter 8",
    "PROCEED 2",
    "OK",
  ]
  expect receive("bo") == ["TRANSFER gas"]
  expect amend("gas-2", ticket, "1 amount 20") == ["OK"]
  expect receive("gas") == ["EARLIER amount 20", "PROCEED 3"]
  expect amend("gas-2", ticket, "1 amount 20") == ["OK"]
  for connection in ["gas", "bo"] { expect receive(connection).is_empty() }
  expect look_up("gas", ticket) == ["DECISION 2 amount 20", "STANDING recheck", "OK"]

  expect send("gas", "DECIDE 2 amount 200") == ["ERR stale"]
  expect send("gas", "DECIDE 3 amount 20") == ["END decided", "OK"]
  expect receive("bo")
    == ["LEFT gas decided", "FINDING gas.amount 20", "RECHECK pay paid", "WAIT pay"]
  expect look_up("gas", ticket) == ["DECISION 3 amount 20", "STANDING counts", "OK"]
}

test "a clerk who has the caller can't undo an amendment without hearing of it" {
  with_desks(payment_desks, () => {
    add_second_clerks()
    amend_twice_and_crash(amend_too_late())
    amend_under_a_colleague(amend_before_paying())
  })
}

test "when an amendment and a decision at the same desk race, one of them is refused" {
  with_desks(grant_desks, () => {
    ticket = finish_ann()
    _ = dial_in("relief", "supply", "NEEDS grant.amount meter FINDS credit date")
    _ = tell("ann", "meter M8")
    _ = send("supply", "NEXT")
    (decided, amended) = simulate(
      only: [],
      () => tasks.all(
        () => send("supply", "DECIDE 2 credit 300; date April"),
        () => amend("relief", ticket, "1 credit 30; date March"),
      ),
    )

    saved = look_up("relief", ticket)
    if amended == ["OK"] {
      expect decided == ["EARLIER credit 30", "EARLIER date March", "PROCEED 3", "ERR stale"]
      expect saved == ["DECISION 2 credit 30; date March", "STANDING recheck", "OK"]
    } else {
      expect decided == ["END decided", "OK"] and amended == ["ERR stale"]
      expect saved == ["DECISION 2 credit 300; date April", "STANDING counts", "OK"]
    }
  })
}

// ## Desks that have swapped order

// This rules out a caller who burns gas.
const ruled_out = "NEEDS intake.fuel FINDS x WHEN intake.fuel oil"

// Intake dials in, and finds that Ann burns gas. Returns her ticket.
fn find_that_ann_burns_gas() -> Text {
  declare("intake", "NEEDS FINDS fuel")
  ticket = call("ann")
  serve_next("intake", "fuel gas")
  ticket
}

// Tries every order of these names.
fn each_order(names: [Text]) -> List<Text> {
  var left = copy names
  List.filled_by(names.size, _ => left.remove(each(0..left.size)))
}

test "a caller and the desks are told the same, before and after calling again or a restart" {
  names = each_order(["a", "b", "c", "pay"])
  [a, b, c, pay] = names else panic("four")
  with_relay(names + ["intake"], () => {
    ticket = find_that_ann_burns_gas()
    declare(c, ruled_out)
    declare(a, "NEEDS {c}.x? FINDS x")
    serve_next(a, "x 1")
    declare(b, "NEEDS {a}.x? FINDS x")
    serve_next(b, "x 1")
    declare(pay, "NEEDS {a}.x? FINDS paid")
    serve_next(pay, "paid 300")
    expect receive("ann").last() == "FINISHED"
    for desk in [a, b] { declare(desk, ruled_out) }
    expect receive("ann").is_empty()

    declare(c, "NEEDS {a}.x {b}.x FINDS x WHEN {a}.x 1")
    expect_news(
      receive("ann"),
      ["SKIPPED {a}", "SKIPPED {b}", "RECHECK {pay} paid"],
      ["WAIT {pay}"],
    )
    expect names.map(desk => standing(desk, ticket)) == ["skipped", "skipped", "skipped", "recheck"]

    serve_next(pay, "paid 0")
    expect receive("ann")[2..] == ["FINDING {pay}.paid 0", "FINISHED"]
    expect look_up(pay, ticket) == ["DECISION 2 paid 0", "STANDING counts", "OK"]

    told: List<Text> = [
      "FINDING intake.fuel gas",
      "SKIPPED {a}",
      "SKIPPED {b}",
      "SKIPPED {c}",
      "FINDING {pay}.paid 0",
    ]
    expect_news(send("ann-again", "RESUME {ticket}"), told, ["FINISHED", "OK"])
    crash_and_restart()
    expect_news(send("ann-once-more", "RESUME {ticket}"), told, ["FINISHED", "OK"])
  })
}

test "a mistyped answer that's put right brings back a grant that rests on desks in a circle" {
  names = each_order(["a", "b", "grant", "pay"])
  [a, b, grant, pay] = names else panic("four")
  with_relay(names + ["intake"], () => {
    ticket = find_that_ann_burns_gas()
    declare(b, ruled_out)
    declare(a, "NEEDS {b}.x? FINDS x")
    serve_next(a, "x 1")
    declare(a, ruled_out)
    declare(b, "NEEDS {a}.x? FINDS x")
    serve_next(b, "x 1")
    declare(b, ruled_out)

    declare(grant, "NEEDS {a}.x? income FINDS amount")
    _ = receive("ann")
    _ = tell("ann", "income 900")
    serve_next(grant, "amount 300")
    declare(pay, "NEEDS {grant}.amount? FINDS paid")
    serve_next(pay, "paid 300")
    expect receive("ann").last() == "FINISHED"

    declare(grant, "NEEDS {a}.x? income intake.fuel FINDS amount WHEN intake.fuel oil")
    expect receive("ann").is_empty()
    expect_news(
      tell("ann", "income 90"),
      ["SKIPPED {grant}", "RECHECK {pay} paid"],
      ["WAIT {pay}", "OK"],
    )
    expect_news(
      tell("ann", "income 900"),
      ["FINDING {grant}.amount 300", "FINDING {pay}.paid 300"],
      ["FINISHED", "OK"],
    )
    for desk in [grant, pay] { expect standing(desk, ticket) == "counts" }
  })
}
