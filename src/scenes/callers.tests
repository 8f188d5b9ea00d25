// A caller's answers and ticket, their way through the desks, and how long their story is kept.
import server/scenarios { close, write_bytes }
import /src/main { with_relay }
import ./helpers/grants { grant_desk_names, grant_desks }
import ./helpers/steps {
  call, crash_and_restart, dial_in, let_days_pass, receive, send, tell, visit_line, with_desks,
}

with scenarios

test "an answer is kept only once it's confirmed" {
  with_relay(grant_desk_names, () => {
    _ = dial_in("intake", "intake", "NEEDS income rent FINDS band")
    ticket = call("ann")
    expect send("ann", "ANSWER religion none") == ["ERR not_needed"]
    expect send("ann", "ANSWER income 90") == ["CHECK 1 income 90", "OK"]
    expect send("ann", "NO 1") == ["ASK income", "OK"]
    expect send("ann", "YES 1") == ["ERR stale"]
    expect send("ann", "ANSWER income 99") == ["CHECK 2 income 99", "OK"]
    expect send("ann", "ANSWER income 900") == ["CHECK 3 income 900", "OK"]
    expect send("ann", "YES 2") == ["ERR stale"]
    expect send("ann", "YES 3") == ["ANSWERED income 900", "ASK rent", "OK"]
    expect send("ann", "ANSWER rent 400") == ["CHECK 4 rent 400", "OK"]

    crash_and_restart()
    expect send("ann-again", "RESUME {ticket}") == ["ANSWERED income 900", "ASK rent", "OK"]
  })
}

test "a caller answers each question once, and each clerk sees only their desk's facts" {
  with_desks(grant_desks, () => {
    for desk in ["intake", "grant", "supply"] { expect send(desk, "NEXT") == ["OK"] }
    ticket = call("ann")
    visit = visit_line(ticket)
    expect tell("ann", "income 900") == ["ASK household", "OK"]
    expect tell("ann", "household 3") == ["TRANSFER intake", "OK"]
    expect receive("intake") == [visit, "FACT income 900", "FACT household 3", "PROCEED 1"]
    expect send("intake", "DECIDE 1 band low") == ["END decided", "OK"]
    expect receive("ann") == ["LEFT intake decided", "FINDING intake.band low", "ASK bill"]

    expect tell("ann", "bill 640") == ["TRANSFER grant", "OK"]
    expect receive("grant") == [visit, "FACT intake.band low", "FACT bill 640", "PROCEED 1"]
    expect send("grant", "DECIDE 1 amount 300") == ["END decided", "OK"]
    expect receive("ann") == ["LEFT grant decided", "FINDING grant.amount 300", "ASK meter"]

    expect tell("ann", "meter M7") == ["TRANSFER supply", "OK"]
    expect receive("supply") == [visit, "FACT grant.amount 300", "FACT meter M7", "PROCEED 1"]
    expect send("supply", "DECIDE 1 credit 300") == ["ERR wrong_findings"]
    expect send("supply", "DECIDE 1 credit 300; date 1 March") == ["END decided", "OK"]
    expect receive("ann").last() == "FINISHED"
  })
}

test "a caller who is early waits for the desks to dial in" {
  with_relay(grant_desk_names, () => {
    expect send("ann", "CALL")[1..] == ["STALLED grant intake supply", "OK"]
    _ = dial_in("intake", "intake", "NEEDS income FINDS band")
    expect receive("ann") == ["ASK income"]
    expect tell("ann", "income 900") == ["WAIT intake", "OK"]

    _ = dial_in("grant", "grant", "NEEDS intake.band bill FINDS amount")
    expect receive("ann").is_empty()
    _ = dial_in("supply", "supply", "NEEDS income meter FINDS credit")
    expect receive("ann") == ["WAIT intake", "ASK meter"]
    expect send("ann", "STORY") == ["ANSWERED income 900", "WAIT intake", "ASK meter", "OK"]
  })
}

test "a ticket opens its own story, and cuts off the line that had it" {
  with_relay(grant_desk_names, () => {
    _ = dial_in("intake", "intake", "NEEDS income rent FINDS band")
    ticket = call("ann")
    _ = call("bo")
    _ = tell("ann", "income 900")
    _ = tell("bo", "income 70")
    expect send("stranger", "RESUME {"0".repeat(32)}") == ["ERR ticket"]
    expect send("ann-again", "RESUME {ticket}") == ["ANSWERED income 900", "ASK rent", "OK"]

    goodbye = write_bytes("ann", "", 1s)
    expect goodbye.bytes() == "BYE replaced\n"
    expect goodbye.is_closed()
  })
}

test "a story is kept for 90 days after its last call, and while its caller is on the line" {
  with_relay(grant_desk_names, () => {
    [gone, returns, stays] =
      ["gone", "returns", "stays"].map(name => call(name)) else panic("three")
    for name in ["gone", "returns"] { close(name) }
    let_days_pass(89)
    expect send("returns", "RESUME {returns}").last() == "OK"
    close("returns")

    let_days_pass(2)
    expect send("a", "RESUME {gone}") == ["ERR ticket"]
    expect send("b", "RESUME {returns}").last() == "OK"
    expect send("c", "RESUME {stays}").last() == "OK"
  })
}
