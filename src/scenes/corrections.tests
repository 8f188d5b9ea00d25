// What a corrected answer does to the decisions that used it, and to a visit.
import tasks
import server/scenarios
import ./helpers/fuels { independent_desks }
import ./helpers/grants { call_and_answer, finish_ann, grant_desks }
import ./helpers/steps {
  call, crash_and_restart, expect_news, look_up, receive, send, serve_next, tell, visit_line,
  with_desks,
}

with scenarios

test "a correction that leaves the first finding as it was takes one visit" {
  with_desks(grant_desks, () => {
    ticket = finish_ann()
    expect look_up("supply", ticket)
      == ["DECISION 1 credit 300; date March", "STANDING counts", "OK"]
    expect tell("ann", "income 950") == [
      "RECHECK intake band",
      "SUSPENDED grant amount",
      "SUSPENDED supply credit date",
      "WAIT intake",
      "OK",
    ]
    expect look_up("supply", ticket)
      == ["DECISION 1 credit 300; date March", "STANDING suspended", "OK"]
    for desk in ["grant", "supply"] { expect send(desk, "NEXT") == ["OK"] }

    expect send("intake", "NEXT") == [
      visit_line(ticket),
      "EARLIER band low",
      "WAS income 900",
      "FACT income 950",
      "FACT household 3",
      "PROCEED 2",
      "OK",
    ]
    _ = send("intake", "DECIDE 2 band low")
    expect receive("ann") == [
      "TRANSFER intake",
      "LEFT intake decided",
      "FINDING intake.band low",
      "FINDING grant.amount 300",
      "FINDING supply.credit 300",
      "FINDING supply.date March",
      "FINISHED",
    ]
    for desk in ["grant", "supply"] { expect receive(desk).is_empty() }
  })
}

test "a correction that changes a finding sends the caller on to the desk that used it" {
  with_desks(grant_desks, () => {
    ticket = finish_ann()
    _ = tell("ann", "income 2000")
    serve_next("intake", "band middle")
    expect receive("ann")[2..]
      == ["FINDING intake.band middle", "RECHECK grant amount", "WAIT grant"]

    crash_and_restart()
    expect send("ann-again", "RESUME {ticket}")[4..] == [
      "FINDING intake.band middle",
      "RECHECK grant amount",
      "SUSPENDED supply credit date",
      "WAIT grant",
      "OK",
    ]
  })
}

test "an answer is corrected by any change to its text, apart from spaces at the ends" {
  with_desks(independent_desks, () => {
    ticket = call("ann")
    _ = tell("ann", "income 900")
    serve_next("gas", "amount 200")
    serve_next("oil", "amount 0")
    expect receive("ann").last() == "FINISHED"

    expect send("ann", "ANSWER income   900  ") == ["CHECK 2 income 900", "OK"]
    expect send("ann", "YES 2") == ["ANSWERED income 900", "OK"]
    expect_news(
      tell("ann", "income 900.00"),
      ["RECHECK gas amount", "RECHECK oil amount"],
      ["WAIT gas oil", "OK"],
    )
    expect send("gas", "NEXT") == [
      visit_line(ticket),
      "EARLIER amount 200",
      "WAS income 900",
      "FACT income 900.00",
      "PROCEED 2",
      "OK",
    ]
  })
}

test "a clerk can't decide on facts that were corrected during the visit" {
  with_desks(grant_desks, () => {
    _ = call_and_answer("ann")
    _ = send("intake", "NEXT")
    _ = receive("ann")
    expect tell("ann", "bill 700") == ["OK"]
    expect receive("intake").is_empty()

    expect tell("ann", "income 2000") == ["OK"]
    expect send("intake", "DECIDE 1 band low")
      == ["WAS income 900", "FACT income 2000", "PROCEED 2", "ERR stale"]
    expect send("intake", "DECIDE 2 band middle") == ["END decided", "OK"]
  })
}

test "a visit ends if a correction suspends one of its facts, or makes it unnecessary" {
  with_desks(grant_desks, () => {
    _ = finish_ann()
    _ = tell("ann", "bill 700")
    _ = send("grant", "NEXT")
    _ = receive("ann")
    expect tell("ann", "income 2000")
      == ["RECHECK intake band", "LEFT grant withdrawn", "WAIT intake", "OK"]
    expect receive("grant") == ["END withdrawn"]

    _ = send("intake", "NEXT")
    _ = receive("ann")
    expect tell("ann", "income 900")
      == ["FINDING intake.band low", "LEFT intake withdrawn", "WAIT grant", "OK"]
  })
}

test "when a correction and a decision race, the finding never counts" {
  with_desks(grant_desks, () => {
    ticket = call_and_answer("ann")
    _ = send("intake", "NEXT")
    _ = send("ann", "ANSWER income 2000")
    _ = simulate(
      only: [],
      () => tasks.all(() => send("ann", "YES 5"), () => send("intake", "DECIDE 1 band low")),
    )

    saved = look_up("intake", ticket)
    expect saved == ["STANDING undecided", "OK"]
      or saved == ["DECISION 1 band low", "STANDING recheck", "OK"]
    expect send("grant", "NEXT") == ["OK"]
  })
}
