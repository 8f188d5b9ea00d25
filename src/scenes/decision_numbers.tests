// A decision's number keeps a late or unseen amendment from being misapplied.
import tasks
import server/scenarios
import ./helpers/grants { finish_ann, grant_desks }
import ./helpers/steps {
  amend, call, crash_and_restart, Desk, dial_in, look_up, receive, send, serve_next, staff, tell,
  with_desks,
}

with scenarios

const payment_desks: List<Desk> = [
  Desk { name: "intake", declaration: "NEEDS income FINDS fuel eligible" },
  Desk {
    name: "gas",
    declaration: "NEEDS intake.eligible meter FINDS amount WHEN intake.eligible yes",
  },
  Desk { name: "pay", declaration: "NEEDS gas.amount FINDS paid" },
]

// Each desk gets a second clerk, on a connection such as `gas-2`.
fn add_second_clerks() {
  for desk in payment_desks {
    expect dial_in("{desk.name}-2", desk.name, desk.declaration) == ["OK"]
  }
}

// Intake lets Ann in, and then turns her away in its second decision. Returns her ticket.
fn decide_twice() -> Text {
  ticket = call("ann")
  _ = tell("ann", "income 900")
  serve_next("intake", "fuel gas; eligible yes")
  _ = receive("ann")
  _ = tell("ann", "income 90000")
  serve_next("intake", "eligible no; fuel gas")
  expect receive("ann").last() == "FINISHED"
  ticket
}

// Gas and pay each find 200 for Bo. Returns Bo's ticket.
fn finish_bo() -> Text {
  ticket = call("bo")
  for answer in ["income 900", "meter 7"] { _ = tell("bo", answer) }
  serve_next("intake", "eligible yes; fuel gas")
  serve_next("gas", "amount 200")
  serve_next("pay", "paid 200")
  expect receive("bo").last() == "FINISHED"
  ticket
}

test "LOOKUP gives a desk's first decision the number 1, and lists its findings by name" {
  with_desks(payment_desks, () => {
    ticket = call("ann")
    _ = tell("ann", "income 900")
    serve_next("intake", "fuel gas; eligible yes")
    expect look_up("intake", ticket)
      == ["DECISION 1 eligible yes; fuel gas", "STANDING counts", "OK"]
  })
}

test "a decision that finds the same again still takes the next number" {
  with_desks(payment_desks, () => {
    ticket = finish_bo()
    _ = tell("bo", "meter 8")
    serve_next("gas", "amount 200")
    saved: List<Text> = ["DECISION 2 amount 200", "STANDING counts", "OK"]
    expect look_up("gas", ticket) == saved
    expect amend("gas", ticket, "0 amount 200") == ["OK"]
    expect amend("gas", ticket, "1 amount 20") == ["ERR stale"]
    expect look_up("gas", ticket) == saved
  })
}

test "an amendment has to quote the number of the findings that it replaces" {
  with_desks(payment_desks, () => {
    ticket = decide_twice()
    expect amend("intake", ticket, "eligible yes; fuel lpg") == ["ERR malformed"]
    expect amend("intake", ticket, "1 eligible yes; fuel lpg") == ["ERR stale"]
    expect amend("intake", ticket, "3 eligible yes; fuel lpg") == ["ERR stale"]
    expect amend("intake", ticket, "1 fuel lpg") == ["ERR wrong_findings"]
    expect look_up("gas", ticket) == ["STANDING skipped", "OK"]
    expect amend("gas", ticket, "7 amount 1") == ["ERR undecided"]
    expect receive("ann").is_empty()
    expect amend("intake", ticket, "2 eligible no; fuel lpg") == ["OK"]
  })
}

test "an amendment is safe to send twice, but its number is no good for another" {
  with_desks(payment_desks, () => {
    ticket = decide_twice()
    expect amend("intake", ticket, "2 eligible no; fuel lpg") == ["OK"]
    expect receive("ann") == ["FINDING intake.eligible no", "FINDING intake.fuel lpg"]
    expect amend("intake", ticket, "2 eligible no; fuel lpg") == ["OK"]
    expect amend("intake", ticket, "2 eligible no; fuel oil") == ["ERR stale"]
    expect receive("ann").is_empty()
    expect look_up("intake", ticket)
      == ["DECISION 3 eligible no; fuel lpg", "STANDING counts", "OK"]
  })
}

test "a decision's number survives a crash" {
  with_desks(payment_desks, () => {
    ticket = decide_twice()
    expect amend("intake", ticket, "2 eligible no; fuel lpg") == ["OK"]
    crash_and_restart()
    staff(payment_desks)
    add_second_clerks()
    expect look_up("intake", ticket)
      == ["DECISION 3 eligible no; fuel lpg", "STANDING counts", "OK"]
    expect amend("intake", ticket, "1 eligible no; fuel oil") == ["ERR stale"]
    expect amend("intake", ticket, "3 eligible no; fuel oil") == ["OK"]
  })
}

test "a clerk who checks before paying hears the findings as they've been amended" {
  with_desks(payment_desks, () => {
    add_second_clerks()
    ticket = finish_bo()
    expect amend("pay-2", ticket, "1 paid 20") == ["OK"]
    expect look_up("pay", ticket) == ["DECISION 2 paid 20", "STANDING counts", "OK"]
    expect receive("bo") == ["FINDING pay.paid 20"]
  })
}

test "a clerk who has the caller can't undo an amendment without hearing of it" {
  with_desks(payment_desks, () => {
    add_second_clerks()
    ticket = finish_bo()
    _ = tell("bo", "meter 8")
    expect send("gas", "NEXT")[1..] == [
      "EARLIER amount 200",
      "FACT intake.eligible yes",
      "WAS meter 7",
      "FACT meter 8",
      "PROCEED 2",
      "OK",
    ]
    expect receive("bo") == ["TRANSFER gas"]
    expect amend("gas-2", ticket, "1 amount 20") == ["OK"]
    expect receive("gas") == ["EARLIER amount 20", "PROCEED 3"]
    expect amend("gas-2", ticket, "1 amount 20") == ["OK"]
    for connection in ["gas", "bo"] { expect receive(connection).is_empty() }
    expect look_up("gas", ticket) == ["DECISION 2 amount 20", "STANDING recheck", "OK"]

    expect send("gas", "DECIDE 2 amount 200") == ["ERR stale"]
    expect send("gas", "DECIDE 3 amount 20") == ["END decided", "OK"]
    expect receive("bo")
      == ["LEFT gas decided", "FINDING gas.amount 20", "RECHECK pay paid", "WAIT pay"]
    expect look_up("gas", ticket) == ["DECISION 3 amount 20", "STANDING counts", "OK"]
  })
}

test "when an amendment and a decision at the same desk race, one of them is refused" {
  with_desks(grant_desks, () => {
    ticket = finish_ann()
    _ = dial_in("relief", "supply", "NEEDS grant.amount meter FINDS credit date")
    _ = tell("ann", "meter M8")
    _ = send("supply", "NEXT")
    (decided, amended) = simulate(
      only: [],
      () => tasks.all(
        () => send("supply", "DECIDE 2 credit 300; date April"),
        () => amend("relief", ticket, "1 credit 30; date March"),
      ),
    )

    saved = look_up("relief", ticket)
    if amended == ["OK"] {
      expect decided == ["EARLIER credit 30", "EARLIER date March", "PROCEED 3", "ERR stale"]
      expect saved == ["DECISION 2 credit 30; date March", "STANDING recheck", "OK"]
    } else {
      expect decided == ["END decided", "OK"] and amended == ["ERR stale"]
      expect saved == ["DECISION 2 credit 300; date April", "STANDING counts", "OK"]
    }
  })
}
