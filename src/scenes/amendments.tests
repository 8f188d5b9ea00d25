// A desk amends its findings, and all that used them follows.
import tasks
import server/scenarios { close }
import /src/main { with_relay }
import ./helpers/fuels {
  bring_wood_to_pay, find_that_ann_burns_gas, fuel_desks, gas_desk, intake_desk, oil_desk,
  oil_for_wood, pass_intake, pay_desk, pay_for_gas,
}
import ./helpers/grants { decide_on_a_note_and_drop_it, finish_ann, grant_desk_names, grant_desks }
import ./helpers/steps {
  amend, call, crash_and_restart, declare, Desk, desks_setting, dial_in, expect_news, let_days_pass,
  look_up, receive, send, serve_next, staff, tell, visit_line, with_desks,
}

with scenarios

const gas_or_oil_desks: List<Desk> = [intake_desk, gas_desk, oil_desk, pay_desk]

// Gas finds ten times too much, and pay's clerk takes Ann. Returns her ticket.
fn bring_too_much_to_pay() -> Text {
  (ticket, _) = pass_intake("ann", "yes", "gas")
  for answer in ["meter M7", "bank 1234"] { _ = tell("ann", answer) }
  serve_next("gas", "amount 2000")
  expect send("pay", "NEXT").last_items(2) == ["PROCEED 1", "OK"]
  expect receive("ann").last() == "TRANSFER pay"
  ticket
}

// ## What follows from an amendment

test "an amendment lets back in a caller who was turned away by mistake" {
  with_desks(gas_or_oil_desks, () => {
    (ticket, heard) = pass_intake("ann", "Yes", "gas")
    expect heard == ["SKIPPED gas", "SKIPPED oil", "SKIPPED pay", "FINISHED"]
    expect amend("intake", ticket, "1 eligible yes; fuel gas") == ["OK"]
    expect receive("ann") == [
      "FINDING intake.eligible yes",
      "FINDING intake.fuel gas",
      "PENDING gas",
      "PENDING pay",
      "ASK meter",
    ]

    expect tell("ann", "meter M7") == ["WAIT gas", "OK"]
    serve_next("gas", "amount 200")
  })
}

test "a clerk can't decide on a finding that was amended during the visit" {
  with_desks(gas_or_oil_desks, () => {
    ticket = bring_too_much_to_pay()
    expect amend("gas", ticket, "1 amount 200") == ["OK"]
    expect receive("ann") == ["FINDING gas.amount 200"]
    expect receive("pay") == ["WAS gas.amount 2000", "FACT gas.amount 200", "PROCEED 2"]
    expect send("pay", "DECIDE 1 paid 2000") == ["ERR stale"]
    expect send("pay", "DECIDE 2 paid 200") == ["END decided", "OK"]
    expect receive("ann") == ["LEFT pay decided", "FINDING pay.paid 200", "FINISHED"]
  })
}

test "a caller who is away hears of an amendment when they're back, even after a crash" {
  with_desks(gas_or_oil_desks, () => {
    ticket = pay_for_gas("ann")
    close("ann")
    expect amend("gas", ticket, "1 amount 250") == ["OK"]
    expect look_up("gas", ticket) == ["DECISION 2 amount 250", "STANDING counts", "OK"]
    expect look_up("pay", ticket) == ["DECISION 1 paid 200", "STANDING recheck", "OK"]

    crash_and_restart()
    expect send("ann", "RESUME {ticket}")[6..]
      == ["FINDING gas.amount 250", "RECHECK pay paid", "SKIPPED oil", "WAIT pay", "OK"]
  })
}

test "a decision counts again with no visit if the finding that it used is amended back" {
  with_desks(gas_or_oil_desks, () => {
    ticket = pay_for_gas("ann")
    expect amend("gas", ticket, "1 amount 250") == ["OK"]
    crash_and_restart()
    staff(gas_or_oil_desks)
    _ = send("ann-again", "RESUME {ticket}")

    expect amend("gas", ticket, "2 amount 200") == ["OK"]
    expect receive("ann-again") == ["FINDING gas.amount 200", "FINDING pay.paid 200", "FINISHED"]
    expect amend("gas", ticket, "3 amount 200") == ["OK"]
    expect receive("ann-again").is_empty()
  })
}

test "a clerk can amend one caller's story during another's visit, and only the first hears of it" {
  with_desks(gas_or_oil_desks, () => {
    (ticket, _) = pass_intake("bo", "yes", "gas")
    _ = tell("bo", "meter M8")
    expect send("gas", "NEXT")[0] == visit_line(ticket)
    _ = call("cy")
    for answer in ["income 70", "heating stove"] { _ = tell("cy", answer) }
    expect send("intake", "NEXT").last_items(2) == ["PROCEED 2", "OK"]
    expect receive("bo") == ["TRANSFER gas"] and receive("cy") == ["TRANSFER intake"]

    expect amend("intake", ticket, "1 eligible yes; fuel oil") == ["OK"]
    expect receive("gas") == ["END withdrawn"]
    expect receive("bo") == [
      "FINDING intake.eligible yes",
      "FINDING intake.fuel oil",
      "SKIPPED gas",
      "PENDING oil",
      "LEFT gas withdrawn",
      "ASK tank",
    ]
    expect receive("cy").is_empty()
    expect send("intake", "DECIDE 2 eligible no; fuel wood") == ["END decided", "OK"]
    expect receive("cy").last() == "FINISHED"
  })
}

test "an amendment during a return to its own desk doesn't stand in for the visit" {
  with_desks(grant_desks, () => {
    ticket = finish_ann()
    _ = tell("ann", "income 950")
    _ = send("intake", "NEXT")
    expect amend("intake", ticket, "1 band middle") == ["EARLIER band middle", "PROCEED 3", "OK"]
    expect receive("ann") == ["TRANSFER intake"]
    expect look_up("intake", ticket) == ["DECISION 2 band middle", "STANDING recheck", "OK"]
    expect send("intake", "DECIDE 3 band low") == ["END decided", "OK"]
    expect receive("ann").last() == "FINISHED"
  })
}

test "an amendment goes by a WHEN that changed while the caller was away" {
  with_desks(fuel_desks, () => {
    ticket = bring_wood_to_pay("cy")
    _ = send("pay", "DECIDE 1 paid 10")
    close("cy")
    declare("oil", oil_for_wood)
    expect amend("pay", ticket, "1 paid 0") == ["OK"]
    expect look_up("pay", ticket) == ["DECISION 2 paid 0", "STANDING suspended", "OK"]
    expect send("cy", "RESUME {ticket}")[5..]
      == ["SUSPENDED pay paid", "SKIPPED gas", "ASK tank", "OK"]
  })
}

test "an amendment can stall a caller behind a closed desk, until it's amended back" {
  with_relay(["intake", "gas", "pay"], () => {
    ticket = find_that_ann_burns_gas()
    declare("gas", "NEEDS intake.fuel FINDS amount")
    serve_next("gas", "amount 200")
    declare("pay", "NEEDS gas.amount FINDS paid")
    serve_next("pay", "paid 200")
    crash_and_restart([desks_setting(["intake", "pay"])])
    declare("intake", "NEEDS FINDS fuel")
    expect send("ann-again", "RESUME {ticket}").last_items(2) == ["FINISHED", "OK"]

    expect amend("intake", ticket, "1 fuel lpg") == ["OK"]
    expect_news(
      receive("ann-again"),
      ["FINDING intake.fuel lpg", "RECHECK gas amount", "SUSPENDED pay paid"],
      ["STALLED pay"],
    )
    expect amend("intake", ticket, "2 fuel gas") == ["OK"]
    expect_news(
      receive("ann-again"),
      ["FINDING intake.fuel gas", "FINDING gas.amount 200", "FINDING pay.paid 200"],
      ["FINISHED"],
    )
  })
}

test "amending doesn't make a story last longer" {
  with_desks(grant_desks, () => {
    ticket = finish_ann()
    close("ann")
    let_days_pass(89)
    expect amend("grant", ticket, "1 amount 30") == ["OK"]
    let_days_pass(2)
    expect amend("grant", ticket, "2 amount 3") == ["ERR no_such_story"]
    expect send("ann", "RESUME {ticket}") == ["ERR ticket"]
  })
}

// ## What's accepted

test "an amendment is refused for its first fault, and then changes no story" {
  with_desks(gas_or_oil_desks, () => {
    _ = pay_for_gas("ann")
    (ticket, _) = pass_intake("bo", "yes", "oil")
    _ = pass_intake("cy", "no", "wood")
    callers: List<Text> = ["ann", "bo", "cy"]
    stories = callers.map(caller => send(caller, "STORY"))

    expect amend("oil", ticket, "1 amount 300") == ["ERR undecided"]
    expect amend("gas", ticket, "1 amount 300") == ["ERR undecided"]  // It's skipped.
    expect amend("oil", ticket, "1 litres 300") == ["ERR wrong_findings"]
    expect amend("intake", ticket, "1 eligible yes") == ["ERR wrong_findings"]
    expect amend("intake", ticket, "1") == ["ERR malformed"]
    expect amend("bo", ticket, "1 eligible yes; fuel gas") == ["ERR unknown"]

    nobody = "0".repeat(32)
    expect send("intake", "AMEND {nobody} 1 eligible yes; fuel gas") == ["ERR no_such_story"]
    expect send("intake", "AMEND {nobody} 1 litres 300") == ["ERR no_such_story"]
    expect send("intake", "AMEND {nobody} 1") == ["ERR malformed"]
    expect callers.map(caller => send(caller, "STORY")) == stories
  })
}

test "an amendment gives the findings that are declared now, even if the decision had more" {
  with_relay(grant_desk_names, () => {
    ticket = decide_on_a_note_and_drop_it()
    declare("intake", "NEEDS income household FINDS band")
    expect tell("ann", "income 950")[0] == "RECHECK intake band note"
    expect amend("intake", ticket, "1 band low; note routine") == ["ERR wrong_findings"]
    expect amend("intake", ticket, "1 band low") == ["OK"]
    expect receive("ann") == ["RECHECK intake band"]
    expect tell("ann", "income 900")
      == ["FINDING intake.band low", "RECHECK grant amount", "WAIT grant", "OK"]
  })
}

test "the same findings in another order are a repeat" {
  with_desks(grant_desks, () => {
    ticket = finish_ann()
    story = send("ann", "STORY")
    expect amend("supply", ticket, "1 date March; credit 300") == ["OK"]
    expect send("ann", "STORY") == story

    // She has still finished, and isn't told so again.
    expect amend("supply", ticket, "1 credit 300; date April") == ["OK"]
    expect receive("ann") == ["FINDING supply.credit 300", "FINDING supply.date April"]
  })
}

// ## Races

test "when an amendment and a decision on the old value race, that decision never counts" {
  with_desks(gas_or_oil_desks, () => {
    ticket = bring_too_much_to_pay()
    (decided, amended) = simulate(
      only: [],
      () => tasks.all(
        () => send("pay", "DECIDE 1 paid 2000"),
        () => amend("gas", ticket, "1 amount 200"),
      ),
    )

    expect amended == ["OK"]
    was_first = decided == ["END decided", "OK"]
    expect was_first
      or decided == ["WAS gas.amount 2000", "FACT gas.amount 200", "PROCEED 2", "ERR stale"]
    saved: List<Text> = if was_first {
      ["DECISION 1 paid 2000", "STANDING recheck"]
    } else {
      ["STANDING undecided"]
    }

    expect look_up("pay", ticket) == saved + ["OK"]
  })
}

test "when two clerks amend as the caller comes back, one is refused, and the caller hears the other" {
  with_desks(grant_desks, () => {
    ticket = finish_ann()
    close("ann")
    _ = dial_in("relief", "grant", "NEEDS intake.band bill FINDS amount")
    (first, second, resumed) = simulate(
      only: [],
      () => tasks.all(
        () => amend("grant", ticket, "1 amount 30"),
        () => amend("relief", ticket, "1 amount 31"),
        () => send("ann", "RESUME {ticket}"),
      ),
    )

    expect (first + second).sorted() == ["ERR stale", "OK"]
    heard = resumed + receive("ann")
    amount = heard.last_where(line => line.starts_with("FINDING grant.")) else panic("no amount")
    expect amount == "FINDING grant.amount {if first == ["OK"] { 30 } else { 31 }}"
    expect send("ann", "STORY")[5..] == [amount, "RECHECK supply credit date", "WAIT supply", "OK"]
  })
}
