// Callers who skip the desks that don't apply to them.
import tasks
import server/scenarios { close }
import ./helpers/fuels {
  bring_wood_to_pay, delivery_desk, fuel_desks, gas_desk, intake_desk, intake_finds, oil_desk,
  oil_for_wood, pass_intake, pay_for_gas,
}
import ./helpers/steps {
  crash_and_restart, declare, Desk, desks_setting, dial_in, look_up, receive, send, serve_next,
  staff, standing, tell, with_desks,
}

with scenarios

// ## Declaring whom a desk is for

test "a condition has to name a finding that the desk needs without a question mark" {
  with_desks(fuel_desks, () => {
    for declaration in [
      "NEEDS income FINDS date WHEN income 900",
      "NEEDS address FINDS date WHEN intake.fuel oil",
      "NEEDS oil.amount? FINDS date WHEN oil.amount 0",
    ] {
      declare("delivery", declaration, reply: "ERR bad_condition")
    }

    for declaration in [
      "NEEDS address? FINDS date",
      "NEEDS oil.amount oil.amount? FINDS date",
      "NEEDS oil.amount FINDS date WHEN",
      "NEEDS oil.amount FINDS date WHEN {List.filled_by(17, i => "oil.amount {i}").join("; ")}",
    ] {
      declare("delivery", declaration, reply: "ERR malformed")
    }
  })
}

test "conditions and question marks are part of a declaration" {
  with_desks(fuel_desks, () => {
    gas = "NEEDS intake.eligible intake.fuel meter FINDS amount WHEN"
    expect dial_in("a", "gas", "{gas} intake.fuel lpg; intake.eligible yes; intake.fuel gas")
      == ["OK"]
    expect dial_in("b", "gas", "{gas} intake.eligible yes; intake.fuel gas") == ["ERR in_use"]
    expect dial_in("c", "delivery", "NEEDS oil.amount? address FINDS date") == ["ERR in_use"]
  })
}

test "an optional need is checked like any other" {
  with_desks(fuel_desks, () => {
    declare("delivery", "NEEDS oil.litres? FINDS date", reply: "ERR no_such_finding")
    declare("gas", "NEEDS pay.paid? FINDS amount", reply: "ERR circular")
    declare("gas", "NEEDS meter FINDS units", reply: "ERR finding_needed")
  })
}

test "a desk can dial in with the same conditions after a crash, and so can a second clerk" {
  with_desks(fuel_desks, () => {
    crash_and_restart()
    staff(fuel_desks)
    for desk in fuel_desks {
      expect dial_in("{desk.name}-2", desk.name, desk.declaration) == ["OK"]
    }
  })
}

// ## Skipping

test "a caller who isn't eligible skips every other desk, and still does after a crash" {
  with_desks(fuel_desks, () => {
    (ticket, heard) = pass_intake("ann", "no", "gas")
    expect heard == ["SKIPPED gas", "SKIPPED oil", "SKIPPED delivery", "SKIPPED pay", "FINISHED"]

    crash_and_restart()
    told: List<Text> = [
      "ANSWERED income 900",
      "ANSWERED heating boiler",
      "FINDING intake.eligible no",
      "FINDING intake.fuel gas",
    ]
    expect send("ann-again", "RESUME {ticket}") == told + heard + ["OK"]
    expect send("ann-again", "STORY") == told + heard + ["OK"]
  })
}

test "one reason is enough to skip a desk, even if other findings are still to come" {
  with_desks(fuel_desks, () => {
    declare("delivery", "NEEDS gas.amount oil.amount FINDS date")
    declare("pay", "NEEDS intake.fuel gas.amount FINDS paid WHEN gas.amount 1; intake.fuel Gas")
    expect pass_intake("ann", "yes", "gas").1
      == ["SKIPPED oil", "SKIPPED delivery", "SKIPPED pay", "ASK meter"]
  })
}

test "a desk that's ruled out keeps its decision, which counts again if its facts come back" {
  with_desks([intake_desk, gas_desk, oil_desk], () => {
    (ticket, _) = pass_intake("ann", "yes", "gas")
    _ = tell("ann", "meter M7")
    serve_next("gas", "amount 200")
    expect receive("ann").last() == "FINISHED"

    _ = tell("ann", "income 9000")
    expect intake_finds("ann", "no", "gas") == ["SKIPPED gas", "SKIPPED oil", "FINISHED"]
    expect look_up("gas", ticket) == ["DECISION 1 amount 200", "STANDING skipped", "OK"]
    expect send("ann", "STORY")[5..] == ["SKIPPED gas", "SKIPPED oil", "FINISHED", "OK"]

    expect tell("ann", "income 950") == [
      "RECHECK intake eligible fuel",
      "SUSPENDED gas amount",
      "PENDING oil",
      "WAIT intake",
      "OK",
    ]
    expect intake_finds("ann", "yes", "gas")
      == ["FINDING gas.amount 200", "SKIPPED oil", "FINISHED"]
  })
}

test "a desk that has left DESKS is still skipped by its last declaration" {
  with_desks([intake_desk, gas_desk, oil_desk, delivery_desk], () => {
    crash_and_restart([desks_setting(["intake", "delivery"])])
    declare("intake", intake_desk.declaration)
    expect pass_intake("ann", "yes", "wood").1
      == ["SKIPPED gas", "SKIPPED oil", "SKIPPED delivery", "FINISHED"]
    expect pass_intake("bo", "yes", "oil").1 == ["SKIPPED gas", "STALLED delivery"]
  })
}

// ## Optional findings

test "one desk can pay for either scheme, and is shown NONE for the one that's skipped" {
  with_desks(fuel_desks, () => {
    expect pass_intake("bo", "yes", "lpg").1 == ["SKIPPED oil", "SKIPPED delivery", "ASK meter"]
    expect tell("bo", "meter M7") == ["WAIT gas", "OK"]
    serve_next("gas", "amount 200")
    expect receive("bo")[2..] == ["FINDING gas.amount 200", "ASK bank"]
    expect tell("bo", "bank 1234") == ["WAIT pay", "OK"]
    expect send("pay", "NEXT")[1..] == [
      "FACT intake.eligible yes",
      "FACT gas.amount 200",
      "NONE oil.amount",
      "FACT bank 1234",
      "PROCEED 1",
      "OK",
    ]
    _ = send("pay", "DECIDE 1 paid 200")
    expect receive("bo")[2..] == ["FINDING pay.paid 200", "FINISHED"]
  })
}

test "a desk proceeds even if all of its optional findings are NONE" {
  with_desks(fuel_desks, () => {
    expect pass_intake("cy", "yes", "wood").1
      == ["SKIPPED gas", "SKIPPED oil", "SKIPPED delivery", "ASK bank"]
    _ = tell("cy", "bank 5678")
    expect send("pay", "NEXT")[1..5]
      == ["FACT intake.eligible yes", "NONE gas.amount", "NONE oil.amount", "FACT bank 5678"]
  })
}

test "a correction ends the skips that rested on it, and the same findings bring them back" {
  with_desks(fuel_desks, () => {
    _ = pay_for_gas("bo")
    expect tell("bo", "income 950") == [
      "RECHECK intake eligible fuel",
      "SUSPENDED gas amount",
      "SUSPENDED pay paid",
      "PENDING oil",
      "PENDING delivery",
      "WAIT intake",
      "OK",
    ]
    expect intake_finds("bo", "yes", "lpg") == [
      "FINDING gas.amount 200",
      "FINDING pay.paid 200",
      "SKIPPED oil",
      "SKIPPED delivery",
      "FINISHED",
    ]
  })
}

test "the desk that pays looks again if a caller switches from gas to oil" {
  with_desks(fuel_desks, () => {
    ticket = pay_for_gas("bo")
    _ = tell("bo", "heating tank")
    expect intake_finds("bo", "yes", "oil") == ["SKIPPED gas", "RECHECK pay paid", "ASK tank"]
    expect look_up("gas", ticket) == ["DECISION 1 amount 200", "STANDING skipped", "OK"]
    _ = tell("bo", "tank 1000")
    serve_next("oil", "amount 300")
    expect send("pay", "NEXT")[1..] == [
      "EARLIER paid 200",
      "FACT intake.eligible yes",
      "WAS gas.amount 200",
      "NONE gas.amount",
      "WAS oil.amount",
      "FACT oil.amount 300",
      "FACT bank 1234",
      "PROCEED 2",
      "OK",
    ]
    expect send("pay", "DECIDE 2 paid 300") == ["END decided", "OK"]
    expect standing("pay", ticket) == "counts"
  })
}

test "a decision that was made on NONE counts only while that desk is skipped" {
  advice_desk = Desk { name: "advice", declaration: "NEEDS gas.amount? FINDS note" }
  with_desks([intake_desk, gas_desk, advice_desk], () => {
    (ticket, heard) = pass_intake("ann", "no", "gas")
    expect heard == ["SKIPPED gas", "WAIT advice"]
    expect send("advice", "NEXT")[1..] == ["NONE gas.amount", "PROCEED 1", "OK"]
    _ = send("advice", "DECIDE 1 note leaflet")
    expect receive("ann").last() == "FINISHED"

    expect tell("ann", "income 90") == [
      "RECHECK intake eligible fuel",
      "SUSPENDED advice note",
      "PENDING gas",
      "WAIT intake",
      "OK",
    ]
    expect look_up("advice", ticket) == ["DECISION 1 note leaflet", "STANDING suspended", "OK"]
    expect intake_finds("ann", "yes", "gas") == ["ASK meter"]
    _ = tell("ann", "meter M7")
    serve_next("gas", "amount 200")
    expect receive("ann")[2..] == ["RECHECK advice note", "FINDING gas.amount 200", "WAIT advice"]
  })
}

// ## Changing a WHEN

test "a changed WHEN applies during a visit elsewhere" {
  with_desks(fuel_desks, () => {
    _ = bring_wood_to_pay("cy")
    declare("oil", oil_for_wood)
    expect receive("pay") == ["END withdrawn"]
    expect receive("cy") == ["PENDING oil", "PENDING delivery", "LEFT pay withdrawn", "ASK tank"]
  })
}

test "a changed WHEN leaves that desk's own decisions" {
  with_desks(fuel_desks, () => {
    ticket = pay_for_gas("bo")
    _ = tell("bo", "heating tank")
    _ = intake_finds("bo", "yes", "oil")
    _ = tell("bo", "tank 1000")
    serve_next("oil", "amount 300")
    serve_next("pay", "paid 300")
    close("bo")

    declare("oil", oil_for_wood)
    expect send("bo", "RESUME {ticket}").last_items(5)
      == ["SKIPPED gas", "FINDING pay.paid 300", "FINDING oil.amount 300", "ASK address", "OK"]
  })
}

test "a changed WHEN ends a visit to a desk that it rules out, by way of another" {
  with_desks(fuel_desks, () => {
    _ = pass_intake("ann", "yes", "oil")
    _ = tell("ann", "tank 1000")
    serve_next("oil", "amount 300")
    _ = receive("ann")
    _ = tell("ann", "address 4 Mill Lane")
    _ = send("delivery", "NEXT")
    declare("oil", oil_for_wood)
    expect receive("ann") == ["TRANSFER delivery"]

    // Oil's decision kept the desk open only while it counted.
    expect tell("ann", "tank 500")
      == ["SKIPPED oil", "SKIPPED delivery", "LEFT delivery withdrawn", "ASK bank", "OK"]
    expect receive("delivery") == ["END withdrawn"]
  })
}

test "a changed WHEN reaches a caller who is away, and a LOOKUP before they're back" {
  with_desks(fuel_desks, () => {
    ticket = bring_wood_to_pay("cy")
    _ = send("pay", "DECIDE 1 paid 0")
    close("cy")
    declare("oil", oil_for_wood)
    expect look_up("pay", ticket) == ["DECISION 1 paid 0", "STANDING suspended", "OK"]
    expect look_up("delivery", ticket) == ["STANDING undecided", "OK"]
    expect send("cy", "RESUME {ticket}")[5..]
      == ["SUSPENDED pay paid", "SKIPPED gas", "ASK tank", "OK"]

    declare("oil", oil_desk.declaration)
    expect receive("cy") == ["FINDING pay.paid 0", "SKIPPED oil", "SKIPPED delivery", "FINISHED"]
  })
}

test "when a changed WHEN and a decision on NONE race, the finding never counts" {
  with_desks(fuel_desks, () => {
    ticket = bring_wood_to_pay("cy")
    close("oil")
    (decided, _) = simulate(
      only: [],
      () => tasks.all(
        () => send("pay", "DECIDE 1 paid 0"),
        () => dial_in("oil", "oil", oil_for_wood),
      ),
    )

    was_first = decided == ["END decided", "OK"]
    expect was_first or decided == ["END withdrawn", "ERR no_visit"]
    saved: List<Text> = if was_first {
      ["DECISION 1 paid 0", "STANDING suspended"]
    } else {
      ["STANDING undecided"]
    }

    expect look_up("pay", ticket) == saved + ["OK"]
    expect receive("cy").last() == "ASK tank"
  })
}
