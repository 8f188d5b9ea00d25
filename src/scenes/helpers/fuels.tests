// Desks for each kind of fuel, most of which say whom they're for, and ways to bring a caller to
// them.
import ./steps { call, declare, Desk, receive, send, serve_next, tell }

pub const intake_desk = Desk {
  name: "intake",
  declaration: "NEEDS income heating FINDS eligible fuel",
}

pub const gas_desk = Desk {
  name: "gas",
  declaration: "NEEDS intake.eligible intake.fuel meter FINDS amount WHEN intake.eligible yes; intake.fuel gas; intake.fuel lpg",
}

pub const oil_desk = Desk {
  name: "oil",
  declaration: "NEEDS intake.eligible intake.fuel tank FINDS amount WHEN intake.eligible yes; intake.fuel oil",
}

pub const delivery_desk = Desk {
  name: "delivery",
  declaration: "NEEDS oil.amount address FINDS date",
}

pub const pay_desk = Desk {
  name: "pay",
  declaration: "NEEDS intake.eligible gas.amount? oil.amount? bank FINDS paid WHEN intake.eligible yes",
}

pub const fuel_desks: List<Desk> = [intake_desk, gas_desk, oil_desk, delivery_desk, pay_desk]

pub const oil_for_wood =
  "NEEDS intake.eligible intake.fuel tank FINDS amount WHEN intake.eligible yes; intake.fuel wood"

// A caller sees both of these, and neither needs the other.
pub const independent_desks: List<Desk> = [
  Desk { name: "oil", declaration: "NEEDS income FINDS amount" },
  Desk { name: "gas", declaration: "NEEDS income FINDS amount" },
]

// Begins a story, and has intake decide. Returns the ticket, and what follows the findings.
pub fn pass_intake(connection: Str, eligible: Str, fuel: Str) -> (Text, List<Text>) {
  ticket = call(connection)
  expect tell(connection, "income 900") == ["ASK heating", "OK"]
  expect tell(connection, "heating boiler") == ["WAIT intake", "OK"]
  (ticket, intake_finds(connection, eligible, fuel))
}

// Returns what the caller hears after the findings.
pub fn intake_finds(connection: Str, eligible: Str, fuel: Str) -> List<Text> {
  serve_next("intake", "eligible {eligible}; fuel {fuel}")
  lines = receive(connection)
  expect lines[..4] == [
    "TRANSFER intake",
    "LEFT intake decided",
    "FINDING intake.eligible {eligible}",
    "FINDING intake.fuel {fuel}",
  ]
  copy lines[4..]
}

// Takes a gas customer through every desk. Gas and pay each find 200. Returns their ticket.
pub fn pay_for_gas(connection: Str) -> Text {
  (ticket, _) = pass_intake(connection, "yes", "lpg")
  for answer in ["meter M7", "bank 1234"] { _ = tell(connection, answer) }
  serve_next("gas", "amount 200")
  serve_next("pay", "paid 200")
  expect receive(connection).last() == "FINISHED"
  ticket
}

// Brings a caller who burns wood to pay's clerk, and returns their ticket.
pub fn bring_wood_to_pay(connection: Str) -> Text {
  (ticket, _) = pass_intake(connection, "yes", "wood")
  _ = tell(connection, "bank 5678")
  _ = send("pay", "NEXT")
  expect receive(connection) == ["TRANSFER pay"]
  ticket
}

// Intake dials in, and finds that Ann burns gas. Returns her ticket.
pub fn find_that_ann_burns_gas() -> Text {
  declare("intake", "NEEDS FINDS fuel")
  ticket = call("ann")
  serve_next("intake", "fuel gas")
  ticket
}
