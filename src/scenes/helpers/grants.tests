// Three desks that every caller sees, and ways to bring a caller to them.
import server/scenarios { close }
import ./steps { call, Desk, dial_in, receive, serve_next, tell }

// Each of these needs a finding from the one before.
pub const grant_desks: List<Desk> = [
  Desk { name: "intake", declaration: "NEEDS income household FINDS band" },
  Desk { name: "grant", declaration: "NEEDS intake.band bill FINDS amount" },
  Desk { name: "supply", declaration: "NEEDS grant.amount meter FINDS credit date" },
]

pub const grant_desk_names: List<Text> = grant_desks.map(desk => desk.name)

// Begins a story that has every answer, and returns its ticket.
pub fn call_and_answer(connection: Str) -> Text {
  ticket = call(connection)
  for answer in ["income 900", "household 3", "bill 640", "meter M7"] {
    _ = tell(connection, answer)
  }

  ticket
}

// Takes Ann through every desk, and returns her ticket.
pub fn finish_ann() -> Text {
  ticket = call_and_answer("ann")
  serve_next("intake", "band low")
  serve_next("grant", "amount 300")
  serve_next("supply", "credit 300; date March")
  expect receive("ann").last() == "FINISHED"
  ticket
}

// Grant decides on intake's `note`, and then stops needing it. Returns Ann's ticket.
pub fn decide_on_a_note_and_drop_it() -> Text {
  _ = dial_in("intake", "intake", "NEEDS income household FINDS band note")
  _ = dial_in("early", "grant", "NEEDS intake.note bill FINDS amount")
  _ = dial_in("supply", "supply", "NEEDS grant.amount meter FINDS credit date")
  ticket = call_and_answer("ann")
  serve_next("intake", "band low; note urgent")
  serve_next("early", "amount 300")
  close("early")
  expect dial_in("grant", "grant", "NEEDS bill FINDS amount") == ["OK"]
  _ = receive("ann")
  ticket
}
