// Plays the same call with different undeclared answers, and compares all that a clerk hears.
import server/scenarios
import ./helpers/grants { grant_desks }
import ./helpers/steps {
  call, dial_in, receive, reference_of, send, serve_next, tell, visit_line, with_desks,
}

with scenarios

// Answers that grant hasn't declared a need for.
data Secrets { income: Text, household: Text, meter: Text, new_meter: Text }

// Sends each request, guesses at the secrets included, and returns all that the clerk hears.
fn probe_as_grant(ticket: Str) -> List<Text> {
  requests: List<Text> = [
    "PROPOSE income 900",
    "PROPOSE household 3",
    "PROPOSE meter M7",
    "PROPOSE religion none",
    "PROPOSE bill 700",
    "PROPOSE bill 701",
    "SAY hello",
    "NEXT",
    "DECIDE 9 amount 1",
    "DECIDE 1 band low",
    "AMEND {reference_of(ticket)} 1 band low",
    "AMEND {reference_of(ticket)} 1 amount 30",
    "LOOKUP {reference_of(ticket)}",
  ]
  requests.flat_map(request => send("grant", request))
}

// Ann sees grant twice, and corrects her secrets during a visit and between the two.
fn all_that_grant_hears(secrets: Secrets) -> List<Text> {
  var heard = List<Text>()
  with_desks(grant_desks, () => {
    ticket = call("ann")
    heard.append(probe_as_grant(ticket))
    for answer in [
      "income {secrets.income}",
      "household {secrets.household}",
      "meter {secrets.meter}",
      "bill 640",
    ] {
      _ = tell("ann", answer)
    }

    serve_next("intake", "band low")
    heard.append(probe_as_grant(ticket))
    _ = send("ann", "NO 5")
    _ = send("ann", "ANSWER meter {secrets.new_meter}")
    heard.append(probe_as_grant(ticket))
    expect send("ann", "YES 6").has("ANSWERED meter {secrets.new_meter}")
    heard.append(send("grant", "DECIDE 1 amount 300"))

    _ = receive("ann")
    _ = tell("ann", "income {secrets.household}")
    heard.append(probe_as_grant(ticket))
    serve_next("intake", "band middle")
    heard.append(probe_as_grant(ticket))
    heard.append(send("grant", "DROP"))
    heard.append(dial_in("other", "grant", "NEEDS income FINDS amount"))
    heard = heard.map(line => if line == visit_line(ticket) { "VISIT" } else { line })
  })

  heard
}

test "a clerk hears the same, refusals included, whatever the answers that they didn't declare" {
  // The clerk's guesses are right in this world, and the meter's correction changes nothing.
  heard =
    all_that_grant_hears(Secrets { income: "900", household: "3", meter: "M7", new_meter: "M7" })
  expect heard.count(line => line == "VISIT") == 2
  for line in ["END decided", "WAS intake.band low", "STANDING suspended", "ERR busy"] {
    expect heard.has(line)
  }

  secrets = each(
    Secrets { income: "3", household: "900", meter: "M8", new_meter: "M7" },
    Secrets { income: "9".repeat(400), household: "low", meter: "640", new_meter: "700" },
  )
  expect all_that_grant_hears(secrets) == heard
}
