// Desks that have swapped order, and wait for each other's skips in a circle.
import server/scenarios
import /src/main { with_relay }
import ./helpers/fuels { find_that_ann_burns_gas }
import ./helpers/steps {
  crash_and_restart, declare, expect_news, look_up, receive, send, serve_next, standing, tell,
}

with scenarios

// This rules out a caller who burns gas.
const ruled_out = "NEEDS intake.fuel FINDS x WHEN intake.fuel oil"

// Tries every order of these names.
fn each_order(names: [Text]) -> List<Text> {
  var left = copy names
  List.filled_by(names.size, _ => left.remove(each(0..left.size)))
}

test "once both desks in a circle have been skipped, the first by name stays so" {
  [earlier, later] = each_order(["a", "b"]) else panic("two")
  with_relay(["intake", "a", "b"], () => {
    ticket = find_that_ann_burns_gas()
    declare(later, ruled_out)
    declare(earlier, "NEEDS {later}.x? income FINDS x")
    _ = receive("ann")
    _ = tell("ann", "income 900")
    serve_next(earlier, "x 1")
    declare(earlier, ruled_out)
    declare(later, "NEEDS {earlier}.x? income FINDS x")
    serve_next(later, "x 1")
    declare(later, ruled_out)
    _ = receive("ann")
    expect_news(
      send("ann", "STORY")[1..],
      ["FINDING intake.fuel gas", "SKIPPED {earlier}", "FINDING {later}.x 1"],
      ["FINISHED", "OK"],
    )

    expect tell("ann", "income 90") == ["SKIPPED {later}", "OK"]
    expect tell("ann", "income 900") == ["FINDING b.x 1", "OK"]
    expect standing("a", ticket) == "skipped" and standing("b", ticket) == "counts"
  })
}

test "a caller and the desks are told the same, before and after calling again or a restart" {
  names = each_order(["a", "b", "c", "pay"])
  [a, b, c, pay] = names else panic("four")
  with_relay(names + ["intake"], () => {
    ticket = find_that_ann_burns_gas()
    declare(c, ruled_out)
    declare(a, "NEEDS {c}.x? FINDS x")
    serve_next(a, "x 1")
    declare(b, "NEEDS {a}.x? FINDS x")
    serve_next(b, "x 1")
    declare(pay, "NEEDS {a}.x? FINDS paid")
    serve_next(pay, "paid 300")
    expect receive("ann").last() == "FINISHED"
    for desk in [a, b] { declare(desk, ruled_out) }
    expect receive("ann").is_empty()

    declare(c, "NEEDS {a}.x {b}.x FINDS x WHEN {a}.x 1")
    expect_news(
      receive("ann"),
      ["SKIPPED {a}", "SKIPPED {b}", "RECHECK {pay} paid"],
      ["WAIT {pay}"],
    )
    expect names.map(desk => standing(desk, ticket)) == ["skipped", "skipped", "skipped", "recheck"]

    serve_next(pay, "paid 0")
    expect receive("ann")[2..] == ["FINDING {pay}.paid 0", "FINISHED"]
    expect look_up(pay, ticket) == ["DECISION 2 paid 0", "STANDING counts", "OK"]

    told: List<Text> = [
      "FINDING intake.fuel gas",
      "SKIPPED {a}",
      "SKIPPED {b}",
      "SKIPPED {c}",
      "FINDING {pay}.paid 0",
    ]
    expect_news(send("ann-again", "RESUME {ticket}"), told, ["FINISHED", "OK"])
    crash_and_restart()
    expect_news(send("ann-once-more", "RESUME {ticket}"), told, ["FINISHED", "OK"])
  })
}

test "a mistyped answer that's put right brings back a grant that rests on desks in a circle" {
  names = each_order(["a", "b", "grant", "pay"])
  [a, b, grant, pay] = names else panic("four")
  with_relay(names + ["intake"], () => {
    ticket = find_that_ann_burns_gas()
    declare(b, ruled_out)
    declare(a, "NEEDS {b}.x? FINDS x")
    serve_next(a, "x 1")
    declare(a, ruled_out)
    declare(b, "NEEDS {a}.x? FINDS x")
    serve_next(b, "x 1")
    declare(b, ruled_out)

    declare(grant, "NEEDS {a}.x? income FINDS amount")
    _ = receive("ann")
    _ = tell("ann", "income 900")
    serve_next(grant, "amount 300")
    declare(pay, "NEEDS {grant}.amount? FINDS paid")
    serve_next(pay, "paid 300")
    expect receive("ann").last() == "FINISHED"

    declare(grant, "NEEDS {a}.x? income intake.fuel FINDS amount WHEN intake.fuel oil")
    expect receive("ann").is_empty()
    expect_news(
      tell("ann", "income 90"),
      ["SKIPPED {grant}", "RECHECK {pay} paid"],
      ["WAIT {pay}", "OK"],
    )
    expect_news(
      tell("ann", "income 900"),
      ["FINDING {grant}.amount 300", "FINDING {pay}.paid 300"],
      ["FINISHED", "OK"],
    )
    for desk in [grant, pay] { expect standing(desk, ticket) == "counts" }
  })
}
