// A test that begins "whatever fails" runs many times, with a crash, a power loss, a full disk or a
// failed sync at each write.
import tasks
import server/scenarios { close, send_sigterm, set_disk_fault, start }
import ./helpers/fuels { bring_wood_to_pay, fuel_desks, oil_for_wood }
import ./helpers/grants { call_and_answer, finish_ann, grant_desks }
import ./helpers/steps { amend, call, dial_in, receive, send, with_desks }

with scenarios

test "whatever fails, a confirmed correction is kept, and never without its suspensions" {
  with_desks(grant_desks, () => {
    ticket = finish_ann()
    expect send("ann", "ANSWER income 2000") == ["CHECK 5 income 2000", "OK"]
    reply = simulate(() => send("ann", "YES 5"))

    lines = send("ann-again", "RESUME {ticket}")
    was_saved = lines[0] == "ANSWERED income 2000"
      and lines[4..] == [
        "RECHECK intake band",
        "SUSPENDED grant amount",
        "SUSPENDED supply credit date",
        "WAIT intake",
        "OK",
      ]
    was_dropped = lines[0] == "ANSWERED income 900" and lines.last_items(2) == ["FINISHED", "OK"]
    expect was_saved or (was_dropped and not reply.has("ANSWERED income 2000"))
  })
}

test "whatever fails, a caller isn't sent back to a desk that was told its decision was recorded" {
  with_desks(grant_desks, () => {
    ticket = call_and_answer("ann")
    _ = send("intake", "NEXT")
    reply = simulate(() => send("intake", "DECIDE 1 band low"))

    lines = send("ann-again", "RESUME {ticket}")[4..]
    was_saved = lines == ["FINDING intake.band low", "WAIT grant", "OK"]
    expect was_saved or (lines == ["WAIT intake", "OK"] and not reply.has("END decided"))
  })
}

test "whatever fails, a caller doesn't hear of a decision that wasn't saved" {
  with_desks(grant_desks, () => {
    ticket = call_and_answer("ann")
    _ = send("intake", "NEXT")
    (_, heard) = simulate(
      () => tasks.all(() => send("intake", "DECIDE 1 band low"), () => send("ann", "STORY"))
    )

    finding = "FINDING intake.band low"
    expect send("ann-again", "RESUME {ticket}").has(finding) or not heard.has(finding)
  })
}

test "whatever fails, a changed WHEN is kept with all that it does to a story, or not at all" {
  with_desks(fuel_desks, () => {
    ticket = bring_wood_to_pay("cy")
    _ = send("pay", "DECIDE 1 paid 0")
    close("oil")
    reply = simulate(() => dial_in("oil", "oil", oil_for_wood))

    lines = send("cy-again", "RESUME {ticket}")[5..]
    was_saved = lines == ["SUSPENDED pay paid", "SKIPPED gas", "ASK tank", "OK"]
    was_dropped = lines
      == ["FINDING pay.paid 0", "SKIPPED gas", "SKIPPED oil", "SKIPPED delivery", "FINISHED", "OK"]
    expect was_saved or (was_dropped and reply != ["OK"])
  })
}

// Whichever clerk comes second only repeats the findings, but their OK has to wait for the disk
// too.
test "whatever fails, an amendment that got OK is kept, and never without its rechecks" {
  with_desks(grant_desks, () => {
    ticket = finish_ann()
    _ = dial_in("relief", "grant", "NEEDS intake.band bill FINDS amount")
    if each(false, true) { close("ann") }
    heard =
      simulate(() => tasks.map(["grant", "relief"], clerk => amend(clerk, ticket, "1 amount 30")))

    lines = send("ann-again", "RESUME {ticket}")[5..]
    was_saved =
      lines == ["FINDING grant.amount 30", "RECHECK supply credit date", "WAIT supply", "OK"]
    was_dropped =
      lines[0] == "FINDING grant.amount 300" and lines.last_items(2) == ["FINISHED", "OK"]
    expect was_saved or (was_dropped and not heard.has(["OK"]))
  })
}

test "while the disk is full, an answer is refused but a visit goes on" {
  with_desks(grant_desks, () => {
    _ = call_and_answer("ann")
    _ = send("intake", "NEXT")
    _ = send("ann", "ANSWER income 2000")
    set_disk_fault(:full)
    expect send("ann", "YES 5") == ["ERR try_later"]
    expect send("ann", "SAY intake hello") == ["OK"]
    expect receive("intake") == ["SAID hello"]
    close("intake")
    expect receive("ann") == ["LEFT intake hung_up", "WAIT intake"]

    set_disk_fault(:ok)
    expect send("ann", "YES 5") == ["ANSWERED income 2000", "OK"]
  })
}

// At a rare length of its journal, such as 2,030 bytes, the store takes a clean stop for a crash,
// and needs room for a copy. The desks alone come to just that length, so this saves a story too.
test "the relay starts on a full disk" {
  with_desks(grant_desks, () => {
    _ = call("ann")
    send_sigterm()
    set_disk_fault(:full)
    start([])
    expect dial_in("again", "intake", "NEEDS income household FINDS band") == ["OK"]
  })
}
