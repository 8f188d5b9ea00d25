// Desks that dial in, change what they need or find, or close.
import server/scenarios { close, write_bytes }
import /src/main { with_relay }
import ./helpers/grants {
  call_and_answer, decide_on_a_note_and_drop_it, finish_ann, grant_desk_names, grant_desks,
}
import ./helpers/steps {
  call, crash_and_restart, desks_setting, dial_in, look_up, receive, send, serve_next, tell,
  with_desks,
}

with scenarios

// ## Dialing in

test "a desk needs its token" {
  with_relay(grant_desk_names, () => {
    reply = write_bytes("stranger", "DESK guess NEEDS income FINDS band\n", 1s)
    expect reply.bytes() == "ERR token\n"
    expect reply.is_closed()
  })
}

test "a declaration survives a power failure" {
  with_relay(grant_desk_names, () => {
    expect dial_in("early", "grant", "NEEDS intake.band FINDS amount") == ["ERR no_such_finding"]
    expect dial_in("intake", "intake", "NEEDS income FINDS band") == ["OK"]
    crash_and_restart()
    expect dial_in("grant", "grant", "NEEDS intake.band FINDS amount") == ["OK"]
  })
}

test "a desk's needs can change only when no clerk is there" {
  with_desks(grant_desks, () => {
    expect dial_in("second", "intake", "NEEDS income FINDS band") == ["ERR in_use"]
    close("intake")
    _ = call("ann")
    expect tell("ann", "income 900") == ["ASK household", "OK"]
    expect dial_in("third", "intake", "NEEDS income FINDS band") == ["OK"]
    expect receive("ann") == ["WAIT intake"]
  })
}

// ## Changing needs

test "a desk that comes to need more doesn't call back those that it has seen" {
  with_desks(grant_desks, () => {
    _ = finish_ann()
    close("intake")
    expect dial_in("wider", "intake", "NEEDS income household rent FINDS band") == ["OK"]
    expect receive("ann").is_empty()
    expect tell("ann", "rent 400") == ["OK"]
    expect send("wider", "NEXT") == ["OK"]
  })
}

test "a desk that drops a need isn't shown that fact again, even as it was last time" {
  with_desks(grant_desks, () => {
    _ = finish_ann()
    close("intake")
    expect dial_in("narrower", "intake", "NEEDS household FINDS band") == ["OK"]
    expect tell("ann", "income 2000")[0] == "RECHECK intake band"
    expect send("narrower", "NEXT")[1..]
      == ["EARLIER band low", "FACT household 3", "PROCEED 1", "OK"]
  })
}

test "a suspended desk isn't seen again if the finding that it has stopped needing is confirmed" {
  with_relay(grant_desk_names, () => {
    _ = decide_on_a_note_and_drop_it()
    _ = send("grant", "NEXT")
    expect tell("ann", "income 950")
      == ["RECHECK intake band note", "SUSPENDED grant amount", "WAIT intake", "OK"]
    serve_next("intake", "band low; note urgent")
    expect receive("ann").last_items(2) == ["FINDING grant.amount 300", "WAIT supply"]
    expect receive("grant").is_empty()
  })
}

test "a visit ends if a correction is taken back, and leaves the desk only suspended" {
  with_relay(grant_desk_names, () => {
    _ = decide_on_a_note_and_drop_it()
    for answer in ["income 950", "bill 700"] { _ = tell("ann", answer) }
    expect send("grant", "NEXT").has("FACT bill 700")
    _ = receive("ann")
    expect tell("ann", "bill 640")
      == ["SUSPENDED grant amount", "LEFT grant withdrawn", "WAIT intake", "OK"]
  })
}

// ## Changing findings

test "a decision has to be rechecked once a finding that it used is no longer made" {
  with_relay(grant_desk_names, () => {
    ticket = decide_on_a_note_and_drop_it()
    close("intake")
    expect dial_in("narrower", "intake", "NEEDS income household FINDS band") == ["OK"]
    _ = tell("ann", "income 950")
    serve_next("narrower", "band low")
    expect receive("ann")[2..] == ["FINDING intake.band low", "RECHECK grant amount", "WAIT grant"]
    expect look_up("grant", ticket) == ["DECISION 1 amount 300", "STANDING recheck", "OK"]
  })
}

test "a desk can't add a finding that one of its decisions lacks" {
  with_desks(grant_desks, () => {
    _ = call_and_answer("ann")
    serve_next("intake", "band low")
    for desk in ["intake", "grant"] { close(desk) }
    expect dial_in("a", "grant", "NEEDS intake.band bill FINDS amount note") == ["OK"]
    expect dial_in("b", "intake", "NEEDS income household FINDS band note") == ["ERR finding_added"]
  })
}

test "a desk can take back a finding that it left out by mistake" {
  with_desks(grant_desks, () => {
    _ = finish_ann()
    close("supply")
    expect dial_in("slip", "supply", "NEEDS grant.amount meter FINDS credit") == ["OK"]
    close("slip")
    expect dial_in("again", "supply", "NEEDS grant.amount meter FINDS credit date") == ["OK"]
  })
}

// ## Closing

test "callers skip a desk whose token is taken away, and wait if another needs its finding" {
  with_desks(grant_desks, () => {
    ticket = call_and_answer("ann")
    serve_next("intake", "band low")
    crash_and_restart([desks_setting(["intake", "supply"])])
    expect send("ann-again", "RESUME {ticket}").last_items(2) == ["STALLED supply", "OK"]
    expect dial_in("a", "grant", "NEEDS intake.band bill FINDS amount") == ["ERR token"]
    expect dial_in("b", "supply", "NEEDS meter FINDS credit date") == ["OK"]
    serve_next("b", "credit 0; date never")
    expect receive("ann-again").last() == "FINISHED"
  })
}

test "a suspended desk looks again if the finding that it has stopped needing can't be confirmed" {
  with_relay(grant_desk_names, () => {
    ticket = decide_on_a_note_and_drop_it()
    crash_and_restart([desks_setting(["grant"])])
    _ = dial_in("relief", "grant", "NEEDS bill FINDS amount")
    _ = send("ann-again", "RESUME {ticket}")
    expect tell("ann-again", "income 950")
      == ["RECHECK intake band note", "SUSPENDED grant amount", "WAIT grant", "OK"]

    _ = send("relief", "NEXT")
    _ = receive("ann-again")
    expect tell("ann-again", "meter M8") == ["OK"]
    expect send("relief", "DECIDE 1 amount 300") == ["END decided", "OK"]
    expect receive("ann-again").last() == "FINISHED"
  })
}

test "a suspended desk isn't seen again if a return to another can confirm its finding" {
  with_desks(grant_desks, () => {
    ticket = finish_ann()
    crash_and_restart([desks_setting(["grant", "supply"])])
    expect dial_in("a", "grant", "NEEDS bill FINDS amount") == ["OK"]
    expect dial_in("b", "supply", "NEEDS meter FINDS credit date") == ["OK"]
    _ = send("b", "NEXT")
    _ = send("ann-again", "RESUME {ticket}")
    expect tell("ann-again", "income 950").last_items(2) == ["WAIT grant", "OK"]

    serve_next("a", "amount 300")
    expect receive("ann-again").last() == "FINISHED"
    expect receive("b").is_empty()
  })
}
