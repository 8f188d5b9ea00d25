// The queue for a desk, and what a caller and a clerk can do during a visit.
import tasks
import server/scenarios { close }
import /src/main { with_relay }
import ./helpers/fuels { independent_desks }
import ./helpers/grants { call_and_answer, grant_desks }
import ./helpers/steps { call, dial_in, exchange, receive, send, tell, visit_line, with_desks }

with scenarios

// ## The queue

test "callers are served in the order that they called, and keep their place if a clerk hangs up" {
  with_desks(grant_desks, () => {
    ann = call("ann")
    bo = call_and_answer("bo")
    for answer in ["income 5", "household 1"] { _ = tell("ann", answer) }
    expect send("intake", "NEXT")[0] == visit_line(ann)
    expect send("intake", "NEXT") == ["ERR in_visit"]

    close("intake")
    expect receive("ann") == ["TRANSFER intake", "LEFT intake hung_up", "WAIT intake"]
    _ = dial_in("relief", "intake", "NEEDS household income FINDS band")
    expect send("relief", "NEXT")[0] == visit_line(ann)

    close("ann")
    expect receive("relief") == ["END hung_up"]
    expect send("relief", "DECIDE 1 band low") == ["ERR no_visit"]
    expect send("relief", "NEXT")[0] == visit_line(bo)
  })
}

test "when two clerks ask for the only caller at once, one gets them" {
  with_desks(grant_desks, () => {
    _ = dial_in("relief", "intake", "NEEDS income household FINDS band")
    ticket = call_and_answer("ann")
    replies =
      simulate(only: [], () => tasks.map(["intake", "relief"], clerk => send(clerk, "NEXT")))
    expect replies.map(lines => lines[0]).sorted() == ["OK", visit_line(ticket)]
    expect receive("ann") == ["TRANSFER intake"]
  })
}

test "if several desks have a free clerk, the caller goes to the first by name" {
  with_desks(independent_desks, () => {
    for desk in ["oil", "gas"] { expect send(desk, "NEXT") == ["OK"] }
    _ = call("ann")
    expect tell("ann", "income 900") == ["TRANSFER gas", "OK"]
    expect receive("oil").is_empty()

    _ = send("gas", "DECIDE 1 amount 200")
    expect receive("ann") == ["LEFT gas decided", "FINDING gas.amount 200", "TRANSFER oil"]
    _ = send("oil", "DECIDE 1 amount 0")
    expect receive("ann") == ["LEFT oil decided", "FINDING oil.amount 0", "FINISHED"]
  })
}

test "a caller who is dropped keeps their story, and goes to the back of the queue" {
  with_desks(grant_desks, () => {
    ann = call_and_answer("ann")
    bo = call_and_answer("bo")
    _ = send("intake", "NEXT")
    expect send("intake", "DROP") == ["END hung_up", "OK"]
    expect receive("ann") == ["TRANSFER intake", "LEFT intake hung_up", "BYE dropped"]
    expect send("ann-again", "RESUME {ann}")[3..] == ["ANSWERED meter M7", "WAIT intake", "OK"]
    expect send("intake", "NEXT")[0] == visit_line(bo)
  })
}

// ## Talking

test "what's said in a visit reaches the other side, and nobody else" {
  with_desks(grant_desks, () => {
    _ = call_and_answer("ann")
    _ = call_and_answer("bo")
    expect send("ann", "SAY intake hello?") == ["ERR no_visit"]
    _ = send("intake", "NEXT")
    _ = send("grant", "NEXT")
    expect send("intake", "SAY How can I help?") == ["OK"]
    expect send("ann", "SAY intake I lost my job; it's cold")
      == ["TRANSFER intake", "SAID intake How can I help?", "OK"]
    expect receive("intake") == ["SAID I lost my job; it's cold"]

    _ = send("intake", "DECIDE 1 band low")
    expect send("ann", "SAY intake and I'm ill").last_items(2) == ["TRANSFER grant", "ERR no_visit"]
    expect send("intake", "SAY Get well") == ["ERR no_visit"]
    expect receive("grant")[1..] == ["FACT intake.band low", "FACT bill 640", "PROCEED 1"]
    expect receive("bo").is_empty()
  })
}

test "a direction mark is refused from either side, but a joiner is passed on" {
  with_desks(grant_desks, () => {
    _ = call_and_answer("ann")
    _ = send("intake", "NEXT")
    _ = receive("ann")
    expect send("ann", "ANSWER income 9\u{200f}00") == ["ERR malformed"]
    expect send("ann", "SAY intake a\u{200f}b") == ["ERR malformed"]
    expect send("intake", "SAY a\u{200f}b") == ["ERR malformed"]
    expect send("ann", "SAY intake a\u{200d}b") == ["OK"]
    expect receive("intake") == ["SAID a\u{200d}b"]
  })
}

test "neither side can pile up words for one who has stopped reading" {
  with_desks(grant_desks, () => {
    _ = call_and_answer("ann")
    _ = send("intake", "NEXT")
    (speaker, say) = each(("ann", "SAY intake"), ("intake", "SAY"))
    replies = exchange(speaker, "{say} {"x".repeat(2_000)}\n".repeat(400))
    expect replies.last() == "ERR busy"
  })
}

test "the longest speech that's accepted reaches the other side in a line of 8,192 bytes at most" {
  desk = "d".repeat(32)
  (speaker, say, hearer) = each(("clerk", "SAY", "ann"), ("ann", "SAY {desk}", "clerk"))
  with_relay([desk], () => {
    _ = dial_in("clerk", desk, "NEEDS FINDS band")
    _ = call("ann")
    _ = send("clerk", "NEXT")
    _ = receive("ann")

    var request = "{say} ".pad_end(8_192, 'x')
    while send(speaker, request) == ["ERR malformed"] { _ = request.pop() }
    [said] = receive(hearer) else panic("one line")
    expect 8_100 < said.size <= 8_192
  })
}

// ## Proposals

test "a clerk can propose a correction, and only the caller can confirm it" {
  with_desks(grant_desks, () => {
    _ = call_and_answer("ann")
    _ = send("intake", "NEXT")
    expect send("intake", "PROPOSE bill 1") == ["ERR not_needed"]
    expect send("intake", "PROPOSE income 90") == ["OK"]
    expect send("intake", "YES 5") == ["ERR unknown"]
    expect send("intake", "PROPOSE household 4") == ["ERR busy"]
    expect send("ann", "NO 5") == ["TRANSFER intake", "CHECK 5 income 90", "OK"]

    expect send("intake", "PROPOSE household 4") == ["DECLINED income", "OK"]
    expect send("ann", "YES 6") == ["CHECK 6 household 4", "ANSWERED household 4", "OK"]
    expect receive("intake")
      == ["AGREED household", "WAS household 3", "FACT household 4", "PROCEED 2"]
  })
}

test "a proposal outlasts its visit, but the next clerk doesn't hear the reply" {
  with_desks(grant_desks, () => {
    _ = call_and_answer("ann")
    _ = send("intake", "NEXT")
    _ = send("intake", "PROPOSE income 90")
    _ = send("intake", "DECIDE 1 band low")
    _ = send("grant", "NEXT")
    expect send("ann", "NO 5").last() == "OK"
    for desk in ["intake", "grant"] { expect receive(desk).is_empty() }
  })
}
