# Notes

## Open questions about the spec

- **When are a decision's facts back "only because its own desk is skipped"?** Here it's when letting
  it count would take them away, or would leave another desk in its circle skipped with all of its
  facts back. The relay looks for another way with the other skips kept where they can be. It doesn't
  try every combination, which could take for ever, so where several circles interlock it can miss one.

## Rules that must always hold

1. A clerk sees only the facts that their desk has declared a need for, and no reply or refusal gives
   away the value of another.
2. A finding that's based on an answer that I've corrected doesn't count, and isn't passed to any
   desk, until it's confirmed again.
3. I'm never sent back to a desk whose facts haven't changed. A finding that can never be confirmed
   again counts as changed.
4. Only an answer that I've confirmed is used, just as it was read back to me.
5. I never have to repeat a confirmed answer, even after I hang up or the relay crashes.
6. When a desk has to see me and has enough to proceed, I don't wait while a clerk there is free.
7. What I say at one desk is heard at that desk alone.
8. A decision goes only into the story that its clerk was shown, under their own desk.
9. Neither I nor a desk is told that a finding counts, or that I've finished, unless it's so.
10. I'm never asked questions for a desk that doesn't apply to me, or sent there.
11. I never miss a desk because of a finding that no longer counts.
12. A decision made because I skipped a desk counts only while I still skip it.
13. An amendment changes only that desk's own findings, in the story that it names.
14. Once a finding is amended, no decision that was made on a different value of it counts.
15. No clerk replaces findings without quoting a number that stands for those very findings.
16. I and the desks are told the same about what counts and what's skipped. Calling again, or
    restarting the relay, doesn't change that.
17. A decision whose facts are all back counts, unless they're back only because its own desk is
    skipped.

## Other rules

Callers
- A caller sees every desk in `DESKS` that they don't skip. A desk that's added later sees them when
  they next call.
- A finding counts again, with no visit, once every fact under it is back to what its desk saw.
- A caller returns to a `SUSPENDED` desk only if no other desk can get anywhere, and not while a
  return to another could confirm all that it's waiting for. If such desks are waiting for one
  another in a circle, any of them may come first.
- A finding that can never be confirmed again counts as changed only for the rule on returns. The
  desk that used it is still announced as `SUSPENDED`.
- If either side hangs up before the clerk decides, the caller goes to that desk again.
- `STORY` and `RESUME` never say `PENDING`, even if a skip ended while the caller was away.
- A caller is told `SKIPPED` and `PENDING` for a desk that has left `DESKS`, as for any other.
- The queue is in the order that people connected. A caller keeps their place if they're sent back or
  their clerk hangs up, and loses it if they call again.
- If several desks have a free clerk, the caller goes to the first by name.
- The relay asks a desk's questions only once that desk has the findings that it needs. It goes on
  asking while the caller waits for another desk.
- An answer is refused unless some desk needs it, even a skipped one, or the story already has it.
- Values are compared exactly, apart from spaces at the ends, so `900.00` is a correction of `900`.
- A caller has one check open at a time. Their own `ANSWER` replaces it, and a clerk's `PROPOSE` is
  refused. It outlasts a visit, but not a call.
- A story is removed 90 days after its last `CALL` or `RESUME`. If its caller is on the line then, it
  gets another 90.
- One address may begin 1,000 stories an hour. Behind a proxy, all callers share that.
- Callers may hold three quarters of the connections that fit on the machine, so that clerks can
  still dial in. After that, `CALL` and `RESUME` get `ERR try_later`.

Desks
- The relay won't start unless all of the names in `DESKS` fit in one line. At least 248 always do.
- Nobody approves a desk's needs. It's shown the answers that callers had already given for others.
- A desk's findings depend on all of the facts that it was shown, and only its latest decision is kept.
- A desk may have several clerks. It can change its declaration only when none of them is connected.
  Just after the last hangs up, it may still get `ERR in_use`, and should try again.
- A desk can only need a finding that has been declared, so the first time, desks dial in in order.
  It can't need its own finding, even through other desks, or drop one that another desk needs.
- A desk can't add a finding while any story has a decision of its that lacks it. Give the finding to
  a new desk.
- When a desk changes its needs, its old decisions are still judged by the facts that they were made
  on. So a new need calls nobody back, and a change to a dropped one does. A finding that a desk no
  longer makes counts as changed, once that desk has decided again or amended its findings.
- A pair that's repeated in a `WHEN` means nothing more, but counts toward the 16.
- `LOOKUP` goes by the present declarations, even if the caller hasn't called since one changed.
- A skip can't rest on a decision that counts only because of that same skip.
- A new decision can need a recheck at once, if it was made on a `NONE` and brings back that skipped
  desk's decision. This takes desks that have swapped order.
- In a circle, the desk that "was skipped first" goes by the story as it was last saved. A skip that
  only `LOOKUP` has reported, while the caller was away, doesn't count for that.
- A closed desk's decisions go on counting. Its needs stay too, so another desk can't drop a finding
  that it used, and a desk may still declare a need for its findings.

Amendments
- An amended decision keeps the facts that it was made on. One that doesn't count can be amended, even
  at a skipped desk. That doesn't confirm it, and the caller hears its new values only once it counts.
- `NONE` isn't a value of a finding, so amending a skipped desk's old decision doesn't undo one that
  was made on `NONE`.
- The caller hears all of the desk's findings, even those that stay the same. As after a correction,
  they hear their next step only if it has changed.
- The same findings in another order are a repeat.
- A `DECIDE` raises the decision's number even if it finds the same again.
- If an `AMEND` changes both a clerk's `EARLIER` lines and their facts, they get those in that order,
  and one `PROCEED`. If it ends their visit, they get only `END withdrawn`.
- An `AMEND` never gets `ERR busy`, however far behind the caller or their clerk is in reading.

Both
- What's said in a visit isn't saved or filtered.
- A connection may be silent between lines for any length of time, once its first has been accepted.
  A line that's begun has to be finished within a minute, or it gets `BYE idle`.
- While 256 lines are waiting for one side of a visit, the other's `SAY` gets `ERR busy`, and so does
  a caller's `YES`.
