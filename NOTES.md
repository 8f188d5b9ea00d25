# Notes

## Open questions about the spec

- **Must a desk confirm a finding again when its facts have come back to what it saw?** That happens
  when a caller takes a correction back, or when an earlier desk looks again and finds the same. The
  spec says that the finding has to be "confirmed again", and also that the caller never returns to a
  desk whose facts haven't changed. Here the finding counts again, with no visit, once every fact
  under it has been confirmed with the value that the desk saw.
- **What if a suspended finding can never be confirmed?** Say that grant decided on `intake.band`,
  and later dropped that need. If a correction then suspends the band, the caller sees intake first.
  But intake may have closed, or may now need a finding of grant's. So when no other desk can get
  anywhere, the caller goes back to grant, or to any other such desk, though none of its facts has
  changed. The alternative is to leave them `STALLED`.
- **Is finishing an interrupted visit a return?** Here it isn't. If either side hangs up before the
  clerk decides, the caller goes to that desk again.
- **Who may correct an answer?** The spec says "someone". Here the caller may, or the clerk who has
  them on the line, but only the caller can confirm it.
- **Who approves what a desk needs?** Here nobody does. A desk that has a token may declare a need
  for any fact, and is then shown the answers that callers had already given for other desks.
- **Should a desk be told when its finding stops counting?** Here it isn't, until the caller returns
  or it sends `LOOKUP`. So if a caller corrects their income and hangs up, a desk that doesn't ask
  will pay on the old one.
- **What should closing a desk do to those that need its findings?** Here its decisions go on
  counting. But a caller who lacks one, or corrects an answer under it, is `STALLED` at those desks,
  and their clerks aren't told. A desk may even declare a new need for a closed desk's finding. The
  closed desk's own needs stay too, so another desk can't drop a finding that it used.
- **How much may a stranger use?** Anyone may call, hold for ever and save an answer for every need.
  So one address can take all of the callers' connections. It can also fill the memory with stories,
  at up to about 40 MB an hour for each desk with 64 needs, and then even `DECIDE` and `LOOKUP` may
  be refused until those expire. Tighter limits would also hit a help line behind one gateway.

## Rules that must always hold

1. A clerk sees only the facts that their desk has declared a need for, and no reply or refusal gives
   away the value of another.
2. A finding that's based on an answer that I've corrected doesn't count, and isn't passed to any
   desk, until it's confirmed again.
3. I'm never sent back to a desk whose facts haven't changed, unless I could never finish otherwise.
4. Only an answer that I've confirmed is used, just as it was read back to me.
5. I never have to repeat a confirmed answer, even after I hang up or the relay crashes.
6. When a desk has to see me and has enough to proceed, I don't wait while a clerk there is free.
7. What I say at one desk is heard at that desk alone.
8. A decision goes only into the story that its clerk was shown, under their own desk.
9. Neither I nor a desk is told that a finding counts, or that I've finished, unless it's so.

## Other rules

Callers
- A caller sees every desk in `DESKS`, whatever the earlier desks find. A desk that's added later
  sees them when they next call.
- The queue is in the order that people connected. A caller keeps their place if they're sent back or
  their clerk hangs up, and loses it if they call again.
- If several desks have a free clerk, the caller goes to the first by name.
- The relay asks a desk's questions only once that desk has the findings that it needs. It goes on
  asking while the caller waits for another desk.
- An answer is refused unless some desk needs it, or the story already has it.
- Values are compared exactly, apart from spaces at the ends, so `900.00` is a correction of `900`.
- A caller has one check open at a time. Their own `ANSWER` replaces it, and a clerk's `PROPOSE` is
  refused. It outlasts a visit, but not a call.
- A story is removed 90 days after its last `CALL` or `RESUME`. If its caller is on the line then, it
  gets another 90.
- One address may begin 1,000 stories an hour. Behind a proxy, all callers share that.
- Callers may hold three quarters of the connections that fit on the machine, so that clerks can
  still dial in. After that, `CALL` and `RESUME` get `ERR try_later`.

Desks
- The relay won't start unless all of the names in `DESKS` fit in one line. At least 248 always do.
- A desk's findings depend on all of the facts that it was shown, and only its latest decision is kept.
- A desk may have several clerks. It can change its declaration only when none of them is connected.
  Just after the last hangs up, it may still get `ERR in_use`, and should try again.
- A desk can only need a finding that has been declared, so the first time, desks dial in in order.
  It can't need its own finding, even through other desks, or drop one that another desk needs.
- A desk can't add a finding while any story has a decision of its that lacks it. Give the finding to
  a new desk.
- When a desk changes its needs, its old decisions are still judged by the facts that they were made
  on. So a new need calls nobody back, and a change to a dropped one does. A finding that a desk no
  longer makes counts as changed, once that desk has decided again.

Both
- What's said in a visit isn't saved or filtered.
- A connection may be silent between lines for any length of time, once its first has been accepted.
  A line that's begun has to be finished within a minute, or it gets `BYE idle`.
- While 256 lines are waiting for one side of a visit, the other's `SAY` gets `ERR busy`, and so does
  a caller's `YES`.
