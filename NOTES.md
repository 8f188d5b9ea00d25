# Notes

## Rules that must always hold

1. A clerk sees only the facts that their desk has declared a need for, and no reply or refusal gives
   away the value of another. What I say at one desk is heard at that desk alone.
2. A decision counts only while every fact that it was made on is still so. Once I correct an answer
   under it, a desk amends a finding under it, or a skip that it was made on ends, its findings don't
   count, and aren't passed to any desk, until they're confirmed again.
3. A decision whose facts are all back counts, with no visit, unless they're back only because its
   own desk is skipped. README.md says what that means in a circle of desks, and gives its one limit.
4. I'm never sent back to a desk whose facts haven't changed. For this rule, a finding that can never
   be confirmed again counts as changed, though the desk that used it is still called `SUSPENDED`.
5. Only an answer that I've confirmed is used, just as it was read back to me. I never have to repeat
   it, even after I hang up or the relay crashes.
6. When a desk has to see me and has enough to proceed, I don't wait while a clerk there is free.
7. I'm never asked questions for a desk that doesn't apply to me, or sent there. I never miss a desk
   because of a finding that no longer counts.
8. A clerk changes only their own desk's findings: by a decision in the story that they were shown, or
   by an amendment in the story that it names. Either has to quote a number that stands for the very
   findings that it replaces.
9. I and the desks are told the same about what counts and what's skipped, and calling again or
   restarting the relay doesn't change that. Nobody is told that a finding counts, or that I've
   finished, unless it's so.

## Other rules

Where a caller goes
- A desk that's added to `DESKS` sees earlier callers when they next call, even if they had finished.
- The queue is in the order that people connected. A caller keeps their place if they're sent back or
  their clerk hangs up, and loses it if they call again.
- If several desks have a free clerk, the caller goes to the first by name.
- If either side hangs up before the clerk decides, the caller goes to that desk again.
- A caller returns to a `SUSPENDED` desk only if no other desk can get anywhere, and not while a
  return to another could confirm all that it's waiting for. If such desks are waiting for one
  another in a circle, any of them may come first.

Answers
- The relay goes on asking one desk's questions while the caller waits for another desk.
- An answer is refused unless some desk needs it, even a skipped one, or the story already has it.
- Values are compared exactly, apart from spaces at the ends, so `900.00` is a correction of `900`.
- A caller has one check open at a time. Their own `ANSWER` replaces it, and a clerk's `PROPOSE` is
  refused. It outlasts a visit, but not a call.

What a caller hears
- After a correction or an amendment, a caller hears their next step only if it has changed.
- They hear all of an amended decision's findings, even those that stay the same, but hear the new
  values only once it counts.
- `STORY` and `RESUME` never say `PENDING`, even if a skip ended while the caller was away.

Declarations
- Nobody approves a desk's needs. It's shown the answers that callers had already given for others.
- A desk may have several clerks. It can change its declaration only when none of them is connected.
  Just after the last hangs up, it may still get `ERR in_use`, and should try again.
- A desk can only need a finding that has been declared, so the first time, desks dial in in order.
  It can't need its own finding, even through other desks, or drop one that another desk needs.
- A desk can't add a finding while any story has a decision of its that lacks it. Give the finding to
  a new desk.
- A pair that's repeated in a `WHEN` means nothing more, but counts toward the 16.
- A closed desk's decisions go on counting. Its needs stay too, so another desk can't drop a finding
  that it used, and a desk may still declare a need for its findings.

Decisions and amendments
- Only a desk's latest decision is kept. It depends on all of the facts that the desk was shown, even
  after the desk changes its needs. So a new need calls nobody back, and a change to a dropped one
  does.
- A finding that a desk no longer makes counts as changed, once that desk has decided again.
- An `AMEND` that gives the same findings in another order is a repeat.
- If an `AMEND` changes both a clerk's `EARLIER` lines and their facts, they get those in that order,
  and one `PROCEED`. If it ends their visit, they get only `END withdrawn`.

Limits
- A story's 90 days run from its last `CALL` or `RESUME`. If its caller is on the line when they end,
  it gets another 90.
- One address may begin 1,000 stories an hour. Behind a proxy, all callers share that.
- Callers may hold three quarters of the connections that fit on the machine, so that clerks can
  still dial in. After that, `CALL` and `RESUME` get `ERR try_later`.
- The relay won't start unless all of the names in `DESKS` fit in one line. At least 248 always do.
- A connection may be silent between lines for any length of time, once its first has been accepted.
  A line that's begun has to be finished within a minute, or it gets `BYE idle`.
- While 256 lines are waiting for one side of a visit, the other's `SAY` gets `ERR busy`, and so does
  a caller's `YES`.
- What's said in a visit isn't saved or filtered.
