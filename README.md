# Tell Your Story Once

A transfer relay for people seeking help with heating bills. Desks dial in and declare which facts
they need and which findings they produce. The relay asks each caller for each answer once, reads it
back, and transfers them to the next desk that has enough to proceed. When an answer is corrected,
the findings that depended on it stop counting, and the caller goes back only to the desks whose
facts have changed. A desk can say whom it's for, and other callers skip it. It can also amend a
finding that it got wrong.

## Try it

    stet build
    DESKS=intake:intake-demo-token,grant:grant-demo-token tmp/main --listen 127.0.0.1:7400

`DESKS` lists every desk that a caller may have to see, as `name:token`. Outside a demo, make each
token from 16 random bytes. Stories are saved in the folder that `DATA` names, or else in `data`.

Open three connections, as with `nc 127.0.0.1 7400`. Here `>` marks what each one types, and the
`OK` that ends each reply is left out.

    intake > DESK intake-demo-token NEEDS income FINDS band
    intake > NEXT
    grant  > DESK grant-demo-token NEEDS intake.band FINDS amount
    grant  > NEXT

    caller > CALL
    caller   TICKET …
    caller   ASK income
    caller > ANSWER income 900
    caller   CHECK 1 income 900
    caller > YES 1
    caller   ANSWERED income 900
    caller   TRANSFER intake
    intake   VISIT …
    intake   FACT income 900
    intake   PROCEED 1
    intake > DECIDE 1 band low
    intake   END decided
    caller   LEFT intake decided
    caller   FINDING intake.band low
    caller   TRANSFER grant
    grant    VISIT …
    grant    FACT intake.band low
    grant    PROCEED 1
    grant  > DECIDE 1 amount 300
    grant    END decided
    caller   LEFT grant decided
    caller   FINDING grant.amount 300
    caller   FINISHED

The caller corrects their income. Intake looks again and finds the same band, so the grant counts
again without a second visit.

    caller > ANSWER income 950
    caller   CHECK 2 income 950
    caller > YES 2
    caller   ANSWERED income 950
    caller   RECHECK intake band
    caller   SUSPENDED grant amount
    caller   WAIT intake
    intake > NEXT
    intake   VISIT …
    intake   EARLIER band low
    intake   WAS income 900
    intake   FACT income 950
    intake   PROCEED 2
    intake > DECIDE 2 band low
    intake   END decided
    caller   TRANSFER intake
    caller   LEFT intake decided
    caller   FINDING intake.band low
    caller   FINDING grant.amount 300
    caller   FINISHED

## The protocol

It's lines of UTF-8 over TCP, of up to 8,192 bytes each. A request is answered by `OK` or `ERR word`,
after any notices that it caused. Other notices may come at any time. A refused request changes
nothing, and [src/refusal.stet](src/refusal.stet) explains each word. If the first line is refused,
the connection closes.

A name is 1 to 32 of `a-z`, `0-9`, `-` and `_`. A value is 1 to 400 bytes, with no semicolon or
control character. The words in a `SAY` are 1 to 8,150 bytes, with no control character. A fact is
either an answer, such as `income`, or a desk's finding, such as `intake.band`.

| A caller sends | To |
|-|-|
| `CALL` or `RESUME ticket` | Begin a story, or come back to one. This is the first line |
| `ANSWER name value` | Give or correct an answer, at any time |
| `YES number`, `NO number` | Confirm or reject what was read back |
| `SAY desk words` | Talk to the clerk, during a visit to that desk |
| `STORY` | Hear all of their answers, findings and skips, and what's next |

| A caller is told | When |
|-|-|
| `TICKET ticket` | A story begins. Whoever has the ticket can read and change it |
| `ASK name` | A desk needs an answer |
| `CHECK number name value` | An answer is read back |
| `ANSWERED name value` | It has been confirmed and saved |
| `WAIT desk…` | These desks could proceed, but no clerk is free |
| `STALLED desk…` | These desks remain, but each has never dialed in, or lacks a finding |
| `TRANSFER desk`, `SAID desk words`, `LEFT desk ending` | A visit begins, goes on and ends |
| `FINDING desk.name value` | A finding counts, or one that counts has been amended |
| `RECHECK desk name…` | These findings don't count, and the desk must look again |
| `SUSPENDED desk name…` | These findings don't count, but may again once another desk has looked |
| `SKIPPED desk` | This desk doesn't apply to them |
| `PENDING desk` | It's no longer skipped, and has never decided |
| `FINISHED` | Every desk in `DESKS` is skipped, or has findings that count |

| A clerk sends | To |
|-|-|
| `DESK token NEEDS fact… FINDS name…` | Declare up to 64 needs, and 1 to 16 findings. This is the first line, and may end with a `WHEN` |
| `NEXT` | Take the next caller, now or when there is one |
| `SAY words` | Talk to the caller |
| `PROPOSE name value` | Have a correction to one of the desk's answers read back to the caller |
| `DECIDE number name value; name value…` | Give all of the desk's findings, and end the visit |
| `AMEND reference number name value; name value…` | Replace all of the findings in the desk's decision of that number, with no visit |
| `DROP` | Hang up on the caller without deciding |
| `LOOKUP reference` | Ask what this desk has decided, and whether it still counts, as before paying a grant |

| A clerk is told | When |
|-|-|
| `VISIT reference` | A caller arrives. The reference stays the same for a story |
| `EARLIER name value` | The desk found this last time. They're all sent again if they're amended during the visit |
| `WAS fact value` | The next fact had this value when the desk last saw it. With no value, it was `NONE` |
| `FACT fact value` | The desk needs this fact. It's sent again if it's corrected or amended during the visit |
| `NONE fact` | In place of `FACT`, for an optional finding whose desk is skipped |
| `PROCEED number` | Those are all of the facts. `DECIDE` has to quote the latest number |
| `SAID words`, `AGREED name`, `DECLINED name` | The caller speaks, or replies to a proposal |
| `END ending` | The visit is over |
| `DECISION number name value; name value…` | After `LOOKUP`, if the desk has ever decided: its saved findings in order of name, whether or not they count |
| `STANDING word` | Last after `LOOKUP`: `counts`, `suspended`, `recheck`, `skipped` or `undecided` |

An ending is `decided`, `hung_up` or `withdrawn`. The last means that after a correction, an amendment
or a changed declaration, the desk either can't proceed or no longer has to.

`BYE word` comes just before the relay closes a connection. The word is `replaced` (the ticket was
used on another line), `dropped`, `shutdown`, `full`, `idle`, `too_long` or `down`. After `down`, or
no reply, the last request may or may not have been saved, and `RESUME` or `LOOKUP` shows which.

## Skipping desks

    intake > DESK … NEEDS income heating FINDS fuel
    gas    > DESK … NEEDS intake.fuel meter FINDS amount WHEN intake.fuel gas; intake.fuel lpg
    oil    > DESK … NEEDS intake.fuel tank FINDS amount WHEN intake.fuel oil
    pay    > DESK … NEEDS gas.amount? oil.amount? bank FINDS paid

A `WHEN` has 1 to 16 pairs, in any order. Pairs for the same finding are alternatives, and every
finding that's named has to match exactly. Each has to be one that the desk needs without `?`, or the
reply is `ERR bad_condition`. Only a finding can have a `?`, and it can't be listed both ways.

A desk with no decision that counts is skipped while a finding in its `WHEN` counts and has none of
the listed values, or while it needs a skipped desk's finding without `?`. The caller isn't asked its
questions or sent there. They're told `SKIPPED` when that begins, and on `STORY` and `RESUME`. When it
ends, they're told how the desk's old decision stands, or `PENDING`. That decision is kept, and counts
again with no visit if its facts come back.

A desk waits for each optional finding until it counts or its desk is skipped. Then `NONE` is a fact
like any other. A decision that's made on it counts only while that desk is skipped, is `SUSPENDED`
while the finding is awaited, and has to be rechecked if there's a value.

A changed `WHEN` doesn't undo that desk's own decisions. It applies at once to callers on the line,
and to others when they call. A desk that has left `DESKS` is still skipped by its last declaration.

### Desks in a circle

Desks that have swapped order can end up in a circle, where each is ruled out but has a decision that
would count if another were skipped. A skip never rests on a decision that counts only because of
that same skip, so one of those desks has to be skipped first, and the rest follow from that.

1. If just one of them was skipped when the story was last saved, it stays so. A skip that only
   `LOOKUP` has reported, while the caller was away, hasn't been saved.
2. If several were, the first by name stays skipped, except that a skip which followed from another
   comes after that one. It makes no difference which has been skipped for longest.
3. If none was, the relay skips the one that first decided in that story.
4. The relay then looks again at any desk that's left skipped with all of its facts back. It lets that
   decision count instead, unless doing so would take its facts away, or put another desk in the
   circle in the same position. So a desk that only depends on a circle keeps its decision.

Circles have these limits:

- Putting an answer or a finding back may not restore a decision. Say that `a` counts and `b` is
  skipped, and both decided on an income of 900. If the caller confirms 90, both are skipped. When
  they put it back to 900, `a` stays skipped because of its name, and it's `b` that counts.
- A new decision can need a recheck at once, if it was made on a `NONE` and brings back that skipped
  desk's decision.
- The relay doesn't try every combination of skips, which could take for ever. It keeps the other
  skips where it can, so where several circles interlock, it can miss a way to let a decision count.
- A circle of hundreds of desks can take seconds a request.

## Amending a finding

    gas    > AMEND … 1 amount 200
    caller   FINDING gas.amount 200
    caller   RECHECK pay paid
    caller   WAIT pay

Any clerk at a desk may amend its findings in a story, by the reference from its `VISIT`. They may be
with another caller, and the story's caller needn't be on the line. It's saved before the `OK`, and
doesn't make the story last longer.

A desk's decision in a story has a number. It starts at 1, and goes up by one with each later
`DECIDE`, and each `AMEND` that changes the findings. An `AMEND` has to quote the present number, so
one that comes late can't overturn a newer decision. `LOOKUP` gives the number, with the findings
that it stands for. Decisions from before there were numbers have 1.

The caller hears of the new findings and what follows from them, at once or else on `RESUME`. If
they're at another desk, that visit is updated or withdrawn, as after a correction. A decision that
was made on the old value stops counting, and counts again if the finding is amended back. Amending a
decision that doesn't count doesn't confirm it. An `AMEND` that repeats the saved findings gets `OK`
whatever its number, and changes nothing, so it's safe to send twice.

A clerk who has the caller at the amending desk gets all of the `EARLIER` lines again, and then a new
`PROCEED`, even if they sent the `AMEND` themselves. So their `DECIDE` can't undo it unawares.

The refusals, in order, are `malformed`, `no_such_story`, `wrong_findings`, `undecided` and `stale`.

## Running it

- The relay has no TLS of its own, so keep it on a private network or behind a TLS proxy.
- Desks send `LOOKUP` before paying, and pay what its `DECISION` says. A desk isn't told when its
  finding stops counting or a colleague amends it, so if a caller corrects their income and hangs up,
  one that doesn't ask will pay on the old one.
- A desk has to reach a caller who has hung up by its own means. The relay can't call them, so they
  hear of an amendment only when they `RESUME`, even if they'd been told `FINISHED`.
- A gateway has to limit strangers. Anyone may call, hold for ever and save an answer for every need,
  so one address can take all of the callers' connections. It can also fill the memory with stories,
  at up to about 40 MB an hour for each desk with 64 needs, and then even `DECIDE` and `LOOKUP` may
  be refused until those expire.
- Closing a desk means changing the desks that need it. Otherwise a caller who lacks its finding, or
  corrects an answer under it, is `STALLED` at those desks, and their clerks aren't told.
- Keep room on the disk for a copy of the data. After a crash, and now and then after a clean stop,
  the relay exits with 1 until there is some.
- Data from any older relay still opens, but an older relay can't read what this one saves.

## What's proved

What's saved

- An answer changes only when its own caller sends `YES` with the number of their open `CHECK`, and
  then to the value that was read back. Such a `YES` is refused only if the caller's line has been
  cut off, or their clerk has stopped reading. A `YES` or a `NO` for any other check is refused.
- A decision is made only by a `DECIDE`, under the clerk's own desk, in the story that their `VISIT`
  named, with the findings that they sent and the facts that they were shown. A `DECIDE` is accepted
  exactly if the clerk has a caller, quotes their latest `PROCEED` and gives the desk's findings.
- By their latest `PROCEED`, a clerk has been sent an `EARLIER` for each finding that their `DECIDE`
  would replace. An amendment to those findings sends them all again with a new `PROCEED`, unless it
  ends the visit.
- Nothing else changes a decision but an `AMEND`. That replaces the findings of the clerk's own desk
  with those that were sent, in the story that it names. It changes no answer, no other decision and
  no other story, nor the facts that the decision was made on, nor when the story was last used.
- An `AMEND` is accepted exactly if the story is on file, it gives the desk's findings, the desk has
  decided there, and it quotes that decision's number or repeats its findings. Otherwise it's refused
  for the first of those that fails. One that repeats them changes nothing, and sends no notice.
- Each `DECIDE`, and each `AMEND` that isn't a repeat, raises the decision's number by one. So in one
  story, a desk's number never stands for two sets of findings.
- A story never loses an answer or a decision while it's on file. It stays on file while its caller
  is on the line, and is on one line at most.

What counts

- A decision counts only while every fact that it was made on still has the same value. So a
  corrected answer stops every decision that's built on it from counting, through the findings of any
  number of desks, and a finding that doesn't count isn't given as a `FACT`.
- Once a finding is amended, no decision that was made on a different value of it counts. `NONE`
  isn't a value: a decision that was made on `NONE` counts only while that finding's desk is skipped.
- A decision whose facts are all the same does count, unless its desk is skipped. A skip never takes
  the place of such a decision, if no decision in the story was made on `NONE`. In other stories, it's
  only tested that a skip doesn't wrongly do so, and it can where circles interlock.
- `FINDING` is sent only for a finding that counts, with its value, and `FINISHED` only when every
  desk in `DESKS` is skipped or has a decision that counts. `RECHECK` and `SUSPENDED` are sent only for
  a decision that doesn't, at a desk that isn't skipped, and `ANSWERED` only for an answer that's saved.
- `LOOKUP` is answered for any story on file. It says `counts` exactly if that desk's decision does,
  and `skipped` exactly if the desk is, when the story is worked out afresh under the present
  declarations. That this agrees with what the caller was told is only tested. If the desk has decided
  there, `LOOKUP` first gives that decision's number and findings, as they're saved.
- Each `FACT` or `NONE` is as the story has it now, and during a visit it's sent again if that changes.

What's skipped

- For everyone on the line, a desk is skipped exactly while it has no decision that counts, and its
  present declaration rules them out, by a finding that counts or by another skip. So nobody misses a
  desk because of a finding that no longer counts.
- `SKIPPED` is sent only for a desk that's skipped, and `PENDING` only for one that isn't and has
  never decided. Nobody is ever in a visit to a desk that they skip.
- The relay picks a desk for a caller, or one of its questions, only if that desk applies to them.
  That is, each finding that it needs has a value that its `WHEN` allows, or is optional and `NONE`.

Where a caller goes

- A visit can begin exactly when the desk has all of its facts, isn't skipped and has no decision that
  counts.
- A caller goes back to a desk only if some fact that it saw has changed or stopped counting. That may
  be a fact that it no longer needs, and then its clerk may see nothing new.
- A visit to a `SUSPENDED` desk is put off while any other remaining desk has the findings that it
  needs and isn't suspended. It isn't proved that its questions are put off too, and which suspended
  desk comes first is only tested. A visit ends if a correction suspends its desk, unless it began so.
- Nobody is asked for an answer that they've confirmed. A question is always for a remaining desk that
  has the findings that it needs, and lacks that answer. If there's such a desk and it isn't
  suspended, a caller who isn't transferred is sent an `ASK`, unless their next step hasn't changed.

What a clerk hears

- A clerk is never given a `FACT`, a `NONE` or a `WAS` that their desk hasn't declared a need for.
- Take two stories that agree on a desk's declared facts, and on its own decision and `STANDING`. A
  clerk there hears the same of both when the caller arrives, when they correct an answer, and in
  reply to any request after `DESK`, refusals included. But an `AMEND` from a clerk who is free, or has
  that story's caller, is only proved to get the same `OK` or `ERR`.
- An `AMEND` sends nothing to any other story's caller. It sends no notice to a clerk, unless they have
  that story's caller or are free, at whichever desk.
- A caller's `SAY` reaches no other caller, and no clerk but the one who has them at the desk that
  they named.

What's sent

- No value or speech is too long for the line that passes it on. For `DECISION`, that's if it has at
  most 16 findings, and it's only tested that a desk can't declare more.

### Where the proofs stop

- They start from a request that has been parsed, and end at a notice that's ready to send. A notice
  is true when its change is saved, and a correction may follow before anyone reads it.
- They trust the store, and that a connection's requests are made under its own line and desk. They
  say nothing of a request that panics, or that the store refuses, as when the disk or memory is full.
- The rules on which desk or question the relay picks hold when it works out a caller's next step.
  That it does so again after every change is only tested.
- For an arrival or a correction, the two stories are compared in the function that briefs the
  clerk. That the code around it tells them nothing more is only tested.
- A clerk can still tell that some answer has changed, if that suspends one of their facts or their
  own decision. They can tell from `ERR busy` that the caller has a check open, or is behind in
  reading. A `NONE` or a `skipped` tells them that some `WHEN` ruled the caller out, though it may be
  another desk's. When a caller arrives, and how long a reply takes, aren't covered.

## What's checked at run time

A story is removed only if it's been unused for 90 days. The store also tests each change against the
rules for saved answers, decisions and their numbers, though they're proved, and a desk's facts are
tested once more as it decides.

## What's only tested

- Reading `DESKS`, parsing and printing lines, tokens and tickets, and that what's confirmed or
  amended survives a crash.
- That a caller is told of every finding that starts or stops counting, every amendment to one that
  counts, and every skip that begins or ends. Also whether they hear `RECHECK` or `SUSPENDED`.
- That skips never rest on one another in a circle, which desk in a circle is skipped, and that the
  search for it ends.
- That `LOOKUP` and `RESUME`, which work out afresh what counts and what's skipped, get just what the
  caller was last told, if nothing has changed since.
- The values in `WAS`, that there's no `EARLIER` but the desk's findings, who hears a clerk's `SAY`,
  and who hears `AGREED` or `DECLINED`.
- That a transfer goes to a desk in the caller's next step, the order of the queue, the desks in
  `WAIT` and `STALLED`, and that nobody waits while a clerk is free.
- The checks on declarations, that old stories do get removed, the limit on new ones, and that
  callers leave room for clerks to dial in.

The tests include simulated races and disk faults, and a call that's made with different undeclared
answers, of which the clerk has to hear the same. There are also random days with every kind of
request, on which desks amend their findings and change their declarations, with and without `WHEN`
and `?`. A plain model of the rules judges each line of those. It stops if a decision's skip could
turn on that same decision. Those circles have random stories of their own.
