# Tell Your Story Once

People who ask for help with their heating bills often have to repeat their circumstances to four
different clerks. This relay lets them say each thing once.

Each *desk*, such as intake or grants, dials in and declares which facts it needs and which
*findings* it produces. The relay asks a caller for each answer, reads it back for them to confirm,
and transfers them to the next desk that has enough to proceed. A clerk there makes a *decision*,
which gives the desk's findings. A caller's answers and decisions are their *story*.

A decision *counts* while the facts that it was made on are still true. When a caller corrects an
answer, the decisions that used it stop counting, and the caller goes back only to the desks whose
facts have changed. A desk can also say whom it's for, so that other callers skip it, and can amend
a finding that it got wrong.

## Try it

Build the relay and start it, from this folder:

    stet build
    DESKS=intake:intake-demo-token,grant:grant-demo-token tmp/main --listen 127.0.0.1:7400

`DESKS` lists every desk that a caller may have to see, as `name:token`. Outside a demo, make each
token from 16 random bytes, written in hex. Stories are saved in the folder that `DATA` names, or
else in `data`.

Open three more terminals, for the two clerks and the caller, and run `nc 127.0.0.1 7400` in each.
Below, the first word says which terminal a line is in, and `>` marks what you type there. Your
ticket and reference will be different.

    intake > DESK intake-demo-token NEEDS income FINDS band
    intake   OK
    intake > NEXT
    intake   OK
    grant  > DESK grant-demo-token NEEDS intake.band FINDS amount
    grant    OK
    grant  > NEXT
    grant    OK

Both clerks are now waiting. A caller gives their income once, and is taken through both desks. The
grant desk never sees that income.

    caller > CALL
    caller   TICKET 5f1d0c9a7be34e62a8c1d47790b3e6f2
    caller   ASK income
    caller   OK
    caller > ANSWER income 900
    caller   CHECK 1 income 900
    caller   OK
    caller > YES 1
    caller   ANSWERED income 900
    caller   TRANSFER intake
    caller   OK
    intake   VISIT 83c2e0b6d9154fa7b02e6c31f8a94d57
    intake   FACT income 900
    intake   PROCEED 1
    intake > DECIDE 1 band low
    intake   END decided
    intake   OK
    caller   LEFT intake decided
    caller   FINDING intake.band low
    caller   TRANSFER grant
    grant    VISIT 83c2e0b6d9154fa7b02e6c31f8a94d57
    grant    FACT intake.band low
    grant    PROCEED 1
    grant  > DECIDE 1 amount 300
    grant    END decided
    grant    OK
    caller   LEFT grant decided
    caller   FINDING grant.amount 300
    caller   FINISHED

The caller then corrects their income. Intake looks again and finds the same band, so the grant
counts again without a second visit.

    caller > ANSWER income 950
    caller   CHECK 2 income 950
    caller   OK
    caller > YES 2
    caller   ANSWERED income 950
    caller   RECHECK intake band
    caller   SUSPENDED grant amount
    caller   WAIT intake
    caller   OK
    intake > NEXT
    intake   VISIT 83c2e0b6d9154fa7b02e6c31f8a94d57
    intake   EARLIER band low
    intake   WAS income 900
    intake   FACT income 950
    intake   PROCEED 2
    intake   OK
    caller   TRANSFER intake
    intake > DECIDE 2 band low
    intake   END decided
    intake   OK
    caller   LEFT intake decided
    caller   FINDING intake.band low
    caller   FINDING grant.amount 300
    caller   FINISHED

To check the proofs and run the tests, use `stet prove` and `stet test --scripts`.

## The protocol

The relay speaks lines of UTF-8 over TCP, of up to 8,192 bytes each. A request is answered by `OK`
or `ERR word`, after any notices that it caused. Other notices may come at any time. A refused
request changes nothing, and [src/refusal.stet](src/refusal.stet) explains each word. If the first
line is refused, the connection closes.

A name is 1 to 32 of `a-z`, `0-9`, `-` and `_`. A value is 1 to 400 bytes, with no semicolon or
control character. The words in a `SAY` are 1 to 8,150 bytes, with no control character. Neither may
have a line or paragraph separator, or a mark that sets the direction of text, such as U+200F. Such
a mark can't be seen, and is common in Hebrew, Arabic and pasted text, but it gets `ERR malformed`.

A fact is either an answer, such as `income`, or a desk's finding, such as `intake.band`.

| A caller sends | To |
|-|-|
| `CALL` or `RESUME ticket` | Begin a story, or come back to one. This is the first line |
| `ANSWER name value` | Give or correct an answer, at any time |
| `YES number`, `NO number` | Confirm or reject what was read back |
| `SAY desk words` | Talk to the clerk, during a visit to that desk |
| `STORY` | Hear all of their answers, findings and skips, and what's next |

| A caller is told | When |
|-|-|
| `TICKET ticket` | A story begins. Whoever has the ticket can read and change it |
| `ASK name` | A desk needs an answer |
| `CHECK number name value` | An answer is read back |
| `ANSWERED name value` | It has been confirmed and saved |
| `WAIT desk…` | These desks could proceed, but no clerk is free |
| `STALLED desk…` | These desks remain, but each has never dialed in, or lacks a finding |
| `TRANSFER desk`, `SAID desk words`, `LEFT desk ending` | A visit begins, goes on and ends |
| `FINDING desk.name value` | A finding counts, or one that counts has been amended |
| `RECHECK desk name…` | These findings don't count, and the desk must look again |
| `SUSPENDED desk name…` | These findings don't count, but may again once another desk has looked |
| `SKIPPED desk` | This desk doesn't apply to them |
| `PENDING desk` | It's no longer skipped, and has never decided |
| `FINISHED` | Every desk in `DESKS` is skipped, or has findings that count |

| A clerk sends | To |
|-|-|
| `DESK token NEEDS fact… FINDS name…` | Declare up to 64 needs, and 1 to 16 findings. This is the first line, and may end with a `WHEN` |
| `NEXT` | Take the next caller, now or when there is one |
| `SAY words` | Talk to the caller |
| `PROPOSE name value` | Have a correction to one of the desk's answers read back to the caller |
| `DECIDE number name value; name value…` | Give all of the desk's findings, and end the visit |
| `AMEND reference number name value; name value…` | Replace all of the findings in the desk's decision of that number, with no visit |
| `DROP` | Hang up on the caller without deciding |
| `LOOKUP reference` | Ask what this desk has decided, and whether it still counts, as before paying a grant |

| A clerk is told | When |
|-|-|
| `VISIT reference` | A caller arrives. The reference stays the same for a story |
| `EARLIER name value` | The desk found this last time. They're all sent again if they're amended during the visit |
| `WAS fact value` | The next fact had this value when the desk last saw it. With no value, it was `NONE` |
| `FACT fact value` | The desk needs this fact. It's sent again if it's corrected or amended during the visit |
| `NONE fact` | In place of `FACT`, for an optional finding whose desk is skipped |
| `PROCEED number` | Those are all of the facts. `DECIDE` has to quote the latest number |
| `SAID words`, `AGREED name`, `DECLINED name` | The caller speaks, or replies to a proposal |
| `END ending` | The visit is over |
| `DECISION number name value; name value…` | After `LOOKUP`, if the desk has ever decided: its saved findings in order of name, whether or not they count |
| `STANDING word` | Last after `LOOKUP`: `counts`, `suspended`, `recheck`, `skipped` or `undecided` |

An ending is `decided`, `hung_up` or `withdrawn`. The last means that after a correction, an
amendment or a changed declaration, the desk either can't proceed or no longer has to.

`BYE word` comes just before the relay closes a connection. The word is `replaced` (the ticket was
used on another line), `dropped`, `shutdown`, `full`, `idle`, `too_long` or `down`. After `down`, or
no reply, the last request may or may not have been saved, and `RESUME` or `LOOKUP` shows which.

## Skipping desks

A desk says whom it's for with `WHEN`, and marks a finding that it can do without with `?`. These
four desks send each caller to gas or to oil, and then to pay. Each `…` stands for the desk's token.

    intake > DESK … NEEDS income heating FINDS fuel
    gas    > DESK … NEEDS intake.fuel meter FINDS amount WHEN intake.fuel gas; intake.fuel lpg
    oil    > DESK … NEEDS intake.fuel tank FINDS amount WHEN intake.fuel oil
    pay    > DESK … NEEDS gas.amount? oil.amount? bank FINDS paid

A `WHEN` has 1 to 16 pairs, in any order. Pairs for the same finding are alternatives, and every
finding that's named has to match exactly. Each has to be one that the desk needs without `?`, or
the reply is `ERR bad_condition`. Only a finding can have a `?`, and it can't be listed both ways.

A desk with no decision that counts is skipped while a finding in its `WHEN` counts and has none of
the listed values, or while it needs a skipped desk's finding without `?`. The caller isn't asked
its questions or sent there. They're told `SKIPPED` when that begins, and on `STORY` and `RESUME`.
When it ends, they're told how the desk's old decision stands, or `PENDING`. That decision is kept,
and counts again with no visit if its facts come back.

A desk waits for each optional finding until it counts or its desk is skipped. Then `NONE` is a fact
like any other. A decision that's made on it counts only while that desk is skipped, is `SUSPENDED`
while the finding is awaited, and has to be rechecked if there's a value.

A changed `WHEN` doesn't undo that desk's own decisions. It applies at once to callers on the line,
and to others when they call. A desk that has left `DESKS` is still skipped by its last declaration.

### Desks in a circle

Desks that have swapped order can end up in a circle, where each is ruled out but has a decision
that would count if another were skipped. A skip never rests on a decision that counts only because
of that same skip, so one of those desks has to be skipped first, and the rest follow from that.

1. If just one of them was skipped when the story was last saved, it stays so. A skip that only
   `LOOKUP` has reported, while the caller was away, hasn't been saved.
2. If several were, the first by name stays skipped, except that a skip which had to wait for
   another comes after that one. It makes no difference which has been skipped for longest.
3. If none was, the relay skips the one that first decided in that story.
4. The relay then looks again at any desk that's left skipped with all of its facts back. It lets
   that decision count instead, unless doing so would take its facts away, or put another desk in
   the circle in the same position. So a desk that only depends on a circle keeps its decision.

Circles have these limits:

- Putting an answer or a finding back may not restore a decision. Say that `a` counts and `b` is
  skipped, and both decided on an income of 900. If the caller confirms 90, both are skipped. When
  they put it back to 900, `a` stays skipped because of its name, and it's `b` that counts.
- A new decision can need a recheck at once, if it was made on a `NONE` and brings back that skipped
  desk's decision.
- The relay doesn't try every combination of skips, which could take for ever. It keeps the other
  skips where it can, so where several circles interlock, it can miss a way to let a decision count.
- A circle of hundreds of desks can take seconds a request.

## Amending a finding

Here the gas desk puts right an amount that pay has already used. The `…` is the story's reference.

    gas    > AMEND … 1 amount 200
    caller   FINDING gas.amount 200
    caller   RECHECK pay paid
    caller   WAIT pay

Any clerk at a desk may amend its findings in a story, by the reference from its `VISIT`. They may
be with another caller, and the story's caller needn't be on the line. It's saved before the `OK`,
and doesn't make the story last longer.

A desk's decision in a story has a number. It starts at 1, and goes up by one with each later
`DECIDE`, and each `AMEND` that changes the findings. An `AMEND` has to quote the present number, so
one that comes late can't overturn a newer decision. `LOOKUP` gives the number, with the findings
that it stands for. Decisions from before there were numbers have 1.

The caller hears of the new findings and what follows from them, at once or else on `RESUME`. If
they're at another desk, that visit is updated or withdrawn, as after a correction. A decision that
was made on the old value stops counting. It counts again if the finding is amended back, except as
"Desks in a circle" says. Amending a decision that doesn't count doesn't confirm it. An `AMEND` that
repeats the saved findings gets `OK` whatever its number, and changes nothing, so it's safe to send
twice.

An `AMEND` gives the findings that the desk declares now. If the desk has stopped making one, the
amendment drops it, and that sends the caller back to any desk that used it. This is so even if the
other values stay the same, and then that desk's clerk may see nothing new.

A clerk who has the caller at the amending desk gets all of the `EARLIER` lines again, and then a
new `PROCEED`, even if they sent the `AMEND` themselves. So their `DECIDE` can't undo it unawares.

The refusals, in order, are `malformed`, `no_such_story`, `wrong_findings`, `undecided` and `stale`.

## Running it for real

- The relay has no TLS of its own, so keep it on a private network or behind a TLS proxy.
- Desks send `LOOKUP` before paying, and pay what its `DECISION` says. A desk isn't told when its
  finding stops counting or a colleague amends it, so if a caller corrects their income and hangs
  up, one that doesn't ask will pay on the old one.
- A desk has to reach a caller who has hung up by its own means. The relay can't call them, so they
  hear of an amendment only when they `RESUME`, even if they'd been told `FINISHED`.
- A token with a space in it is accepted in `DESKS`, but can never dial in, so every caller is
  `STALLED` at that desk.
- A gateway has to limit strangers. Anyone may call, hold for ever and save an answer for every
  need, so one address can take all of the callers' connections. It can also fill the memory with
  stories, at up to about 40 MB an hour for each desk with 64 needs.
- When the memory is full, even `DESK`, `RESUME`, `DECIDE` and `LOOKUP` may be refused until stories
  expire. The relay won't start if its stories don't fit in memory, even if they've all expired, so
  then give it more for one run.
- Closing a desk means changing the desks that need it. Otherwise a caller is `STALLED` at those
  desks if they lack its finding, or if a correction or an amendment changes a fact under it. No
  clerk is told of that, not even one who sent the amendment.
- A story expires 90 days after its last call, but its answers may stay on the disk for a while
  after that.
- Keep room on the disk for a copy of the data. After a crash, and now and then after a clean stop,
  the relay exits with 1 until there is some.
- The relay exits with 2 for a bad setting, 3 if another relay is using its data, and 4 if the data
  is damaged.
- Data from any older relay still opens, but one from before decisions had numbers can't read what
  this one saves.

## What's proved, and what's only tested

The compiler proves some rules for every possible request and story. Others are only tested, on the
cases that the tests try. [SPEC.md](SPEC.md) makes three promises, and they come first.

### A clerk receives only the facts that their desk needs

It's proved that a clerk is never sent the value of a fact that their desk hasn't declared. Nor does
anything that they hear depend on one. That is, if two stories agree on a desk's facts, and on its
own decision and standing, its clerk hears the same of both: on arrival, after a correction, and in
reply to any request after `DESK`. What a caller says reaches only the clerk who has them, at the
desk that they named. An amendment is heard only by that story's caller, and by clerks who have them
or are free.

The proof has these limits:

- For an arrival or a correction, it covers the function that briefs the clerk. That the code around
  it tells them nothing more is only tested.
- An `AMEND` from a clerk who is free, or has that story's caller, is only proved to get the same
  `OK` or `ERR` for both stories.
- A clerk can tell that some answer has changed, if that suspends one of their facts or their own
  decision. `ERR busy` tells them that the caller has a check open, or is behind in reading. `NONE`
  or `skipped` tells them that some desk's `WHEN` ruled the caller out.
- It doesn't cover when a caller arrives, or how long a reply takes.

### A finding that's based on a corrected answer doesn't count until it's confirmed again

It's proved that a decision counts only while every fact that it was made on has the same value. So
a correction or an amendment reaches every decision that's built on it, through any number of desks,
and a decision that was made on `NONE` counts only while that desk is skipped. A finding that
doesn't count is never sent as a `FACT` or a `FINDING`. A clerk's facts are kept up to date during a
visit.

Each `ANSWERED`, `FINDING`, `SKIPPED` and `PENDING` is proved to be true of the caller's story, and
`RECHECK` and `SUSPENDED` are sent only for a decision that doesn't count. A caller hears `FINISHED`
only when every desk in `DESKS` is skipped or has a decision that counts. `LOOKUP` answers for any
story on file, with the desk's saved decision, and says exactly whether it counts or is skipped
under the present declarations.

It's only tested that a caller hears of *every* change to their findings and skips, and whether they
hear `RECHECK` or `SUSPENDED`. `LOOKUP` and `RESUME` work a story out afresh, and it's only tested
that this agrees with what the caller was last told.

### A caller never returns to a desk whose facts haven't changed

It's proved that a caller goes back to a desk only if some fact that it saw has changed or stopped
counting. That may be a fact that the desk no longer needs, and then its clerk may see nothing new.
A decision whose facts are all the same does count, unless its desk is skipped. A visit to a
`SUSPENDED` desk is put off while any other remaining desk has its findings and isn't suspended. A
visit ends if a correction suspends its desk, unless it began that way.

A new decision is proved to count, and to leave the others counting, unless it brings back a skipped
desk's decision. That includes a caller who has switched from gas to oil. The proof leaves out one
case, in which a desk is skipped though its decision's facts all hold. That can only happen if the
desk's declaration no longer allows those facts, and some decision in the story was made on `NONE`.

For that case, it's only tested that the new decision counts, and that the skip doesn't wrongly take
a decision's place, which it can where circles interlock. It's also only tested which desk in a
circle is skipped, that the search for it ends, and which suspended desk comes first. It isn't
proved that a suspended desk's questions are put off.

### What else is proved

- An answer changes only when its own caller sends `YES` for their open `CHECK`, and then to the
  value that was read back. That `YES` is refused only if their line has been cut off, or their
  clerk has stopped reading. A `YES` or a `NO` for any other check is refused.
- Nobody is asked for an answer that they've confirmed. Each question is for a remaining desk that
  has its findings and lacks that answer. If such a desk isn't suspended, a caller who isn't
  transferred is asked a question, unless their next step hasn't changed.
- A `DECIDE` is accepted exactly if the clerk has a caller, quotes their latest `PROCEED` and gives
  the desk's findings. It's saved under their own desk, in that caller's story, with the facts that
  they were shown. By then they've been sent each finding that it replaces.
- An `AMEND` is accepted exactly if the story is on file, it gives the desk's findings, the desk has
  decided there, and it quotes that decision's number or repeats its findings. It changes only that
  desk's findings and their number, and a repeat changes nothing and tells nobody. Nothing but a
  `DECIDE` or an `AMEND` changes a decision, and in one story a desk's number never stands for two
  sets of findings.
- For everyone on the line, a desk is skipped exactly while it has no decision that counts and its
  present declaration rules them out. No skip or decision rests on itself. Nobody is sent to a desk
  that doesn't apply to them, or asked its questions, or kept in a visit to one that they skip.
- A visit can begin exactly when the desk has all of its facts, isn't skipped and has no decision
  that counts.
- A story never loses an answer or a decision while it's on file. It stays on file while its caller
  is on the line, and is on one line at most.
- No value or speech is too long for the line that passes it on. For `DECISION` that assumes at most
  16 findings, and it's only tested that a desk can't declare more.

### Where all of the proofs stop

- They start from a request that has been parsed, and end at a notice that's ready to send. A notice
  is true when its change is saved, and a correction may follow before anyone reads it.
- They trust the store, and that a connection's requests are made under its own line and desk. They
  say nothing of a request that panics, or that the store refuses, as when the disk or the memory is
  full.
- The rules on which desk or question the relay picks hold when it works out a caller's next step.
  That it does so again after every change is only tested.

The relay checks at run time that a story is removed only after 90 days unused. It also checks each
change against the rules for saved answers and decisions, and a desk's facts as it decides, though
those are proved.

### What else is only tested

- The tests cover reading `DESKS`, parsing and printing lines, tokens and tickets, and the checks on
  declarations.
- They check that what's confirmed, decided or amended survives a crash, that old stories do get
  removed, the limit on new ones, and that callers leave room for clerks to dial in.
- They check the values in `WAS`, that there's no `EARLIER` but the desk's findings, and who hears a
  clerk's `SAY`, an `AGREED` or a `DECLINED`.
- They check that a transfer goes to a desk in the caller's next step, the order of the queue, the
  desks in `WAIT` and `STALLED`, and that nobody waits while a clerk is free.

The tests include simulated races and disk faults, and random days with every kind of request, each
line of which is judged by a plain model of the rules. That model stops when it meets a circle, so
circles have random stories and a model of their own.
