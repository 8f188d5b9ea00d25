# Reviews

## 2027-01-08, at 7060efe, after AMEND was added

**No bugs found.**

### What was tried

All of this was on the built relay, over sockets.

- The ticket's cases 1 to 4, and each refusal of `AMEND`. Odd values, bad UTF-8, a line that's cut
  off by a hang-up, a notice in the middle of a half-typed line, and a long hold.
- About 900 random stories of 150 steps, with amendments, corrections, changed declarations, hang-ups
  and restarts. In two thirds of them desks could swap order. A separate model judged the findings
  and skips, the facts shown and each return, and compared the notices with `STORY` and `LOOKUP`. It
  found only gap 7 below.
- 499 races between an `AMEND` and a `DECIDE` on the old value. The decision never counted.
- 20 kills and stops while 20 clerks made 122,000 amendments. None that got `OK` was lost.
- 248 desks in a chain, each with up to 64 needs and 16 findings, named in either order. An `AMEND`
  that skipped or restored all of them took under 0.1 s.
- A journal that's damaged, cut short or can't grow, a linked data folder, a second relay on the same
  data, data from before skipping, a caller who stops reading, and restarts with the memory full.

Not tried: the 90 days' expiry, and a disk that's really full.

### Gaps for the owner to decide

README.md or NOTES.md names each of these, so none is counted as a bug. The worst are first.

1. **A desk can pay the old amount after amending it.** Pay decides `paid 20`, and amends that to
   `paid 2`. `LOOKUP` says `STANDING counts`, and nothing gives the new value. So another of its
   clerks, who has the 20 and checks before paying as README.md says to, would pay 20.
2. **An amendment can be undone without anyone knowing.** Gas has the caller back, and was shown
   `EARLIER amount 200`. A second gas clerk amends to `amount 20`, and gets `OK`. The first hears
   nothing, and decides `amount 200`. Pay's decision on 200 counts again, and the caller hears
   `FINISHED`.
3. **A late amendment replaces a newer decision.** Gas decides `amount 200`, the caller corrects their
   meter, and gas decides `amount 900`. An `AMEND` to `amount 20` that was meant for the first then
   gets `OK`, and pay is shown `FACT gas.amount 20`.
4. **A stranger who fills the memory locks clerks out too.** With `STET_MEMORY` at 48 MB and a desk of
   64 needs, about 900 stories from one address made `LOOKUP` get `ERR try_later`. After about 150
   more, added between restarts, so did `DESK` and `RESUME`, and restarting no longer helped. README.md
   names only `DECIDE` and `LOOKUP`.
5. **An amendment can strand a caller who had finished.** Pay needs `gas.amount`, gas needs a finding
   of intake's, and gas has left `DESKS`. Intake amends that finding. The caller hears
   `RECHECK gas amount` and `STALLED pay`, and intake gets only `OK`. README.md warns of this for a
   corrected answer, but not for an amendment.
6. **Amending to the same value can send a caller back for nothing.** Gas decides `amount 1; note n`,
   and pay decides on both. Then pay stops needing `note`, and gas stops finding it. Gas's `AMEND` of
   `amount 1` drops the note, so the caller hears `RECHECK pay paid`. Pay's clerk is shown the same
   amount, with no `WAS`. If gas declares `note` again, it gets `ERR finding_added`.
7. **Amending back doesn't always restore a decision.** Desks `a` and `b` have swapped order, each
   decided on the other's `NONE`, and a `WHEN` now rules out both. `a` counts and `b` is skipped.
   Amending a finding that `a` used reverses that, and amending it back leaves `a` skipped. NOTES.md
   allows this, but README.md's "counts again if the finding is amended back" has no exception.

## 2027-01-08, at e94e738, where the review above didn't look

**Two bugs found.** Both need desks that have swapped order, and a decision that was made on `NONE`.

### Bugs

Each begins on a new relay, with one caller who stays on the line. `intake` declares
`NEEDS FINDS fuel`, and decides `fuel gas`. `OUT` stands for
`NEEDS intake.fuel FINDS x WHEN intake.fuel oil`, which rules the caller out. To declare again, a
desk's clerk hangs up and dials back in. Use these names, since other ones can hide the bugs.

#### 1. A caller who mistypes an answer and puts it right loses their grant

`DESKS` has `intake`, `a`, `b`, `grant` and `pay`.

1. `b` declares `OUT`. `a` declares `NEEDS b.x? FINDS x`, and decides `x 1`.
2. `a` declares `OUT`. `b` declares `NEEDS a.x? FINDS x`, decides `x 1`, and declares `OUT`.
3. `grant` declares `NEEDS a.x? income FINDS amount`. The caller confirms `income 900`, and `grant`
   decides `amount 300` on that and `NONE a.x`.
4. `pay` declares `NEEDS grant.amount? FINDS paid`, and decides `paid 300`. The caller has `FINISHED`.
5. `grant` declares `NEEDS a.x? income intake.fuel FINDS amount WHEN intake.fuel oil`. Its decision
   still counts, as it should.
6. The caller confirms `income 90`, and hears `SKIPPED grant`, `RECHECK pay paid` and `WAIT pay`.
7. The caller confirms `income 900`.

**The right answer** is `FINDING grant.amount 300`, `FINDING pay.paid 300` and `FINISHED`. `a` is
still skipped, so both of `grant`'s facts are back. README.md says that a skipped desk's decision
"counts again with no visit if its facts come back", and NOTES.md agrees. Its exceptions don't apply,
since neither `a` nor `b` has ever needed anything of `grant`'s.

**The relay** sends only `ANSWERED income 900` and `OK`. `STORY` and `LOOKUP` say that `grant` is
skipped. The caller goes back to `pay`, whose clerk is shown `WAS grant.amount 300` and
`NONE grant.amount`. With `a`, `b` and `grant` named `east`, `north` and `aid`, the answer is right.

#### 2. `LOOKUP` contradicts what the caller is told, and `RESUME` alone undoes a decision

`DESKS` has `intake`, `a`, `b`, `c` and `pay`.

1. `c` declares `OUT`. `a` declares `NEEDS c.x? FINDS x`, and decides `x 1`.
2. `b` declares `NEEDS a.x? FINDS x`, and decides `x 1`.
3. `pay` declares `NEEDS a.x? FINDS paid`, and decides `paid 300`. The caller has `FINISHED`.
4. `a` and then `b` declare `OUT`. Their decisions still count, as they should.
5. `c` declares `NEEDS a.x b.x FINDS x WHEN a.x 1`. Then `a` and `pay` send `LOOKUP`.
6. `pay` takes the caller, decides `paid 0`, and sends `LOOKUP`.
7. The caller sends `RESUME` on a new line.

**The right answer** is the same for the caller and the desks, and stays so while no answer, finding
or declaration changes (rules 3 and 9 in NOTES.md). Without `b`, both sides are told at step 5 that `a`
is skipped and that `pay` has to recheck.

**The relay** gives two answers:

| Step | The caller hears | `LOOKUP` says |
|-|-|-|
| 5 | `SKIPPED a`, `SKIPPED b`, `RECHECK pay paid`, `WAIT pay` | `counts` to `a` and `pay` |
| 6 | `FINDING pay.paid 0`, `FINISHED` | `recheck` to `pay` |
| 7 | `FINDING a.x 1`, `RECHECK pay paid`, `WAIT pay`, among the rest | |

So at step 5, a clerk who checks before paying would pay the 300 that the caller was told doesn't
count. At step 7, a caller who had finished is sent back, though all that they did was call again.
README.md lists `LOOKUP`'s answer as proved, and doesn't warn that it may differ from the caller's.

### What was tried

- A search of 324,000 random histories of 3 to 5 desks that keep changing their declarations, on a
  separate copy of the rules for counting and skipping. Bug 1 showed in 11 and bug 2 in 30. The
  cases above were then played on the built relay, as was all that follows.
- Expiry, on 2,300 large stories that a scratch build had saved as almost 90 days old. All went but
  the one that was resumed in time, and an `AMEND` didn't keep one. A relay whose memory was full
  took calls again once its stories had expired.
- A full disk, by making the running relay's writes fail with `ENOSPC`. `YES`, `AMEND` and `RESUME`
  were refused and changed nothing, and it recovered with no restart. A failed sync gave `BYE down`.
- 9,000 callers on hold, a new declaration, and half of them hanging up. The rest were served in
  order, and all heard of the shutdown.
- `SAY` and `PROPOSE` in and out of a visit, a proposal that outlasts its clerk, two clerks who list
  the same needs in different orders, CRLF, and a client that closes its sending side early.
- Odd `DESKS`, two tokens for one desk, 300 wrong tokens, a reference used as a ticket and the
  reverse, and values in other scripts or that look like the protocol.

Not tried: a line that goes dead without closing, and backups.

### More gaps for the owner to decide

The seven above still stand. An owner could fairly accept these too, so none is counted as a bug.

8. **A relay whose stories don't fit in memory won't start, even if they've all expired.** With 55 MB
   of expired stories and `STET_MEMORY` at 96 MB, it exits with 1 and "memory is full". It needs one
   run with more memory to remove them. This was seen only after lowering the limit: 60 rounds of
   filling and killing it at one limit never stopped it from starting.
9. **Text with a direction mark is refused.** Hebrew or Arabic with U+200F or U+061C, or a pasted phone
   number with U+200E or U+202A, gets `ERR malformed` as an answer, and so does a `SAY` with U+200F.
   The caller can't see the mark, and README.md says only "control character".
10. **An expired story's answers stay on the disk for a while.** After `RESUME` got `ERR ticket`, a
    small data folder still held the answer as plain text. It was gone after the next restart.
11. **A token with a space in it is accepted in `DESKS`, but can never dial in.** Its `DESK` line gets
    `ERR malformed`, so every caller is `STALLED` at that desk.
