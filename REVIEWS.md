# Reviews

## 2027-01-08, at 7060efe, after AMEND was added

**No bugs found.**

### What was tried

All of this was on the built relay, over sockets.

- The ticket's cases 1 to 4, and each refusal of `AMEND`. Odd values, bad UTF-8, a line that's cut
  off by a hang-up, a notice in the middle of a half-typed line, and a long hold.
- About 900 random stories of 150 steps, with amendments, corrections, changed declarations, hang-ups
  and restarts. In two thirds of them desks could swap order. A separate model judged the findings
  and skips, the facts shown and each return, and compared the notices with `STORY` and `LOOKUP`. It
  found only gap 7 below.
- 499 races between an `AMEND` and a `DECIDE` on the old value. The decision never counted.
- 20 kills and stops while 20 clerks made 122,000 amendments. None that got `OK` was lost.
- 248 desks in a chain, each with up to 64 needs and 16 findings, named in either order. An `AMEND`
  that skipped or restored all of them took under 0.1 s.
- A journal that's damaged, cut short or can't grow, a linked data folder, a second relay on the same
  data, data from before skipping, a caller who stops reading, and restarts with the memory full.

Not tried: the 90 days' expiry, and a disk that's really full.

### Gaps for the owner to decide

README.md or NOTES.md names each of these, so none is counted as a bug. The worst are first.

1. **A desk can pay the old amount after amending it.** Pay decides `paid 20`, and amends that to
   `paid 2`. `LOOKUP` says `STANDING counts`, and nothing gives the new value. So another of its
   clerks, who has the 20 and checks before paying as README.md says to, would pay 20.
2. **An amendment can be undone without anyone knowing.** Gas has the caller back, and was shown
   `EARLIER amount 200`. A second gas clerk amends to `amount 20`, and gets `OK`. The first hears
   nothing, and decides `amount 200`. Pay's decision on 200 counts again, and the caller hears
   `FINISHED`.
3. **A late amendment replaces a newer decision.** Gas decides `amount 200`, the caller corrects their
   meter, and gas decides `amount 900`. An `AMEND` to `amount 20` that was meant for the first then
   gets `OK`, and pay is shown `FACT gas.amount 20`.
4. **A stranger who fills the memory locks clerks out too.** With `STET_MEMORY` at 48 MB and a desk of
   64 needs, about 900 stories from one address made `LOOKUP` get `ERR try_later`. After about 150
   more, added between restarts, so did `DESK` and `RESUME`, and restarting no longer helped. README.md
   names only `DECIDE` and `LOOKUP`.
5. **An amendment can strand a caller who had finished.** Pay needs `gas.amount`, gas needs a finding
   of intake's, and gas has left `DESKS`. Intake amends that finding. The caller hears
   `RECHECK gas amount` and `STALLED pay`, and intake gets only `OK`. README.md warns of this for a
   corrected answer, but not for an amendment.
6. **Amending to the same value can send a caller back for nothing.** Gas decides `amount 1; note n`,
   and pay decides on both. Then pay stops needing `note`, and gas stops finding it. Gas's `AMEND` of
   `amount 1` drops the note, so the caller hears `RECHECK pay paid`. Pay's clerk is shown the same
   amount, with no `WAS`. If gas declares `note` again, it gets `ERR finding_added`.
7. **Amending back doesn't always restore a decision.** Desks `a` and `b` have swapped order, each
   decided on the other's `NONE`, and a `WHEN` now rules out both. `a` counts and `b` is skipped.
   Amending a finding that `a` used reverses that, and amending it back leaves `a` skipped. NOTES.md
   allows this, but README.md's "counts again if the finding is amended back" has no exception.
