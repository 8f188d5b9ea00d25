# Notes

## Open questions about the spec

- **Must a desk confirm a finding again when its facts have come back to what it saw?** That happens
  when a caller takes a correction back, or when an earlier desk looks again and finds the same. The
  spec says that the finding has to be "confirmed again", and also that the caller never returns to a
  desk whose facts haven't changed. Here the finding counts again, with no visit, once every fact
  under it has been confirmed with the value that the desk saw.
- **Is finishing an interrupted visit a return?** Here it isn't. If either side hangs up before the
  clerk decides, the caller goes to that desk again.
- **Who may correct an answer?** The spec says "someone". Here the caller may, or the clerk who has
  them on the line, but only the caller can confirm it.
- **Who approves what a desk needs?** Here nobody does. A desk that has a token may declare a need
  for any fact.

## Rules that must always hold

1. A clerk sees only the facts that their desk has declared a need for.
2. A finding that's based on an answer that I've corrected doesn't count, and isn't passed to any
   desk, until it's confirmed again.
3. I'm never sent back to a desk whose facts haven't changed.
4. Only an answer that I've confirmed is used.
5. I never have to repeat a confirmed answer, even after I hang up or the relay crashes.
6. When a desk has enough to proceed and a clerk there is free, I'm not left waiting.
7. What I say at one desk is heard at that desk alone.
