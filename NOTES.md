# Notes

## Open questions about the spec
- **May symbols cross a fixed separator?** The spec doesn't say. Here they may not: each stretch
  between separators keeps its own fragments, so one session of a log never gets another's events.
  The other reading, where only the totals are kept and symbols move between stretches, allows more
  shuffles, and would change both the count and when the original is the only one.
- **Are a circular sequence's rotations different shuffles?** Here they aren't: a ring is counted
  once, and is as likely as any other ring, wherever it's cut open. But a fixed separator pins the
  ring in place, so a ring that has one is compared position by position.
- **Should a count that's out of reach be refused?** The spec sets no limit, so here `count()` can't
  fail, and runs until it ends or memory does (README.md, Speed). It could instead take a limit and
  fail beyond it, which every caller would have to handle, or offer an estimate.
- **Must a seed give the same shuffle in later versions?** The spec doesn't ask for it. Here it
  must, which also rules out any other way to draw, even for the sequences where a draw is slow.

## Rules that must always hold
1. Every fragment up to the chosen length occurs in a shuffle exactly as often as in my original.
2. Every sequence that qualifies can be drawn, and none is more likely than another.
3. If my original is the only possibility I'm told so, and never handed it back as a shuffle. If
   there's another, I'm never refused.
4. The count is exactly the number of different shuffles, however large it is.
5. My separators stay where they are, and no symbol crosses one.
6. The same sequence, settings and random numbers give me the same shuffle.

## Other rules
- The original is one of the shuffles. It's counted, and when there are others it's drawn as often
  as each of them, since leaving it out would bias a significance test.
- A ring's fragments run on from its end to its start.
- A fragment length of the sequence's size or more is allowed, and leaves only the original. So does
  an empty sequence.
- A seed gives the same shuffle as in earlier versions, so that a published result can be repeated.
