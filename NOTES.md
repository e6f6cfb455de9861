# Notes

## Open questions about the spec
None.

## Rules that must always hold
1. Every fragment up to the chosen length occurs in a shuffle exactly as often as in my original.
2. Every sequence that qualifies can be drawn, and none is more likely than another.
3. If my original is the only possibility I'm told so, and never handed it back as a shuffle. If
   there's another, I'm never refused a draw.
4. Any count that I'm given is exactly the number of different shuffles, however large it is.
5. My separators stay where they are, and no symbol crosses one.
6. The same sequence, settings and random numbers give me the same shuffle, in later versions too.
7. Unless I raise the limit, asking for the count never uses up my machine: I get the count, or I'm
   told that it's out of reach. That comes early, except on very long input.
8. The same sequence, settings and limit always get the same answer, a count or a refusal.
9. If my sequence is just a random one of its own shuffles, the chance that any motif gets an
   adjusted p of 0.05 or less is at most 0.05, and likewise at every level.
10. Every figure in a motif test's report is what I'd get by hand from the same draws.
11. The same sequence, settings, request and random numbers give the same report, in the same order.
12. With a least count of 1 or more, I get one row for each motif of that size that occurs at least
    that often in my original, and no others.
13. A survey that gives no least count has the same report as before there were least counts.
14. A motif test keeps to its memory limit however large my symbols are, apart from a copy or two of
    each different one.
15. Every draw ends, whatever numbers I give it. It gives up only when truly random numbers would
    take it that far with a chance below 1 in 2^100, whatever the sequence. That chance is the one
    exception to rules 2, 3 and 6.

## Other rules
- The original is one of the shuffles. It's counted, and when there are others it's drawn as often
  as each of them, since leaving it out would bias a significance test.
- A ring's fragments run on from its end to its start.
- A fragment length of the sequence's size or more is allowed, and leaves only the original. So does
  an empty sequence.
- Each stretch between separators keeps its own fragments, so one session of a log never gets
  another's events.
- A ring's rotations are one shuffle, unless a separator pins it. Then it's compared position by
  position.
- The way of drawing can't change, even where it's slow, since a published seed has to repeat.
- `shuffle_text` keeps to Chars for the same reason, though that can part a letter from its accent.
- The default limit gives any count that takes up to about a minute, and refuses any that would take
  over about ten minutes or 2 GB. For a million symbols, it refuses within about 10 s and 1 GB.
- The limit is on the whole call, and only on the work that grows with the number of different
  fragments. A very long sequence of few different fragments is counted, under any limit.
- A count that would be quick, but would take over about 2 GB, is refused.
- A count that's given under one limit is given under every higher one, and with no limit.
- When the original is the only possibility, the count is 1 under any limit.
- A count's refusal gives no estimate, and changes nothing. The count's limit never stops a draw or
  a motif test.
- A motif test's rounds are exactly the shuffles that so many draws in a row would give. It uses no
  other random numbers, and makes those draws even if no motif can occur.
- A test checks its request first, then whether there's only the original, and then its memory. Of
  several faults in a request, it reports the rounds, and then the first motif that has one. For a
  survey, it's the rounds, then the size, and then a negative least count.
- A motif that holds a declared separator is invalid, even if the sequence lacks that separator.
- A survey that finds no motif, such as one longer than every stretch, succeeds with no rows.
- A least count only leaves rows out, even all of them. The other rows keep their order and every
  figure, including the whole survey's adjusted p. The draws, the frozen symbols and the memory
  that's needed don't depend on it.
- A survey reads each ring from where the original or the draw starts, and an occurrence is where
  its first symbol is.
- Naming a motif twice, or one that never varies, changes no other row.
- A test that would need over about 2 GB fails before using that, and the machine plays no part in
  deciding it. It may have used some of the caller's random numbers by then. That limit is fixed,
  and a caller can't raise it.
- A thousand named motifs take little longer than one.
