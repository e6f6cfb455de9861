# Notes

## Open questions about the spec
None.

## Rules that must always hold
1. Every fragment up to the chosen length occurs in a shuffle exactly as often as in my original.
2. Every sequence that qualifies can be drawn, and none is more likely than another.
3. If my original is the only possibility I'm told so, and never handed it back as a shuffle. If
   there's another, I'm never refused a draw.
4. Any count that I'm given is exactly the number of different shuffles, however large it is.
5. My separators stay where they are, and no symbol crosses one.
6. The same sequence, settings and random numbers give me the same shuffle, in later versions too.
   With the same request, they give me the same report, in the same order.
7. Unless I raise the limit, asking for the count never uses up my machine: I get the count, or I'm
   told that it's out of reach. That comes early, except on very long input. The same sequence,
   settings and limit always get the same answer.
8. If my sequence is just a random one of its own shuffles, the chance that any motif gets an
   adjusted p of 0.05 or less is at most 0.05, and likewise at every level.
9. Every figure in a motif test's report is what I'd get by hand from the same draws.
10. With a least count of 1 or more, I get one row for each motif of that size that occurs at least
    that often in my original, and no others.
11. A motif test keeps to its memory limit however large my symbols are, apart from a copy or two of
    each different one.
12. Every draw ends, whatever numbers I give it. It gives up only when truly random numbers would
    take it that far with a chance below 1 in 2^100, whatever the sequence. That chance is the one
    exception to rules 2, 3 and 6.

## Other rules
- A fragment length of the sequence's size or more is allowed, and leaves only the original. So does
  an empty sequence.
- The default limit gives any count that takes up to about a minute, and refuses any that would take
  over about ten minutes. A refusal gives no estimate of the count.
- A motif test uses no random numbers but those of its draws, and makes the draws even if no motif
  can occur.
- A test checks its request first, then whether there's only the original, and then its memory. Of
  several faults in a request, it reports the rounds, and then the first motif that has one, with a
  separator before a size. For a survey, it's the rounds, then the size, and then the least count.
- A motif that holds a declared separator is invalid, even if the sequence lacks that separator.
- A survey that finds no motif, such as one longer than every stretch, succeeds with no rows.
- A survey reads each ring from where the original or the draw starts, and an occurrence is where
  its first symbol is.
- Naming a motif twice, or one that never varies, changes no other row.
