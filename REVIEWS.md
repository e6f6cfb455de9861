# Reviews

## 2027-01-07, at 4d7708b
**No bug found.** The package was added to a separate program, and its answers were compared with
models written in Python.

What was tried:
- **Counts.** 266,672 short lines and rings, with and without separators, against lists of all the
  words, along with `has_only_original()`. Eight lines of up to 9,000 symbols, against the BEST
  theorem.
- **Odds.** 384 sets of shuffles, at over 300 draws for each member. Every member came up, nothing
  else did, and there was no sign of bias.
- **Reports.** 4,103 random surveys and as many tests of named motifs, against exact fractions from
  the same draws: every field, the order, the frozen symbols and the generator's next number. They
  had many ties, repeating rings, motifs as long as the sequence or longer, and least counts up to
  2^63 - 1. The ticket's seven cases give its rows and refusals.
- **False alarms.** Of 2,000 shuffles, 102 had an adjusted p of 0.05 or less as a line, and 97 as a
  ring. A least count of 3 gave the same numbers.
- **Size.** Seventeen shapes of 1 to 5 million symbols, as lines and as rings, such as random walks,
  stars, all different symbols and 720,720 laps. Each was drawn, and counted or refused, within 5 s.
- **Limits.** The largest surveys that were allowed took 1.9 GB, and the slowest count 186 s. A count
  of 20 million symbols in 6,667 stretches was refused in 9 s. Also the largest Int as the length,
  the size and the rounds, empty text, separators that aren't ASCII, and README.md's examples.

For the owner to decide. These are known gaps, which could still hurt a user:
1. **A draw can take minutes, with no warning and no limit.** 0, 1, … 199,999, 0, 199,999, … 1 is
   400,000 symbols, and one draw at length 2 took 248 s on a busy machine. A million noisy readings
   that rise through 50,000 values and fall again took 16 s, so a motif test of 999 rounds would take
   hours. README.md warns of this, and rule 6 in NOTES.md forbids another way of drawing as the
   default. Should there be a faster one to ask for?
2. **A least count doesn't bring a book within reach.** A survey of the triples in 200,000 words
   (Zipf's law over 20,000), at length 2 with 999 rounds and a least count of 3, fails with
   `TestTooLarge`. Half as many words took 51 s and 1.7 GB, for 413 rows. The ticket allows that, and
   a caller can't raise the limit. It goes with the open question in NOTES.md, since the adjusted p
   is why the rare motifs are kept.
3. **`draw_with` can run forever on numbers that aren't random,** as a caller's test stub might give.
   `Shuffler<u8>.new("ababcacbc", 2).draw_with(_ => 0)` was stopped after 10 s. The function's
   comment warns of this, and README.md doesn't.
4. **`shuffle_text` parts a letter from its combining accent.** At length 1, "e\u{301}a\u{300}" came
   back with both accents first. It's documented to shuffle Chars, but a user with such text has to
   know to split it into whole characters and call `shuffle`.

## 2027-01-07, at cf2aaf6
**No bug found.** This review looked where the one above didn't, again from separate programs.

What was tried:
- **Older versions.** 40,000 random lines and rings, with and without separators, got the same
  verdicts, counts and seeded draws as at 549dae7, 3700f68 and c0f35ce. Their 1.3 million survey
  rows are the same as at c0f35ce, before there were least counts.
- **Other symbols.** Optionals (with `none` as a separator), tuples, lists, variants, records, Nats,
  i128s, Decimals, Durations and odd Texts got the same counts, draws and reports as Ints, in a
  caller's release too. Also 64 tasks on one Shuffler, and a `below` that draws from it.
- **Odds in long lines.** The first and last four symbols of twelve lines of 300 or 1,000 symbols,
  at 1.5 million draws each, against exact odds from the BEST theorem. Also the odds of each
  rotation of nine rings' shuffles. There was no sign of bias.
- **What a step costs.** For ten shapes, from bands to hubs and dense graphs, the least limit that
  gives the count came to 190 to 340 s for each 10^12 steps, as NOTES.md allows. A million symbols
  in many stretches were refused within 3 s, or took up to 148 s in the counts that were let finish.
  A count of 20 million digits took 13 s to print.
- **Named motifs.** Up to 6 million motifs, one of 600,000 symbols, and 1,000 that each end in the
  one before. A thousand took at most 1.3 times as long as one. 490 million rounds took 1.9 GB.

For the owner to decide. Both go further than README.md's warnings would lead a user to expect:
1. **A slow draw needs only a few different symbols, if the sequence lingers far from its end.** Take
   0, 1, … 999, then "1000, 1001" 500,000 times, then 1002, … 1999, 0, 1999, … 0. That's a million
   symbols, and 2,000 different ones. At length 2 with seed 1, a survey of size 3 with 19 rounds took
   129 s. Without the way back it took 1 s. With ten times as long a stay, one draw took 59 s.
   README.md only warns of going out "through very many distinct fragments". This adds to the first
   gap above, though the noisy ramps with long stays that were tried took under 2 s a draw.
2. **The 2 GB limit doesn't hold for named motifs of large symbols.** 300,000 random motifs of 100
   symbols, out of 1,000 different ones, were tested against 10,000 symbols at length 1 with 9
   rounds. Beyond the caller's own memory, that took 1.4 GB with Ints, 2.4 GB with short Texts and
   4.9 GB with `[Int; 16]`, and none was refused. README.md leaves out "whatever your symbols own",
   but an array owns nothing, and NOTES.md's rule has no exception. The excess is about as much as
   the caller's motifs already take.
