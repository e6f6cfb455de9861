// What a motif test reckons for its memory, against README.md's table. A change to any price moves
// the line for every caller.

import fragments { InvalidInput, OnlyOriginal, Shuffler, TestTooLarge }
import ./stubs { RanOut }

// `test` takes a number of rounds, and has no random numbers. Each round costs 4 bytes, so the most
// rounds that get as far as a draw show exactly what the rest costs.
fn expect_bytes(
  bytes: Int,
  test: fn(Int) fails InvalidInput | OnlyOriginal | TestTooLarge | RanOut,
) {
  most_rounds = (2_000_000_000 - bytes) / 4
  expect test(most_rounds) fails RanOut { .. }
  expect test(most_rounds + 1) fails TestTooLarge {}
}

test "named motifs in a line cost what the table says" {
  shuffler = Shuffler<u8>.new("abab.aab", 1, separators: ".")
  motifs = ["aba", "abz", "aba"].map(motif => copy motif.bytes)

  // The longer stretch has 4 symbols, and at length 1 its graph has one node.
  draw = 4 * 8 + 8 * 4 + 12

  // There are 9 symbols, of 3 kinds. The different starts are a, ab, aba and abz.
  named = 144 * 3 + 12 * 9 + 32 * 3 + 44 * 4

  // The original has one of the motifs.
  expect_bytes(draw + named + 8, rounds => {
    _ = shuffler.test_motifs_with(motifs, rounds, _ => fail RanOut { after: 0 })
  })
}

test "a survey of a ring costs what the table says" {
  shuffler = Shuffler<u8>.new("aabbab", 2, circular: true)
  draw = 8 * 6 + 12 * 2

  // The original has 6 motifs of size 4, which are made from its 4 different pairs.
  found = 96 * 6 + 32 * 4
  expect_bytes(draw + found + 8 * 6, rounds => {
    _ = shuffler.survey_with(4, rounds, _ => fail RanOut { after: 0 })
  })
}
