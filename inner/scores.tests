fn summary_of(counts: [u32], members_each: u32 = 1) -> Summary {
  var summary = Summary.new(counts[0])
  for count in counts { summary.add(count, members_each) }
  summary
}

fn ties(a: Score, b: Score) -> Bool {
  not a.is_above(b) and not b.is_above(a) and a.to_float() == b.to_float()
}

test "a score is the distance from the mean, over the root of the variance plus 1" {
  // The mean is 2, and the variance is 3.
  var summary = summary_of([5, 1, 1, 1])
  summary.add(0, members: 0)
  expect (summary.mean(), summary.lowest, summary.highest) == (2.0, 1, 5)
  expect (summary.members, summary.as_many, summary.as_few) == (4, 1, 4)
  expect summary.score().to_float() == 1.5 and summary.score_of(1).to_float() == 0.5
  expect ties(summary.score_of(2), zero) and ties(summary_of([7, 7, 7]).score(), zero)
}

test "a motif ties with its mirror image, however large the counts" (counts: List<u16>) {
  members_each = each(u32(1), 1_000_000)
  low = List.filled(1, u32(9)) + counts.first_items(100).map(count => u32(count) << 14)
  high = low.map(count => (1 << 30) - count)
  expect ties(summary_of(low, members_each).score(), summary_of(high, members_each).score())
}

test "scores are told apart where floats can't, and where their products overflow" {
  large = each(i128(1) << 60, i128(1) << 120)
  higher = Score { numerator: large + 1, denominator: large }
  lower = Score { numerator: large + 2, denominator: large + 1 }
  expect higher.to_float() == lower.to_float()
  expect higher.is_above(lower) and not lower.is_above(higher)
  expect ties(higher, Score { numerator: 3 * large + 3, denominator: 3 * large })
}
