import ./motif_budget { MotifBudget, TooLarge }

test "a survey pays only for new motifs, and is refused partway through a sequence" {
  var survey = Survey.new(3), tally = Tally.new(), budget = MotifBudget.new(bytes: 100_000)
  is_separator = List.filled(10_000, false)
  for _ in 0..10 {
    survey.count(List.filled_by(500, at => u32(at)), is_separator, false, edit tally, edit budget)
  }

  expect survey.motif_count() == 498
  longer = List.filled_by(10_000, at => u32(at))
  expect survey.count(longer, is_separator, false, edit tally, edit budget) fails TooLarge {}
  expect survey.levels.sum(level => level.pairs.size) * prices.surveyed_fragment < 100_000
}
