import big { Nat }
import random
import /tests/graphs
import ./count_budget { CountBudget }
import ./routes { Routes }

fn swap_in(symbols: [u32], length: Size) -> Swap? {
  find(symbols, labels.of_fragments(symbols, length - 1), length - 1)
}

test "repeats make a swap if they interleave, and not if they nest" {
  expect swap_in([0, 1, 2, 3, 0, 4, 2], 2)
    == Swap { first: 0, first_end: 2, second: 4, second_end: 6 }
  expect swap_in([0, 1, 0, 2, 0], 2) == Swap { first: 0, first_end: 2, second: 2, second_end: 4 }
  expect swap_in([0, 1, 2, 1, 0, 3], 2) is none
  expect swap_in([0, 1, 0, 1, 0, 1], 2) is none
}

test "a line has a swap exactly when its graph has more than one route" (seed: u32) {
  // Longer fragments repeat less, so the answer changes from yes to no on the way.
  var rng = random.new(seed)
  symbols = List.filled_by(rng.between(12, 80), _ => u32(rng.below(3)))
  var unlimited = CountBudget.new(none)
  for length in 1..=10 {
    routes = Routes.through(graphs.of_line(symbols, length))
    count = routes.count(routes.trees(edit unlimited))
    expect (swap_in(symbols, length) is none) == (count == Nat.from_u64(1))
  }
}
