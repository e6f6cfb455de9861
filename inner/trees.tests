import /tests/graphs
import ./count_budget { OutOfReach }

// Counts the trees of a sequence at length 2, with no steps to spend.
fn count_within(symbols: [u32], bytes: Size) -> Nat {
  overlaps = graphs.of_line(symbols, 2)
  var budget = CountBudget.new(0, bytes)
  Trees.of(overlaps, LastExits.of(overlaps), edit budget).count()
}

test "too many forks are refused for their memory, even if each is free to count" {
  // In each of these 100 parts, 0 and 1 are forks with two candidates, and there are three trees.
  part: List<u32> = [0, 1, 2, 1, 0, 2]
  symbols = List.filled_by(600, at => u32(at / 6 * 3) + part[at % 6])
  needed = 200 * (fork_bytes + 2 * candidate_bytes)
  expect count_within(symbols, needed) == Nat.from_u64(3).pow(100)
  expect count_within(symbols, needed - 1) fails OutOfReach { limit: 0 }
}

test "a long sequence of few different fragments, or of many with no forks, takes no memory" {
  part: List<u32> = [0, 1, 2, 1, 0, 2]
  expect not count_within(part.repeat(10_000), 1_000).is_zero()
  expect count_within(List.filled_by(10_000, at => u32(at)), 0) == Nat.from_u64(1)
}
