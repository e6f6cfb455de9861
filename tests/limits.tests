// Which counts a limit refuses.

import big { Nat }
import fragments { CountOutOfReach, Shuffler }
import random

const separator = -1

// At length 6, this has about 200 fragments with a choice of what follows.
fn dna(seed: u64, size: Size = 1_000) -> List<Int> {
  var rng = random.new(seed)
  List.filled_by(size, _ => rng.below(4))
}

fn is_refused(shuffler: Shuffler<Int>, limit: Int) -> Bool {
  _ = shuffler.count(limit) catch CountOutOfReach(_) { return true }
  false
}

// Finds a limit that gives the count, where the one below it doesn't.
fn least_limit(shuffler: Shuffler<Int>) -> Int {
  var refused = -1, given = fragments.default_count_limit
  while given - refused > 1 {
    middle = (refused + given) / 2
    if is_refused(shuffler, middle) { refused = middle } else { given = middle }
  }

  given
}

test "a count is refused below some limit, and is the same from there up" {
  symbols = dna(each(1, 2, 3)) + each(List<Int>(), [separator] + dna(4))
  shuffler = Shuffler<Int>.new(symbols, 6, [separator], circular: each(false, true))
  least = least_limit(shuffler)
  for limit in [0, 1, least / 100, least / 2, least - 1] {
    expect shuffler.count(limit) fails CountOutOfReach { limit }
  }

  expected = shuffler.count(limit: none)
  expect shuffler.count() == expected
  for limit in [least, least + 1, 2 * least, Int.max_value()] {
    expect shuffler.count(limit) == expected
  }
}

test "the limit is on the whole call" {
  parts = [dna(1), dna(2), dna(3, 1_500)]
  total = parts.sum(part => least_limit(Shuffler<Int>.new(part, 6)))
  separated = parts.flat_map(part => part + [separator])
  shuffler = Shuffler<Int>.new(separated, 6, [separator], circular: each(false, true))
  expect least_limit(shuffler) == total
}

test "slow and quick parts multiply in any order, as stretches or in one" {
  var expected = Nat.from_u64(1), separated = List<Int>(), renamed = List<Int>()
  for at, size in [1_000, 400, 3, 1_500, 1_200, 300, 1_000] {
    part = dna(u64(at), size)
    expected = expected.mul(Shuffler<Int>.new(part, 6).count(limit: none))
    separated += part + [separator]
    renamed += part.map(symbol => 4 * at + symbol)
  }

  expect Shuffler<Int>.new(separated, 6, [separator]).count() == expected
  expect Shuffler<Int>.new(renamed, 6).count() == expected
}

test "a refusal doesn't depend on how the symbols sort or hash, or on earlier calls" {
  shuffler = Shuffler<Int>.new(dna(1), 6)
  least = least_limit(shuffler)
  expect least_limit(shuffler) == least
  expect least_limit(Shuffler<Int>.new(dna(1).map(symbol => 1_000 - 77 * symbol), 6)) == least
}

test "a refusal leaves the draws as they were" {
  shuffler = Shuffler<Int>.new(dna(1), 6, circular: each(false, true))
  var first = random.new(1), second = random.new(1)
  before = shuffler.draw(edit first)
  expect is_refused(shuffler, 0) and not shuffler.has_only_original()
  expect shuffler.draw(edit second) == before
}

test "the only original has a count of 1 under the lowest limit" {
  expect Shuffler<u8>.new("banana", 2).count(limit: 0) == Nat.from_u64(1)
  expect Shuffler<u8>.new("abab", 2, circular: true).count(limit: 0) == Nat.from_u64(1)
}

test "few different fragments cost nothing, however many stretches they're in" {
  symbols = List.filled_by(200, seed => dna(u64(seed), 300) + [separator]).flat_map(part => part)
  shuffler = Shuffler<Int>.new(symbols, each(1, 2, 4), [separator])
  expect shuffler.count(limit: 0) == shuffler.count(limit: none)
}

test "a refusal says what can still be done" {
  expect "{CountOutOfReach { limit: 5 }}"
    == "the count would take too much work for a limit of 5 steps; drawing still works, and the "
      + "limit can be raised"
}

// The prices were fitted to measured times. A change to them moves the line for every caller.
test "the least limit for a count is the recorded one" {
  expect least_limit(Shuffler<Int>.new(dna(1), 6)) == 7_685_880
  expect least_limit(Shuffler<Int>.new(dna(1, 3_000), 5, circular: true)) == 55_121_096
}
