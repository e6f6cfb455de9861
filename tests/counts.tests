// Exact counts that are too large for a search to reach: of many stretches, of many parts that
// follow each other, of fragments with many copies, and of rings with many laps.

import big { Nat }
import fragments { Shuffler }
import random
import ./model

fn times(total: Nat, factor: Int) -> Nat { total.mul(Nat.from_u64(u64(factor))) }

fn factorial(number: Int) -> Nat {
  var total = Nat.from_u64(1)
  for factor in 2..=number { total = times(total, factor) }
  total
}

test "counts multiply over many stretches, and over parts that share no symbol" (seed: u32) {
  var rng = random.new(seed), expected = Nat.from_u64(1)
  var separated = List<Int>(), renamed = List<Int>()
  for part in 0..60 {
    word = List.filled_by(rng.between(2, 12), _ => u8(rng.below(3)))
    expected = times(expected, model.count_by_search(word, 2))
    separated += word.map(symbol => Int(symbol)) + [-1]
    renamed += word.map(symbol => 3 * part + symbol)
  }

  expect Shuffler<Int>.new(separated, 2, [-1], circular: each(false, true)).count() == expected
  expect Shuffler<Int>.new(renamed, 2).count() == expected
}

test "a line with hundreds of copies of each pair has the count of Whittle's formula" {
  // With the second set of pieces, b is always followed by c.
  pieces = each(["a", "b", "c"], ["a", "bc", "c"])
  var rng = random.new(1), pairs = [[0; 3]; 3]
  word = List.filled_by(3_000, _ => pieces[rng.below(3)]).join("") + "c"
  for at in 1..word.size { pairs[word[at - 1] - 'a'][word[at] - 'a'] += 1 }

  // The word ends in c, so the formula's cofactor has the rows and columns of a and b.
  (from_a, from_b) = (pairs[0].sum(), pairs[1].sum())
  cofactor = (from_a - pairs[0][0]) * (from_b - pairs[1][1]) - pairs[0][1] * pairs[1][0]
  var numerator = times(Nat.from_u64(1), cofactor)
  var denominator = times(Nat.from_u64(1), from_a * from_b)
  for row in pairs {
    numerator = numerator.mul(factorial(row.sum()))
    for copies in row { denominator = denominator.mul(factorial(copies)) }
  }

  expect Shuffler<u8>.new(word, 2).count().mul(denominator) == numerator
}

test "a necklace of up to hundreds of laps has the count that its rotations give" {
  // By Burnside's lemma, the count is the mean number of words that a rotation leaves as they are.
  each_color = each(67, 128, 134, 210, 243, 360)
  size = 2 * each_color
  var unchanged = Nat.zero()
  for turn in 0..size {
    lap = size.gcd(turn)
    if lap % 2 == 1 { continue }
    words = factorial(lap).div_rem(factorial(lap / 2).pow(2)) else panic("a factorial isn't 0")
    unchanged = unchanged.add(words.quotient)
  }

  shuffler = Shuffler<u8>.new("ab".repeat(each_color), 1, circular: true)
  expect times(shuffler.count(), size) == unchanged
}
