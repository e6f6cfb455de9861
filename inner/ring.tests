// A ring of many laps is drawn far too seldom to sample, so these tests take a draw in its two
// halves: the choice of a number of laps, and the draw that follows.

import /tests/chances
import /tests/model
import /tests/walks { Walks }

fn prepared(word: [u8], length: Int) -> Ring {
  Ring.new(word.map(symbol => u32(symbol)), length) else panic("there are several rings")
}

fn Ring.lap_odds(self) -> (List<Int>, List<Nat>) {
  :several(counts, weights) = @laps else panic("the ring repeats itself")
  (counts, weights)
}

fn exactly(number: i128) -> Nat { Nat.parse_decimal("{number}") else panic("it's negative") }

test "the odds of the numbers of laps give every ring exactly the same chance" {
  (lap, length) = each(("ab", 1), ("aab", 2), ("aaabb", 3))
  most_laps = each(2, 6, 8, 9, 12, 30, 36)
  word = lap.bytes.repeat(most_laps)
  (lap_counts, weights) = prepared(word, length).lap_odds()
  var walks = Walks.of_ring(word, length), all_weights = Nat.zero()
  for weight in weights { all_weights = all_weights.add(weight) }

  // Take any word that repeats itself exactly this often. A draw of `laps` laps can give it if
  // that's a divisor, and then it's one of `words_of_laps` words.
  for repeats in 1..=most_laps {
    if most_laps % repeats != 0 { continue }
    var sum = Nat.zero(), denominator = Nat.from_u64(1)
    for at, laps in lap_counts {
      if repeats % laps != 0 { continue }
      words = exactly(walks.words_of_laps(laps))
      sum = sum.mul(words).add(weights[at].mul(denominator))
      denominator = denominator.mul(words)
    }

    // That word's chance, times its rotations, times the number of rings, is 1.
    expect sum.mul(exactly(word.size / repeats * walks.rings())) == denominator.mul(all_weights)
  }
}

test "once the number of laps is chosen, each word of that many has exactly the same chance" {
  (lap, length) = each(("ab", 1), ("aab", 2), ("aaabb", 3))
  (most_laps, laps) = each((8, 8), (8, 4), (9, 9), (9, 3), (12, 6), (12, 4), (30, 30), (30, 10))
  word = lap.bytes.repeat(most_laps)
  var ring = prepared(word, length), walks = Walks.of_ring(word, length)
  (lap_counts, _) = ring.lap_odds()
  ring.laps = :several(lap_counts, lap_counts.map(count => Nat.from_u64(u64(count == laps))))
  found = chances.of((edit tape) => ring.draw(n => tape.below(n)).map(symbol => u8(symbol)))

  words = Int(walks.words_of_laps(laps))
  expect found.size == words
  expect chances.agree(found, Map.of(found.keys(), drawn => (drawn, 1.0 / F64(words))))
  for drawn, _ in found {
    expect drawn == drawn[..drawn.size / laps].repeat(laps)
    expect model.ring_makeup(drawn, length) == model.ring_makeup(word, length)
  }
}
