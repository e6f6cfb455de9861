import big { Nat }
import fragments { OnlyOriginal, Shuffler }
import random
import ./chances
import ./model

test "a short word is refused exactly when nothing else qualifies, and else keeps its fragments" {
  length = each(1..=4)
  var rng = random.new(1)
  for size in 0..=7 {
    for group in model.groups("abc", size, length) {
      for word in group {
        shuffler = Shuffler<u8>.new(word, length)
        expect shuffler.has_only_original() == (group.size == 1)
        if group.size == 1 {
          expect shuffler.draw(edit rng) fails OnlyOriginal {}
        } else {
          expect group.has(shuffler.draw(edit rng))
        }
      }
    }
  }
}

test "the count of a short word is the number of words that qualify" {
  (alphabet, size, length) =
    each(("abc", 6, 1), ("abcd", 6, 2), ("abc", 8, 2), ("ab", 12, 3), ("ab", 12, 4))
  for group in model.groups(alphabet, size, length) {
    expect Shuffler<u8>.new(group[0], length).count() == Nat.from_u64(u64(group.size))
  }
}

test "the count of a word whose alphabet drifts is the one that a search finds" (seed: u32) {
  set_time_limit(120s)

  // The drift gives the graph several blocks, and nodes that are never seen again.
  var rng = random.new(seed)
  length = rng.between(2, 3)
  word = List.filled_by(12 * length - 4, at => u8(at / 10 * 2 + rng.below(7 - length)))
  expected = model.count_by_search(word, length)
  shuffler = Shuffler<u8>.new(word, length)
  expect shuffler.count() == Nat.from_u64(u64(expected))
  expect shuffler.has_only_original() == (expected == 1)
}

// Returns a word in which each fragment of `length` symbols occurs once, by Martin's rule.
fn de_bruijn_word(symbols: u8, length: Size) -> List<u8> {
  var word = List.filled(length, u8(0)), seen = Set.of([word]), symbol = symbols
  while symbol > 0 {
    symbol -= 1
    if seen.add(concat([word.last_items(length - 1), [symbol]])) {
      word.push(symbol)
      symbol = symbols
    }
  }

  word
}

test "a de Bruijn word has as many shuffles as the known formula says" {
  // There are (s!)^(s^(k-1)) / s^k such rings, and s places to cut each at a given node.
  expect Shuffler<u8>.new(de_bruijn_word(2, 9), 9).count() == Nat.from_u64(2).pow(256 - 8)
  expect Shuffler<u8>.new(de_bruijn_word(4, 4), 4).count().mul(Nat.from_u64(64))
    == Nat.from_u64(24).pow(64)
}

test "every shuffle of a short word is equally likely" {
  (alphabet, size, length) = each(("abc", 5, 1), ("abc", 7, 2), ("ab", 9, 3))
  for group in model.groups(alphabet, size, length) {
    if group.size > 1 {
      expect chances.is_uniform_over(Shuffler<u8>.new(group[0], length), group)
    }
  }
}

test "a long sequence keeps its fragments" (seed: u32) {
  var rng = random.new(seed)
  length = rng.between(1, 6)
  word = List.filled_by(300, _ => u8(rng.below(3)))
  shuffled = Shuffler<u8>.new(word, length).draw(edit rng)
  expect shuffled != word and model.makeup(shuffled, length) == model.makeup(word, length)
}
