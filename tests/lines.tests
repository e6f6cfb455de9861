import fragments { OnlyOriginal, Shuffler }
import random
import ./chances
import ./model

test "a short word is refused exactly when nothing else qualifies, and else keeps its fragments" {
  length = each(1..=4)
  var rng = random.new(1)
  for size in 0..=7 {
    for group in model.groups("abc", size, length) {
      for word in group {
        shuffler = Shuffler<u8>.new(word, length)
        expect shuffler.has_only_original() == (group.size == 1)
        if group.size == 1 {
          expect shuffler.draw(edit rng) fails OnlyOriginal {}
        } else {
          expect group.has(shuffler.draw(edit rng))
        }
      }
    }
  }
}

test "every shuffle of a short word is equally likely" {
  (alphabet, size, length) = each(("abc", 5, 1), ("abc", 7, 2), ("ab", 9, 3))
  for group in model.groups(alphabet, size, length) {
    if group.size > 1 {
      expect chances.is_uniform_over(Shuffler<u8>.new(group[0], length), group)
    }
  }
}

test "a long sequence keeps its fragments" (seed: u32) {
  var rng = random.new(seed)
  length = rng.between(1, 6)
  word = List.filled_by(300, _ => u8(rng.below(3)))
  shuffled = Shuffler<u8>.new(word, length).draw(edit rng)
  expect shuffled != word and model.makeup(shuffled, length) == model.makeup(word, length)
}
