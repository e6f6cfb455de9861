import big { Nat }
import fragments { OnlyOriginal, Shuffler }
import random
import ./chances
import ./model

test "stretches are counted and drawn as the model says, and the whole keeps its fragments" {
  (size, length) = each((0, 1), (1, 1), (6, 1), (8, 2), (8, 3))
  var rng = random.new(1)
  for group in model.separated_groups("ab|", size, length) {
    shuffler = Shuffler<u8>.new(group[0], length, separators: "|")
    expect shuffler.count() == Nat.from_u64(u64(group.size))
    expect shuffler.has_only_original() == (group.size == 1)
    if group.size == 1 { continue }
    expect chances.is_uniform_over(shuffler, group)
    expect model.makeup(shuffler.draw(edit rng), length) == model.makeup(group[0], length)
  }
}

test "separators of several kinds stay put, and no symbol crosses one" (seed: u32) {
  var rng = random.new(seed)
  length = rng.between(1, 4)
  word = List.filled_by(400, _ => if rng.below(20) == 0 {
    "|,"[rng.below(2)]
  } else {
    "abc"[rng.below(3)]
  })

  shuffled = Shuffler<u8>.new(word, length, separators: "|,;").draw(edit rng)
  expect model.makeup(shuffled, length) == model.makeup(word, length)

  var start = 0
  for end in 0..=word.size {
    if end < word.size and word[end] is 'a'..='c' { continue }
    expect shuffled.get(end) == word.get(end)
    expect model.makeup(shuffled[start..end], length) == model.makeup(word[start..end], length)
    start = end + 1
  }
}

test "separators can leave only the original where it had other shuffles" {
  expect not Shuffler<u8>.new("a|b|c", 1).has_only_original()
  expect Shuffler<u8>.new("a|b|c", 1, separators: "|").has_only_original()
}

test "a sequence of nothing but separators has only the original" {
  var rng = random.new(1)
  shuffler = Shuffler<u8>.new("...", 1, separators: ".", circular: each(false, true))
  expect shuffler.count() == Nat.from_u64(1) and shuffler.count(limit: 0) == Nat.from_u64(1)
  expect shuffler.draw(edit rng) fails OnlyOriginal {}
  expect shuffler.survey(2, 19, edit rng) fails OnlyOriginal {}
}
