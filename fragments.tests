const visit: List<Text> = ["home", "search", "home", "cart", "home", "help", "home", "exit"]

test "any type that can be a key can be a symbol" {
  var rng = random.new(1)
  shuffled = Shuffler<Text>.new(visit, 2).draw(edit rng)
  expect shuffled.sorted() == visit.sorted() and shuffled[0] == "home" and shuffled[7] == "exit"
}

test "the same random numbers give the same shuffles" (seed: u64) {
  var first = random.new(seed), second = random.new(seed)
  shuffler = Shuffler<Text>.new(visit, 2)
  for _ in 0..5 {
    expect shuffler.draw(edit first) == Shuffler<Text>.new(visit, 2).draw_with(n => second.below(n))
  }
}

test "a length below 1 is refused, and one past the end leaves only the original" {
  expect Shuffler<Text>.new(visit, 0) fails :length_below_one(0)
  expect Shuffler<Text>.new(visit, -3) fails :length_below_one(-3)
  expect Shuffler<Text>.new(visit, each(8, 9, Int.max_value())).has_only_original()
}
