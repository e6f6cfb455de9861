const visit: List<Text> = ["home", "search", "home", "cart", "home", "help", "home", "exit"]

test "any type that can be a key can be a symbol" {
  var rng = random.new(1)
  shuffled = Shuffler<Text>.new(visit, 2).draw(edit rng)
  expect shuffled.sorted() == visit.sorted() and shuffled[0] == "home" and shuffled[7] == "exit"
}

test "the same random numbers give the same shuffles" (seed: u64) {
  var first = random.new(seed), second = random.new(seed)
  shuffler = Shuffler<Text>.new(visit, 2)
  for _ in 0..5 {
    expect shuffler.draw(edit first) == Shuffler<Text>.new(visit, 2).draw_with(n => second.below(n))
  }
}

test "a length below 1 is refused, and one past the end leaves only the original" {
  expect Shuffler<Text>.new(visit, 0) fails :length_below_one(0)
  expect Shuffler<Text>.new(visit, -3) fails :length_below_one(-3)
  expect Shuffler<Text>.new(visit, each(8, 9, Int.max_value())).has_only_original()
}

test "a text is shuffled by characters, and not by bytes" {
  var rng = random.new(1), seen = Set<Text>()
  for _ in 0..100 {
    seen.add(shuffle_text("é☃·añ", 1, edit rng, separators: "·"))
  }

  expect seen == Set.of(["é☃·añ", "☃é·añ", "é☃·ña", "☃é·ña"].map(text => "{text}"))
}

test "a text's separator pins a ring, whose ends then make one stretch" {
  (circular, count, drawn) = each((true, "12", "ñé·ab·ñé"), (false, "8", "éñ·ab·ñé"))
  var rng = random.new(1)
  expect "{Shuffler<Char>.new("éñ·ab·ñé".char_list(), 1, ['·'], circular).count()}" == count
  expect shuffle_text("éñ·ab·ñé", 1, edit rng, "·", circular) == drawn
}

test "a combining accent is a symbol of its own, as published seeds rely on" {
  var rng = random.new(0)
  expect shuffle_text("e\u{301}a\u{300}", 1, edit rng) == "\u{300}\u{301}ae"
}

test "one call says so too when there's only the original" {
  var rng = random.new(1)
  expect shuffle_text("banana", 2, edit rng) fails OnlyOriginal {}
  expect shuffle_text("ab", 1, edit rng, circular: true) fails OnlyOriginal {}
  expect shuffle(List<Int>(), 1, edit rng) fails OnlyOriginal {}
}

test "a failure says what's wrong" {
  expect "{OnlyOriginal {}}" == "the original is the only sequence with these fragments"
  expect "{InvalidInput.length_below_one(0)}"
    == "the fragment length is 0, but has to be at least 1"
}
