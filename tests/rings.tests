import big { Nat }
import fragments { OnlyOriginal, Shuffler }
import random
import ./chances
import ./model
import ./walks { Walks }

test "a short ring is counted, refused and drawn as the model says, in every rotation" {
  (alphabet, largest) = each(("ab", 12), ("abc", 7))
  length = each(1..=5)
  var rng = random.new(1)
  for size in 1..=largest {
    for group in model.ring_groups(alphabet, size, length) {
      for word in model.rotations(group[rng.below(group.size)]) {
        shuffler = Shuffler<u8>.new(word, length, circular: true)
        expect shuffler.count() == Nat.from_u64(u64(group.size))
        expect shuffler.has_only_original() == (group.size == 1)
        if group.size == 1 {
          expect shuffler.draw(edit rng) fails OnlyOriginal {}
        } else {
          expect group.has(model.rotations(shuffler.draw(edit rng))[0])
        }
      }
    }
  }
}

test "the two models count short rings alike" {
  (alphabet, size, length) = each(("ab", 8, 1), ("ab", 12, 3), ("abc", 6, 2))
  for group in model.ring_groups(alphabet, size, length) {
    var walks = Walks.of_ring(group[0], length)
    expect walks.rings() == group.size
  }
}

test "a ring of many laps is counted as the model says" {
  // The numbers of laps include primes, their squares and cubes, and products of two and three.
  (lap, length, most_laps) = each(
    ("ab", 1, 64),
    ("abc", 1, 16),
    ("aab", 2, 40),
    ("aaabb", 3, 30),
    ("aabb", 2, 30),
    ("abacb", 2, 12),
    ("aababb", 3, 9),
    ("aababbabb", 5, 30),
  )
  for laps in 1..=most_laps {
    word = lap.bytes.repeat(laps)
    var walks = Walks.of_ring(word, length)
    expected = walks.rings()
    shuffler = Shuffler<u8>.new(word, length, circular: true)
    expect shuffler.count().decimal() == "{expected}"
    expect shuffler.has_only_original() == (expected == 1)
  }
}

test "necklaces with as many black beads as white have their published counts" {
  // This is sequence A003239 of the OEIS.
  (each_color, expected) = each((8, 810), (9, 2_704), (12, 112_720), (16, 18_784_170))
  shuffler = Shuffler<u8>.new("ab".repeat(each_color), 1, circular: true)
  expect shuffler.count() == Nat.from_u64(u64(expected))
}

test "the count of a ring of up to 24 symbols is the model's" (seed: u32) {
  var rng = random.new(seed)
  laps = rng.between(1, 3)
  length = rng.between(2, 5)
  word = List.filled_by(rng.between(10, 24) / laps, _ => u8(rng.below(3))).repeat(laps)
  var walks = Walks.of_ring(word, length)
  expected = walks.rings()
  shuffler = Shuffler<u8>.new(word, length, circular: true)
  expect shuffler.count().decimal() == "{expected}"
  expect shuffler.has_only_original() == (expected == 1)
}

test "a long ring is refused down to the very length at which it gains a shuffle" (seed: u32) {
  var rng = random.new(seed)
  word = List.filled_by(rng.between(10, 25), _ => u8(rng.below(2))).repeat(rng.between(1, 2))
  for length in reverse 1..=12 {
    var walks = Walks.of_ring(word, length)
    is_alone = walks.rings() == 1
    expect Shuffler<u8>.new(word, length, circular: true).has_only_original() == is_alone
    if not is_alone { break }
  }
}

test "a Fibonacci ring has no other at some lengths, though its graph forks" {
  // Exchanging two of its loops can give one of its own rotations.
  word = "abaababaabaababaababaabaababaabaab"
  length = each(1..=34)
  var walks = Walks.of_ring(word, length)
  for turned in model.rotations(word) {
    shuffler = Shuffler<u8>.new(turned, length, circular: true)
    expect shuffler.has_only_original() == (length >= 13)
    expect shuffler.count().decimal() == "{walks.rings()}"
  }
}

test "a ring is refused and counted alike when each symbol is drawn out into a long run" {
  // The graph then has hundreds of nodes with no choice, and its forks come late.
  run = 100
  for group in model.ring_groups("abc", each(2..=6), 2) {
    for ring in group {
      word = ring.flat_map(symbol => List.filled_by(run, at => (symbol, at)))
      shuffler = Shuffler<(u8, Int)>.new(word, 2, circular: true)
      expect shuffler.has_only_original() == (group.size == 1)
      expect shuffler.count() == Nat.from_u64(u64(group.size))
    }
  }
}

test "every ring is equally likely, even one that repeats itself, and so is each rotation of it" {
  (alphabet, size, length) = each(("abc", 4, 1), ("abc", 6, 2), ("ab", 8, 3), ("ab", 10, 4))
  for group in model.ring_groups(alphabet, size, length) {
    if group.size == 1 { continue }
    var shares = Map<List<u8>, F64>()
    for ring in group {
      rotations = model.rotations(ring)
      for word in rotations { shares[word] = 1.0 / F64(group.size * rotations.size) }
    }

    expect chances.are(Shuffler<u8>.new(group[0], length, circular: true), shares)
  }
}

test "rings of 1, 2, 3 and 6 laps are drawn equally often" {
  shuffler = Shuffler<u8>.new("aaaaaabbbbbb", 1, circular: true)
  var rng = random.new(1), seen = Map<List<u8>, Int>()
  for _ in 0..16_000 { seen.increment(model.rotations(shuffler.draw(edit rng))[0]) }

  // The margin is four standard deviations.
  expect seen.size == 80 and seen.all((_, times) => (times - 200).abs() <= 56)
}

test "a ring with separators is counted and drawn as the model says" {
  (size, length) = each((1, 1), (5, 1), (7, 2), (8, 3))
  var rng = random.new(1)
  for group in model.pinned_ring_groups("ab|", size, length) {
    shuffler = Shuffler<u8>.new(group[0], length, separators: "|", circular: true)
    expect shuffler.count() == Nat.from_u64(u64(group.size))
    expect shuffler.has_only_original() == (group.size == 1)
    if group.size == 1 { continue }
    expect chances.is_uniform_over(shuffler, group)
    expect model.ring_makeup(shuffler.draw(edit rng), length) == model.ring_makeup(group[0], length)
  }
}

test "a long ring keeps its fragments" (seed: u32) {
  var rng = random.new(seed)
  length = rng.between(1, 5)
  word = List.filled_by(120, _ => u8(rng.below(3))).repeat(rng.between(1, 4))
  shuffled = Shuffler<u8>.new(word, length, circular: true).draw(edit rng)
  expect not model.rotations(word).has(shuffled)
  expect model.ring_makeup(shuffled, length) == model.ring_makeup(word, length)
}

test "a separator that never occurs doesn't pin a ring, and an empty ring has only itself" {
  expect Shuffler<u8>.new("aabb", 1, separators: "|", circular: true).count() == Nat.from_u64(2)
  expect Shuffler<u8>.new("", 1, circular: true).has_only_original()
  expect Shuffler<u8>.new("aabb", Int.max_value(), circular: true).has_only_original()
}
