// The odds of words that are too long for model.tests to list all of their size.

import fragments { Shuffler }
import random
import ./chances
import ./model
import ./walks { Walks }

// Returns true if each shuffle of a line is drawn with exactly its share.
fn is_fair_line(word: [u8], length: Size) -> Bool {
  var walks = Walks.of_line(word, length)
  total = Int(walks.rank(word).1)
  found = chances.of_draw(Shuffler<u8>.new(word, length))
  found.size == total
    and found.all((shuffled, _) => model.makeup(shuffled, length) == model.makeup(word, length))
    and chances.agree(found, Map.of(found.keys(), shuffled => (shuffled, 1.0 / F64(total))))
}

// These are random words whose draws wander so little that nearly all their runs can be tried.
test is_fair_line {
  "feedfbadgehhhfeh", 2               => true
  "babdacehfbacgacg", 2               => true
  "jidhffckncmjjkjbbbmj", 2           => true
  "mbabnilbdianabefhkjc", 2           => true
  "ecaacbeadddabcecdeebeebddbebbb", 3 => true
  "cdcacbcdcbabcbaacadcdbabcaabdabddaadcabcdbadcaabcd", 5 => true
  "bddcccbdacbababdcbacccdccccaabacccccdcccccdacdaacd", 5 => true
  long_word, 7                        => true
}

const long_word = "baaaadabdbdddaaabdcbcbadbdcbabcaacdbbdacacbccadccbcdcaddaaca"
  + "daadbdbadbadbaccaacdbadbabcabcdbbaaaccadbccdacdccaacdcaddabd"

// Each ring has the same share, which its rotations divide equally.
fn is_fair_ring(word: [u8], length: Size) -> Bool {
  var walks = Walks.of_ring(word, length)
  rings = Int(walks.rings())
  makeup = model.ring_makeup(word, length)
  found = chances.of_draw(Shuffler<u8>.new(word, length, circular: true))
  shares = Map.of(found.keys(), ring => (ring, 1.0 / F64(rings * model.rotations(ring).size)))
  found.size == walks.words_of_laps(1)
    and found.all((ring, _) => model.ring_makeup(ring, length) == makeup)
    and chances.agree(found, shares)
}

test is_fair_ring {
  "gefdgbadheiiig", 2                           => true
  "cacdaceifcadha", 2                           => true
  "babababbbbbbabbbabbb", 6                     => true
  "becebdcdabaecddbcaccbacc", 3                 => true
  "bddacdcadaddbddaadbdabaccccdddadbbadadbb", 5 => true
  "abcdefgahijabcdefgahij", 2                   => true
  "abcabdeabcabde", 3                           => true
}

// Returns false if the bins are too uneven for equal chances. By Pearson's test, a fair draw is
// refused about once in 10,000 tries.
fn look_even(bins: [Int]) -> Bool {
  mean = F64(bins.sum()) / F64(bins.size)
  chi_squared = bins.sum(times => (F64(times) - mean).powi(2) / mean)
  chi_squared < F64(bins.size) + 4.5 * F64(2 * bins.size).sqrt()
}

test "a line whose draws wander too far to try every run gives each shuffle about as often" {
  (word, length) = each(("jhifjcafmhnnnjimbgaa", 2), ("aaaceebabedaedbebcdebaeadadade", 3))
  var walks = Walks.of_line(word, length), rng = random.new(1), seen = Map<List<u8>, Int>()
  shuffler = Shuffler<u8>.new(word, length)
  for _ in 0..30_000 { seen.increment(shuffler.draw(edit rng)) }
  expect seen.size == walks.rank(word).1 and look_even(seen.values())
}

test "the draws of a line with billions of shuffles are spread evenly over them" {
  set_time_limit(120s)

  (word, length) = each(
    ("aaaaaaaaaaaabbbbbbbbbcccccddde", 1),
    ("abcbacabcacbbacaabbccabcbacbabacbbcaacab", 2),
    ("abcabcabcabcabcabcabcabcabcabcabacbacbabcbcaaca", 2),
    ("abcbacabcacbbacaabcdedfeddefdfeefdeffdfed", 2),
    ("aaabababbbaabbabaabbbbaaaabbababbaaabaabbbabbaababaabbbaabab", 3),
  )
  var walks = Walks.of_line(word, length), backward = Walks.of_line(word.bytes.reversed(), length)
  var by_start = List.filled(50, 0), by_end = List.filled(50, 0), by_remainder = List.filled(50, 0)
  var rng = random.new(1)
  shuffler = Shuffler<u8>.new(word, length)
  for _ in 0..5_000 {
    // A rank's leading digits come from a word's first symbols. The last exits show at its end.
    shuffled = shuffler.draw(edit rng)
    (rank, total) = walks.rank(shuffled)
    expect total > 1_000_000_000
    by_start[Int(rank * 50 / total)] += 1
    by_end[Int(backward.rank(shuffled.reversed()).0 * 50 / total)] += 1
    by_remainder[Int(rank % 50)] += 1
  }

  expect look_even(by_start) and look_even(by_end) and look_even(by_remainder)
}
