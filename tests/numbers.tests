// How a draw uses a caller's random numbers.

import fragments { OnlyOriginal, Shuffler, shuffle, shuffle_text }
import random
import ./stubs { Answers, Numbers, RanOut, out_of_range, outcome_of, seeded }

// Between them, these ask for numbers for a tree, an order of exits, a count of laps and a
// rotation. The odds of the long ring's laps take more than 32 bits.
table Sample  | word: Str              | length: Int                   | circular: Bool {
  letters     | "abcabd"               | 1                             | false
  line        | "abcbacabcacbbac"      | 2                             | false
  stretches   | "abacabca|cc|bcbabcab" | 2                             | false
  ring        | "aabbababbbaabaaab"    | 3                             | true
  pinned_ring | "acabca|bcbabcab|ab"   | 2                             | true
  short_laps  | "aabbaabb"             | 1                             | true
  long_laps   | "aabcacbbaabcacbbaabcacbbaabcacbbaabcacbbaabcacbb" | 2 | true
}

fn Sample.shuffler(self) -> Shuffler<u8> { Shuffler<u8>.new(@word, @length, "|", @circular) }

// Draws twice from one seed.
fn Sample.seeded(self) -> Text {
  var rng = random.new(2027)
  List.filled_by(2, _ => @shuffler().draw(edit rng).utf8_lossy()).join(" ")
}

// These were recorded from the first version of the package. A change that alters them also alters
// the results that users have published with a seed.
test "a seed gives the shuffles that it always has" {
  expect Sample.letters.seeded() == "baadbc cbbada"
  expect Sample.line.seeded() == "abcbbabacacacbc acbacbcababbcac"
  expect Sample.stretches.seeded() == "ababcaca|cc|bcbcabab acababca|cc|bcbabcab"
  expect Sample.ring.seeded() == "aabaabaaabbabbbab bbbaaabaababaabba"
  expect Sample.pinned_ring.seeded() == "abcaca|bcbcabab|ab acabca|babcbcab|ab"
  expect Sample.short_laps.seeded() == "aaabbbab abbabaab"
  expect Sample.long_laps.seeded().words().list() == [
    "aabcacacaacabbbcbabcbacabbcbbaacabbcbacbbaaabcba",
    "bacbbbabbacaaabcbcabacbaacacbbbcaaaacabcbcababbc",
  ]
}

test "every way to draw gives the same shuffles, and uses up the same numbers" (seed: u64) {
  for sample in Sample.all {
    (word, length, circular) = (sample.word, sample.length, sample.circular)
    reused = sample.shuffler()
    var rngs = List.filled(4, random.new(seed))
    for _ in 0..3 {
      expected = shuffle(word.bytes, length, edit rngs[0], "|", circular)
      expect shuffle_text(word, length, edit rngs[1], "|", circular).bytes == expected
      expect reused.draw(edit rngs[2]) == expected
      expect reused.draw_with(n => rngs[3].below(n)) == expected
      _ = reused.count()
    }

    expect List.filled_by(4, at => rngs[at].next()).chunks_by(next => next).size == 1
  }
}

test "a shuffle doesn't depend on how symbols sort or hash, or separators are listed" (seed: u64) {
  for sample in Sample.all {
    var first = random.new(seed), second = random.new(seed)
    words = sample.word.bytes.map(symbol => renamed(symbol, seed))
    separators: List<Text> = ["unused", renamed('|', seed), renamed('|', seed)]
    expect shuffle(words, sample.length, edit first, separators, sample.circular)
      == sample.shuffler().draw(edit second).map(symbol => renamed(symbol, seed))
  }
}

fn renamed(symbol: u8, seed: u64) -> Text { "{u64(symbol) ^ seed}" }

// Returns how many numbers so many draws ask for, from seed 1.
fn needed_for(shuffler: Shuffler<u8>, draws: Int) -> Int {
  var numbers = Numbers { answers: seeded(1) }
  for _ in 0..draws { _ = shuffler.draw_with(n => numbers.below(n)) }
  numbers.asked
}

test "wherever `below` fails, the draw fails in the same way, and asks for nothing more" {
  sample = each(Sample.all)
  shuffler = sample.shuffler()
  for supply in 0..needed_for(sample.shuffler(), draws: 1) {
    var numbers = Numbers { answers: seeded(1), supply }
    expect shuffler.draw_with(n => numbers.below(n)) fails RanOut { after: supply }
    expect numbers.asked == supply + 1
  }

  // The failures left nothing behind.
  var first = random.new(2), second = random.new(2)
  expect shuffler.draw(edit first) == sample.shuffler().draw(edit second)
}

test "`below` isn't called when there's only the original" {
  shuffler = Shuffler<u8>.new("abab", 2, circular: each(false, true))
  expect shuffler.draw_with(_ => fail RanOut { after: 0 }) fails OnlyOriginal {}
}

test "a number that's just out of range panics, whichever request it answers" {
  shuffler = each(Sample.all).shuffler()
  wrong = each(Answers.too_low, :too_high)
  for request in 1..=needed_for(shuffler, draws: 1) {
    outcome = outcome_of(() => {
      var numbers = Numbers { answers: seeded(1), odd_one: (request, wrong) }
      shuffler.draw_with(n => numbers.below(n))
    })

    expect outcome == :panicked(out_of_range)
  }
}

test "wherever `below` fails, a motif test fails in the same way, and asks for nothing more" {
  shuffler = each(Sample.line, :pinned_ring, :short_laps).shuffler()
  for supply in 0..needed_for(shuffler, draws: 3) {
    var first = Numbers { answers: seeded(1), supply }, second = copy first
    expect shuffler.test_motifs_with([copy "abc".bytes], 3, n => first.below(n)) fails RanOut { .. }
    expect shuffler.survey_with(3, 3, n => second.below(n)) fails RanOut { .. }
    expect first.asked == supply + 1 and second.asked == supply + 1
  }
}

test "a report doesn't depend on how symbols sort or hash" (seed: u64) {
  sample = each(Sample.stretches, :ring)
  var first = random.new(seed), second = random.new(seed)
  words = sample.word.bytes.map(symbol => renamed(symbol, seed))
  shuffler = Shuffler<Text>.new(words, sample.length, [renamed('|', seed)], sample.circular)
  expect shuffler.survey(4, 5, edit first).rows().map(row => (row.motif, row.adjusted_p))
    == sample.shuffler().survey(4, 5, edit second).rows().map(row => {
      (row.motif.map(symbol => renamed(symbol, seed)), row.adjusted_p)
    })
}
