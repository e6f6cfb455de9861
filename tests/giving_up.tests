// What a draw does with numbers that aren't random.

import fragments { Shuffler }
import random
import ./model
import ./stubs { Answers, Numbers, not_random, out_of_range, outcome_of }

type Call = draw | survey(size: Int) | test_motifs

// Returns the message if the call panics. It has to do that within a million numbers, which a built
// program asks for in far less than a second.
fn panic_of(shuffler: Shuffler<u8>, call: Call, answers: Answers) -> Text? {
  outcome = outcome_of(() => {
    var numbers = Numbers { answers, supply: 1_000_000 }
    match call {
      :draw => _ = shuffler.draw_with(n => numbers.below(n))
      :survey(size) => _ = shuffler.survey_with(size, 19, n => numbers.below(n))
      :test_motifs => _ = shuffler.test_motifs_with([copy "abc".bytes], 19, n => numbers.below(n))
    }
  })

  if outcome is :panicked(message) { message } else { none }
}

test "a line's draw, survey and motif test give up on zeros" {
  call = each(Call.draw, :survey(3), :test_motifs)
  expect panic_of(Shuffler<u8>.new("ababcacbc", 2), call, :lowest) == not_random
}

test "a draw with separators gives up on zeros, in a line or a ring" {
  (word, circular) = each(("abracadabra.ababcacbc", false), ("cacbc.abab", true))
  expect panic_of(Shuffler<u8>.new(word, 2, ".", circular), :draw, :lowest) == not_random
}

test "a ring's draw and survey give up on the highest numbers, for its laps" {
  ring = Shuffler<u8>.new("ab".repeat(40), 1, circular: true)
  expect panic_of(ring, each(Call.draw, :survey(2)), :highest) == not_random
}

test "a ring's draw gives up on the highest numbers, for its last exits" {
  ring = Shuffler<u8>.new("ababcacbc", 2, circular: true)
  expect panic_of(ring, :draw, :highest) == not_random
}

test "a survey and a motif test panic as a draw does on numbers that are out of range" {
  (call, answers) = (each(Call.survey(3), :test_motifs), each(Answers.too_low, :too_high))
  expect panic_of(Shuffler<u8>.new("ababcacbc", 2), call, answers) == out_of_range
}

test "numbers that aren't random still give a shuffle if the draw can end" {
  expect Shuffler<u8>.new("abracadabra", 2).draw_with(_ => 0) == "adabrabraca".bytes

  var rng = random.new(1)
  shuffler = Shuffler<u8>.new("ababcacbc", 2)
  expect shuffler.draw_with(n => n - 1) == "ababcacbc".bytes
  expect shuffler.draw(edit rng) == "abcabacbc".bytes
}

test "numbers that repeat a pattern get a shuffle, or are told that they aren't random" (
  seed: u64,
) {
  var rng = random.new(seed)
  lap = List.filled_by(rng.between(3, 12), _ => "abcd"[rng.below(4)])
  (word, length, circular) = (lap.repeat(rng.between(1, 3)), rng.between(1, 3), rng.below(2) == 0)
  pattern = List.filled_by(rng.between(1, 3), _ => rng.below(6))
  shuffler = Shuffler<u8>.new(word, length, circular: circular)
  if shuffler.has_only_original() { return }

  outcome = outcome_of(() => {
    var numbers = Numbers { answers: :pattern(pattern) }
    shuffler.draw_with(n => numbers.below(n))
  })

  match outcome {
    :panicked(message) => expect message == not_random
    :returned(shuffled) if circular =>
      expect model.ring_makeup(shuffled, length) == model.ring_makeup(word, length)
    :returned(shuffled) => expect model.makeup(shuffled, length) == model.makeup(word, length)
  }
}
