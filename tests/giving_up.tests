// What a draw does with numbers that aren't random.

import fragments { Shuffler }
import random
import runtime
import sim
import tasks
import ./model

const not_random = "the numbers don't look random, so the draw gave up"

type Call = draw | survey | test_motifs
type Answer = lowest | highest

type StillAsking {}

// Gives the same answer to every request, and returns the message if the call panics. A built
// program asks for a million numbers in far less than a second.
fn panic_of(shuffler: Shuffler<u8>, call: Call, answer: Answer) -> Text? {
  sim.allow_panics(1)
  tasks.isolated(() => {
    var stub = Stub { answer }
    match call {
      :draw => _ = shuffler.draw_with(n => stub.below(n))
      :survey => _ = shuffler.survey_with(3, 19, n => stub.below(n))
      :test_motifs => _ = shuffler.test_motifs_with([copy "abc".bytes], 19, n => stub.below(n))
    }
  }) catch tasks.StopReport { reason: :panic, .. } {
    return (try runtime.last_stop()).message
  }

  none
}

type Stub { answer: Answer, asked: Int = 0 }

fn Stub.below(edit self, n: Int) -> Int {
  @asked += 1
  if @asked > 1_000_000 { fail StillAsking {} }
  if @answer is :lowest { 0 } else { n - 1 }
}

test "a line's draw, survey and motif test give up on zeros" {
  expect panic_of(Shuffler<u8>.new("ababcacbc", 2), each(Call.all), :lowest) == not_random
}

test "a ring's draw gives up on the highest numbers, for its laps" {
  ring = Shuffler<u8>.new("ab".repeat(40), 1, circular: true)
  expect panic_of(ring, :draw, :highest) == not_random
}

test "a ring's draw gives up on the highest numbers, for its last exits" {
  ring = Shuffler<u8>.new("ababcacbc", 2, circular: true)
  expect panic_of(ring, :draw, :highest) == not_random
}

test "numbers that aren't random still give a shuffle if the draw can end" {
  expect Shuffler<u8>.new("abracadabra", 2).draw_with(_ => 0) == "adabrabraca".bytes

  var rng = random.new(1)
  shuffler = Shuffler<u8>.new("ababcacbc", 2)
  expect shuffler.draw_with(n => n - 1) == "ababcacbc".bytes
  expect shuffler.draw(edit rng) == "abcabacbc".bytes
}

test "numbers that repeat a pattern get a shuffle, or are told that they aren't random" (
  seed: u64,
) {
  var rng = random.new(seed)
  lap = List.filled_by(rng.between(3, 12), _ => "abcd"[rng.below(4)])
  (word, length, circular) = (lap.repeat(rng.between(1, 3)), rng.between(1, 3), rng.below(2) == 0)
  pattern = List.filled_by(rng.between(1, 3), _ => rng.below(6))
  shuffler = Shuffler<u8>.new(word, length, circular: circular)
  if shuffler.has_only_original() { return }

  sim.allow_panics(1)
  shuffled = tasks.isolated(() => {
    var asked = 0
    shuffler.draw_with(n => {
      asked += 1
      pattern[asked % pattern.size] % n
    })
  }) catch tasks.StopReport { reason: :panic, .. } {
    expect runtime.last_stop()?.message == not_random
    return
  }

  if circular {
    expect model.ring_makeup(shuffled, length) == model.ring_makeup(word, length)
  } else {
    expect model.makeup(shuffled, length) == model.makeup(word, length)
  }
}
