// Checks which of the benchmark's sequences the default limit counts, and which it refuses. The
// recorded counts and draws are those of the last version that had no limit.

import fragments { CountLimit, CountOutOfReach, Shuffler, default_count_limit }
import random
import /bench/sequences { prepared, separator, sequence }
import ./helpers/checks { Mismatch, check_count, check_refused, check_shuffle }

// Each of these refusals takes up to 3 s. One that counted until its limit ran out would take 100.
fn check_out_of_reach(name: Str, shuffler: Shuffler<Int>, limit: CountLimit = default_count_limit) {
  check_refused(name, 40s, () => {
    _ = shuffler.count(limit) catch CountOutOfReach(_) { return true }
    false
  })
}

fn check_draw_after_refusal(name: Str, shuffler: Shuffler<Int>, recorded: Int) {
  check_out_of_reach(name, shuffler)
  if shuffler.has_only_original() { fail Mismatch { what: "{name}: there's only the original" } }

  var rng = random.new(2)
  check_shuffle(name, shuffler.draw(edit rng), recorded)
}

fn check_refusals() {
  check_draw_after_refusal("line", prepared(:dna, 1_000_000, 10), 29238044)
  check_draw_after_refusal("ring", prepared(:dna, 1_000_000, 10, circular: true), 235615576)
  check_out_of_reach("words", prepared(:words, 1_000_000, 2))
  check_out_of_reach("a plan that fills in", prepared(:dna, 1_000_000, 13))
  check_out_of_reach("a plan that stays sparse", prepared(:there_and_back, 1_000_001, 2))

  var rng = random.new(1), stretches = sequence(:dna, 10_000, edit rng)
  for _ in 1..1_000 { stretches += [separator] + sequence(:dna, 10_000, edit rng) }

  check_out_of_reach("1,000 stretches", Shuffler<Int>.new(stretches, 7, [separator]))
  check_out_of_reach(
    "1,000 in a ring",
    Shuffler<Int>.new(stretches, 7, [separator], circular: true),
  )
}

fn check_counts() {
  check_count("dna at 6", prepared(:dna, 1_000_000, 6).count(), 1_982_580, 38618972)
  check_count("30,000 words", prepared(:words, 30_000, 2).count(), 126_958, 607714053)
  check_count("dna at 3", prepared(:dna, 10_000_000, 3).count(), 19_999_505, 888528142)
  check_count("sessions", prepared(:sessions, 3_000_000, 2).count(), 3_701_988, 596095033)
  check_count("there and back", prepared(:there_and_back, 20_001, 2).count(), 15, 20000)
}

fn check_other_limits() {
  stretch = prepared(:dna, 10_000, 7)
  check_out_of_reach("the lowest limit", stretch, limit: 0)
  check_count("no limit", stretch.count(limit: none), 6_374, 652514635)
  check_count("the default limit", stretch.count(), 6_374, 652514635)

  in_order = Shuffler<Int>.new(List.filled_by(1_000_000, at => at + 1), 2)
  check_count("numbers in order", in_order.count(limit: 0), 1, 1)
}

fn main() {
  check_refusals()
  check_counts()
  check_other_limits()
}
