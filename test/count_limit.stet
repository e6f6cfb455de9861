// Checks which of the benchmark's sequences the default limit counts, and which it refuses. The
// recorded counts and draws are those of the last version that had no limit.

import big { Nat }
import fragments { CountLimit, CountOutOfReach, Shuffler, default_count_limit }
import random
import /bench/main as bench { Kind, separator }

const modulus = 1_000_000_007

type Mismatch { what: Text }

Mismatch is Shown {
  fn text(self) -> Text { "{@what}" }
}

pub fn prepared(kind: Kind, size: Size, length: Int, circular: Bool = false) -> Shuffler<Int> {
  var rng = random.new(1)
  Shuffler<Int>.new(bench.sequence(kind, size, edit rng), length, [separator], circular)
}

pub fn check_count(name: Str, count: Nat, bits: Int, remainder: u64) {
  division = count.div_rem(Nat.from_u64(modulus)) else panic("the modulus isn't 0")
  if count.bit_length() != bits or division.remainder != Nat.from_u64(remainder) {
    fail Mismatch { what: "{name}: the count has changed, and has {count.bit_length()} bits" }
  }
}

// Each of these refusals takes up to 3 s. One that counted until its limit ran out would take 100.
fn check_refused(name: Str, shuffler: Shuffler<Int>, limit: CountLimit = default_count_limit) {
  start = Clock.monotonic()
  _ = shuffler.count(limit) catch CountOutOfReach(_) {
    if Clock.monotonic() - start < 40s { return }
    fail Mismatch { what: "{name}: the refusal came late" }
  }

  fail Mismatch { what: "{name}: the count wasn't refused" }
}

fn check_draw_after_refusal(name: Str, shuffler: Shuffler<Int>, recorded: Int) {
  check_refused(name, shuffler)
  if shuffler.has_only_original() { fail Mismatch { what: "{name}: there's only the original" } }

  var rng = random.new(2), checksum = 0
  for symbol in shuffler.draw(edit rng) { checksum = (checksum * 5 + symbol) % modulus }
  if checksum != recorded {
    fail Mismatch { what: "{name}: the seed gave another shuffle" }
  }
}

fn check_refusals() {
  check_draw_after_refusal("line", prepared(:dna, 1_000_000, 10), 29238044)
  check_draw_after_refusal("ring", prepared(:dna, 1_000_000, 10, circular: true), 235615576)
  check_refused("words", prepared(:words, 1_000_000, 2))
  check_refused("a plan that fills in", prepared(:dna, 1_000_000, 13))
  check_refused("a plan that stays sparse", prepared(:there_and_back, 1_000_001, 2))

  var rng = random.new(1), stretches = bench.sequence(:dna, 10_000, edit rng)
  for _ in 1..1_000 {
    stretches += [separator] + bench.sequence(:dna, 10_000, edit rng)
  }

  check_refused("1,000 stretches", Shuffler<Int>.new(stretches, 7, [separator]))
  check_refused("1,000 in a ring", Shuffler<Int>.new(stretches, 7, [separator], circular: true))
}

fn check_counts() {
  check_count("dna at 6", prepared(:dna, 1_000_000, 6).count(), 1_982_580, 38618972)
  check_count("30,000 words", prepared(:words, 30_000, 2).count(), 126_958, 607714053)
  check_count("dna at 3", prepared(:dna, 10_000_000, 3).count(), 19_999_505, 888528142)
  check_count("sessions", prepared(:sessions, 3_000_000, 2).count(), 3_701_988, 596095033)
  check_count("there and back", prepared(:there_and_back, 20_001, 2).count(), 15, 20000)
}

fn check_other_limits() {
  stretch = prepared(:dna, 10_000, 7)
  check_refused("the lowest limit", stretch, limit: 0)
  check_count("no limit", stretch.count(limit: none), 6_374, 652514635)
  check_count("the default limit", stretch.count(), 6_374, 652514635)

  in_order = Shuffler<Int>.new(List.filled_by(1_000_000, at => at + 1), 2)
  check_count("numbers in order", in_order.count(limit: 0), 1, 1)
}

fn main() {
  check_refusals()
  check_counts()
  check_other_limits()
}
