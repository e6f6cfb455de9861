// What the scripts in test/ and slow/ all check with.

import big { Nat }

pub data Mismatch { what: Text }

Mismatch is Shown {
  fn text(self) -> Text { "{@what}" }
}

// Large results are recorded modulo this prime.
const modulus = 1_000_000_007

// `recorded` is the checksum of the shuffle that an earlier version drew from the same seed.
pub fn check_shuffle(name: Str, shuffled: [Int], recorded: Int) {
  var checksum = 0
  for symbol in shuffled { checksum = (checksum * 5 + symbol) % modulus }
  if checksum != recorded {
    fail Mismatch { what: "{name}: the seed gave another shuffle, with checksum {checksum}" }
  }
}

pub fn check_count(name: Str, count: Nat, bits: Int, remainder: u64) {
  division = count.div_rem(Nat.from_u64(modulus)) else panic("the modulus isn't 0")
  if count.bit_length() != bits or division.remainder != Nat.from_u64(remainder) {
    fail Mismatch { what: "{name}: the count has changed, and has {count.bit_length()} bits" }
  }
}

// Returns what `call` does, unless that takes too long.
pub fn timed<T: Owned, E>(name: Str, most: Duration, call: fn() -> T fails E) -> T
    fails Mismatch | E {
  start = Clock.monotonic()
  answer = call()
  if Clock.monotonic() - start >= most { fail Mismatch { what: "{name}: it took {most} or more" } }
  answer
}

// `is_refused` makes a call, and says whether it failed as it should.
pub fn check_refused<E>(name: Str, most: Duration, is_refused: fn() -> Bool fails E)
    fails Mismatch | E {
  if not timed(name, most, is_refused) { fail Mismatch { what: "{name}: it wasn't refused" } }
}
