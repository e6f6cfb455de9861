// Shuffles sequences of millions of symbols, and checks their fragments with a plain counter.

import fragments { InvalidInput, Shuffler }
import random
import ./helpers/checks { Mismatch, check_shuffle }

const size = 3_000_000
const separator: u8 = 4

// Counts the fragments of one length, each read as a number in base 5.
fn tally(symbols: [u8], length: Size, circular: Bool) -> List<Int> {
  var counts = List.filled(5.pow(length), 0)
  for start in 0..if circular { symbols.size } else { symbols.size - length + 1 } {
    var number = 0
    for at in start..start + length { number = number * 5 + symbols[at % symbols.size] }
    counts[number] += 1
  }

  counts
}

// `recorded` is the checksum of the shuffle that the package's first version drew from this seed.
fn check(name: Str, symbols: [u8], length: Size, circular: Bool, recorded: Int) {
  var rng = random.new(2)
  shuffled = Shuffler<u8>.new(symbols, length, [separator], circular).draw(edit rng)
  if shuffled == symbols { fail Mismatch { what: "{name}: nothing moved" } }
  for each_length in 1..=length {
    if tally(shuffled, each_length, circular) != tally(symbols, each_length, circular) {
      fail Mismatch { what: "{name}: the fragments of {each_length} symbols changed" }
    }
  }

  for at, symbol in symbols {
    if (symbol == separator) != (shuffled[at] == separator) {
      fail Mismatch { what: "{name}: a separator moved at {at}" }
    }
  }

  check_shuffle(name, shuffled.map(symbol => Int(symbol)), recorded)
}

fn check_verdict(name: Str, symbols: [Int], circular: Bool, expected: Bool) {
  if Shuffler<Int>.new(symbols, 2, circular: circular).has_only_original() != expected {
    fail Mismatch { what: "{name}: has_only_original isn't {expected}" }
  }
}

// Repeats that nest a million deep leave no choice, until one more symbol interleaves with them.
fn check_verdicts() {
  nested = List.filled_by(size - 1, at => min(at, size - 2 - at))
  check_verdict("nested line", nested, circular: false, expected: true)
  check_verdict("nested ring", nested[1..], circular: true, expected: true)
  check_verdict("interleaved line", nested + [size / 4], circular: false, expected: false)
  check_verdict("periodic ring", nested[..3].repeat(size / 3), circular: true, expected: true)
}

fn check_limit() {
  _ = Shuffler<u8>.new(List.filled((1 << 30) + 1, u8(0)), 2) catch InvalidInput(problem) {
    if "{problem}" == "the sequence has 1073741825 symbols, and the most is 1073741824" { return }
    fail Mismatch { what: "too many symbols were refused with: {problem}" }
  }

  fail Mismatch { what: "too many symbols were accepted" }
}

fn main() {
  check_verdicts()
  check_limit()

  var rng = random.new(1)
  plain = List.filled_by(size, _ => u8(rng.below(4)))
  divided = plain.map(symbol => if rng.below(200) == 0 { separator } else { symbol })
  check("line", plain, 8, circular: false, recorded: 598659195)
  check("ring of six laps", plain[..size / 6].repeat(6), 3, circular: true, recorded: 812184166)
  check("ring with separators", divided, 3, circular: true, recorded: 88287367)

  // Every node has all four exits, so about log2(4) bits of each symbol are free.
  bits = Shuffler<u8>.new(plain, 4).count().bit_length()
  if not (2 * size - 5_000 < bits < 2 * size) {
    fail Mismatch { what: "the count has {bits} bits" }
  }
}
