// Times the package on large sequences. The arguments are a kind of sequence, its size, the
// fragment length, and then any of `circular`, `count` and `no_limit`, which lifts the count's
// limit.

import fragments { CountLimit, CountOutOfReach, Shuffler }
import random

pub type Kind = dna | doubled_dna | words | sessions | there_and_back

type Usage {}

Usage is Shown {
  fn text(self) -> Text { "usage: KIND SIZE LENGTH [circular] [count [no_limit]]" }
}

pub const separator = -1

pub fn sequence(kind: Kind, size: Size, edit rng: random.Rng) -> List<Int> {
  match kind {
    :dna => List.filled_by(size, _ => rng.below(4))
    :doubled_dna => List.filled_by(size / 2, _ => rng.below(4)).repeat(2)
    // Zipf's law, with a vocabulary of a tenth of the size.
    :words => List.filled_by(size, _ => F64(size / 10).pow(rng.float()).to_int_clamped(0, size))
    :sessions =>
      List.filled_by(size, _ => if rng.below(30) == 0 { separator } else { rng.below(6) })
    // The worst case for a draw: once around a loop of distinct symbols, and then back again.
    :there_and_back => List.filled_by(size, at => min(at, size - at) % (size / 2))
  }
}

fn count_verdict(shuffler: Shuffler<Int>, limit: CountLimit?) -> Text {
  count = shuffler.count(limit) catch CountOutOfReach(_) {
    return "refused the count as out of reach"
  }

  "counted {count.bit_length()} bits"
}

fn main() {
  args = Env.args().map(arg => arg.utf8_lossy())
  [name, size_text, length_text, ..] = args else fail Usage {}
  kind = Kind.from_name(name) else fail Usage {}
  size = Size.of(size_text.to_int() else fail Usage {}) else fail Usage {}
  length = length_text.to_int() else fail Usage {}
  var rng = random.new(1)
  symbols = sequence(kind, size, edit rng)

  start = Clock.monotonic()
  shuffler = Shuffler<Int>.new(symbols, length, [separator], circular: args.has("circular"))
  prepared = Clock.monotonic()
  shuffled = shuffler.draw(edit rng)
  drawn = Clock.monotonic()
  Console.print(
    "prepared in {(prepared - start).ms()} ms, drew {shuffled.size} in {(drawn - prepared).ms()} ms"
  )
  if args.has("count") {
    limit: CountLimit? = if args.has("no_limit") { none } else { fragments.default_count_limit }
    verdict = count_verdict(shuffler, limit)
    Console.print("{verdict} in {(Clock.monotonic() - drawn).ms()} ms")
  }
}
