// Times the package on large sequences. The arguments are a kind of sequence, its size, the
// fragment length, and then any of `circular`, `count` and `no_limit`, which lifts the count's
// limit.

import fragments { CountLimit, CountOutOfReach, Shuffler }
import random
import ./sequences { Kind, separator, sequence }

type Usage {}

Usage is Shown {
  fn text(self) -> Text { "usage: KIND SIZE LENGTH [circular] [count [no_limit]]" }
}

fn count_verdict(shuffler: Shuffler<Int>, limit: CountLimit?) -> Text {
  count = shuffler.count(limit) catch CountOutOfReach(_) {
    return "refused the count as out of reach"
  }

  "counted {count.bit_length()} bits"
}

fn main() {
  args = Env.args().map(arg => arg.utf8_lossy())
  [name, size_text, length_text, ..] = args else fail Usage {}
  kind = Kind.from_name(name) else fail Usage {}
  size = Size.of(size_text.to_int() else fail Usage {}) else fail Usage {}
  length = length_text.to_int() else fail Usage {}
  var rng = random.new(1)
  symbols = sequence(kind, size, edit rng)

  start = Clock.monotonic()
  shuffler = Shuffler<Int>.new(symbols, length, [separator], circular: args.has("circular"))
  prepared = Clock.monotonic()
  shuffled = shuffler.draw(edit rng)
  drawn = Clock.monotonic()
  Console.print(
    "prepared in {(prepared - start).ms()} ms, drew {shuffled.size} in {(drawn - prepared).ms()} ms"
  )
  if args.has("count") {
    limit: CountLimit? = if args.has("no_limit") { none } else { fragments.default_count_limit }
    verdict = count_verdict(shuffler, limit)
    Console.print("{verdict} in {(Clock.monotonic() - drawn).ms()} ms")
  }
}
