// Shuffles a sequence, and keeps the exact count of every fragment up to a chosen length. All the
// sequences that qualify are equally likely.
//
//     shuffler = fragments.Shuffler<Text>.new(events, 2)  // Keeps each event and each pair.
//     var rng = random.new(seed)
//     shuffled = shuffler.draw(edit rng)

pub module

import big { Nat }
import random
import ./inner/labels
import ./inner/overlaps { Overlaps }
import ./inner/routes { Routes }

// The most symbols that a sequence can have, which is the most edges that a graph can.
pub const max_symbols = 1 << 30

pub type InvalidInput = length_below_one(Int) | too_many_symbols(Int)

InvalidInput is Shown {
  fn text(self) -> Text {
    match self {
      :length_below_one(length) => "the fragment length is {length}, but has to be at least 1"
      :too_many_symbols(size) => "the sequence has {size} symbols, and the most is {max_symbols}"
    }
  }
}

// No other sequence has the same fragments, so there's nothing to shuffle.
pub data OnlyOriginal {}

OnlyOriginal is Shown {
  fn text(self) -> Text { "the original is the only sequence with these fragments" }
}

// A sequence that's ready to be shuffled any number of times.
pub type Shuffler<T: Key + Copy + Owned> {
  alphabet: List<T>,
  // The original, as positions in the alphabet.
  labels: List<u32>,
  // This is none if the original is the only route.
  routes: Routes?,
}

// Prepares to shuffle `symbols`, keeping the count of every fragment of up to `length` symbols.
pub fn Shuffler.new(symbols: [T], length: Int) -> Shuffler<T> fails InvalidInput {
  if length < 1 { fail :length_below_one(length) }
  if symbols.size > max_symbols { fail :too_many_symbols(symbols.size) }

  (labeled, alphabet) = labels.of_symbols(symbols)
  Shuffler { alphabet, routes: line_routes(labeled.at, length), labels: labeled.at }
}

fn line_routes(symbols: [u32], length: Int) -> Routes? {
  if length >= symbols.size { return none }
  routes = Routes.through(Overlaps.of_line(symbols, length))
  if routes.has_several() { routes } else { none }
}

// Returns true if no other sequence qualifies, in which case a draw fails.
pub fn Shuffler.has_only_original(self) -> Bool { @routes is none }

// Counts the different sequences that qualify, including the original. This can take far longer
// than a draw: README.md has some times.
pub fn Shuffler.count(self) -> Nat {
  if @routes is some(routes) { routes.count() } else { Nat.from_u64(1) }
}

// Draws one of the sequences that qualify, each as likely as any other. The original is among them.
pub fn Shuffler.draw(self, edit rng: random.Rng) -> List<T> fails OnlyOriginal {
  @draw_with(n => rng.below(n))
}

// Like `draw`, with your own random numbers. `below(n)` has to return one of 0 to n - 1, each
// equally likely. A number outside that range panics, and numbers that aren't random, such as all
// zeros, may keep a draw from ending. If `below` fails, the draw fails in the same way.
pub fn Shuffler.draw_with<T, E>(self, below: fn(Int) -> Int fails E) -> List<T>
    fails OnlyOriginal | E {
  routes = @routes else fail OnlyOriginal {}
  var shuffled = copy @labels

  // The symbols after the last edge's first spell the end node, which is the same in every route.
  route = routes.draw(n => checked_below(n, below))
  shuffled[..route.size].copy_from(route)
  shuffled.map(label => @alphabet[label])
}

fn checked_below<E>(n: Int, below: fn(Int) -> Int fails E) -> Int fails E {
  number = below(n)
  if not (0 <= number < n) { panic("`below(n)` returned a number outside 0 to n - 1") }
  number
}
