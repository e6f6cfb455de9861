// Shuffles a sequence, and keeps the exact count of every fragment up to a chosen length. All the
// sequences that qualify are equally likely.
//
//     shuffler = fragments.Shuffler<Text>.new(events, 2)  // Keeps each event and each pair.
//     var rng = random.new(seed)
//     shuffled = shuffler.draw(edit rng)

pub module

import big { Nat }
import random
import ./inner/labels
import ./inner/line { Line }

// The most symbols that a sequence can have, which is the most edges that a graph can.
pub const max_symbols = 1 << 30

pub type InvalidInput = length_below_one(Int) | too_many_symbols(Int)

InvalidInput is Shown {
  fn text(self) -> Text {
    match self {
      :length_below_one(length) => "the fragment length is {length}, but has to be at least 1"
      :too_many_symbols(size) => "the sequence has {size} symbols, and the most is {max_symbols}"
    }
  }
}

// No other sequence has the same fragments, so there's nothing to shuffle.
pub data OnlyOriginal {}

OnlyOriginal is Shown {
  fn text(self) -> Text { "the original is the only sequence with these fragments" }
}

// A sequence that's ready to be shuffled any number of times. Inside it, each symbol is its
// position in the alphabet.
pub type Shuffler<T: Key + Copy + Owned> { alphabet: List<T>, line: Line }

// Prepares to shuffle `symbols`, keeping the count of every fragment of up to `length` symbols.
//
// Each of `separators` stays wherever it occurs, and each stretch between them keeps its own
// fragments.
pub fn Shuffler.new(symbols: [T], length: Int, separators: [T] = []) -> Shuffler<T>
    fails InvalidInput {
  if length < 1 { fail :length_below_one(length) }
  if symbols.size > max_symbols { fail :too_many_symbols(symbols.size) }

  (labeled, alphabet) = labels.of_symbols(symbols)
  fixed = Set.of(separators)
  line = Line.new(labeled.at, length, alphabet.map(symbol => fixed.has(symbol)))
  Shuffler { alphabet, line }
}

// Returns true if no other sequence qualifies, in which case a draw fails.
pub fn Shuffler.has_only_original(self) -> Bool { not @line.has_several() }

// Counts the different sequences that qualify, including the original. This can take far longer
// than a draw: README.md has some times.
pub fn Shuffler.count(self) -> Nat { @line.count() }

// Draws one of the sequences that qualify, each as likely as any other. The original is among them.
pub fn Shuffler.draw(self, edit rng: random.Rng) -> List<T> fails OnlyOriginal {
  @draw_with(n => rng.below(n))
}

// Like `draw`, with your own random numbers. `below(n)` has to return one of 0 to n - 1, each
// equally likely. A number outside that range panics, and numbers that aren't random, such as all
// zeros, may keep a draw from ending. If `below` fails, the draw fails in the same way.
pub fn Shuffler.draw_with<T, E>(self, below: fn(Int) -> Int fails E) -> List<T>
    fails OnlyOriginal | E {
  if @has_only_original() { fail OnlyOriginal {} }
  @line.draw(n => checked_below(n, below)).map(label => @alphabet[label])
}

fn checked_below<E>(n: Int, below: fn(Int) -> Int fails E) -> Int fails E {
  number = below(n)
  if not (0 <= number < n) { panic("`below(n)` returned a number outside 0 to n - 1") }
  number
}
