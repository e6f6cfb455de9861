// Shuffles a sequence, and keeps the exact count of every fragment up to a chosen length. All the
// sequences that qualify are equally likely.
//
//     shuffler = fragments.Shuffler<Text>.new(events, 2)  // Keeps each event and each pair.
//     var rng = random.new(seed)
//     shuffled = shuffler.draw(edit rng)

pub module

import big { Nat }
import random
import ./inner/labels
import ./inner/line { Line }
import ./inner/makeup { occurrences }
import ./inner/ring { Ring }

// The most symbols that a sequence can have, which is the most edges that a graph can.
pub const max_symbols = 1 << 30

pub type InvalidInput = length_below_one(Int) | too_many_symbols(Int)

InvalidInput is Shown {
  fn text(self) -> Text {
    match self {
      :length_below_one(length) => "the fragment length is {length}, but has to be at least 1"
      :too_many_symbols(size) => "the sequence has {size} symbols, and the most is {max_symbols}"
    }
  }
}

// No other sequence has the same fragments, so there's nothing to shuffle.
pub data OnlyOriginal {}

OnlyOriginal is Shown {
  fn text(self) -> Text { "the original is the only sequence with these fragments" }
}

// Draws one shuffle. For several, or for the count, make a Shuffler, which has the details.
pub fn shuffle<T: Key + Copy + Owned>(
  symbols: [T],
  length: Int,
  edit rng: random.Rng,
  separators: [T] = [],
  circular: Bool = false,
) -> List<T> fails InvalidInput | OnlyOriginal uses nothing {
  claim if succeeds and not circular { has_same_fragments(result, symbols, length) }
  claim if succeeds {
    every at, symbol in symbols {
      if separators.has(symbol) { result.get(at) == symbol }
    }
  }

  Shuffler<T>.new(symbols, length, separators, circular).draw(edit rng)
}

// Like `shuffle`, with each Char of a text as a symbol, and each Char of `separators` as a
// separator.
pub fn shuffle_text(
  text: Str,
  length: Int,
  edit rng: random.Rng,
  separators: Str = "",
  circular: Bool = false,
) -> Text fails InvalidInput | OnlyOriginal uses nothing {
  Text.from_chars(shuffle(text.char_list(), length, edit rng, separators.char_list(), circular))
}

// A sequence that's ready to be shuffled any number of times. Inside it, each symbol is its
// position in the alphabet.
pub type Shuffler<T: Key + Copy + Owned> { alphabet: List<T>, shape: Shape }

// A ring that has a separator is a line, once it's turned left by `turn` to start with one.
type Shape = only_original | line(Line, turn: Size) | ring(Ring)

// Prepares to shuffle `symbols`, keeping the count of every fragment of up to `length` symbols.
//
// Each of `separators` stays wherever it occurs, and each stretch between them keeps its own
// fragments.
//
// If the sequence is `circular`, fragments run on from its end to its start. Its rotations count as
// one shuffle, unless a separator pins it in place.
pub fn Shuffler.new(
  symbols: [T],
  length: Int,
  separators: [T] = [],
  circular: Bool = false,
) -> Shuffler<T> fails InvalidInput {
  claim fails == (length < 1 or symbols.size > max_symbols)
  claim if succeeds and not circular { result.is_line_of(symbols, length) }
  claim if succeeds {
    every at, symbol in symbols {
      if separators.has(symbol) { result.fixes(at, symbol) }
    }
  }

  if length < 1 { fail :length_below_one(length) }
  if symbols.size > max_symbols { fail :too_many_symbols(symbols.size) }

  (labeled, alphabet) = labels.of_symbols(symbols)
  fixed = Set.of(separators)
  is_separator = alphabet.map(symbol => fixed.has(symbol))
  Shuffler { alphabet, shape: shape_of(labeled.at, length, is_separator, circular) }
}

fn shape_of(take symbols: List<u32>, length: Int, is_separator: [Bool], circular: Bool) -> Shape {
  claim circular
    or result is :only_original
    or (result is :line(line, turn)
      and turn == 0
      and line.original == old symbols
      and line.length == length)
  claim every at, symbol in old symbols {
    if is_separator.get(symbol) == true { result.fixes(at, symbol) }
  }

  var turned = take symbols, turn = 0
  if circular {
    turn = turned.find_where(symbol => is_separator[symbol]) else {
      return if Ring.new(turned, length) is some(ring) { :ring(ring) } else { :only_original }
    }

    turned.rotate_left(turn)
  }

  line = Line.new(turned, length, is_separator)
  if line.has_several() { :line(line, turn) } else { :only_original }
}

// Returns true if no other sequence qualifies, in which case a draw fails.
pub fn Shuffler.has_only_original(self) -> Bool { @shape is :only_original }

// Counts the different sequences that qualify, including the original. This can take far longer
// than a draw: README.md has some times.
pub fn Shuffler.count(self) -> Nat {
  claim if @has_only_original() { result.value() == 1 }

  match @shape {
    :only_original => Nat.from_u64(1)
    :line(line, _) => line.count()
    :ring(ring) => ring.count()
  }
}

// Draws one of the sequences that qualify, each as likely as any other. The original is among them.
// A ring with no separator comes back in a random rotation.
pub fn Shuffler.draw(self, edit rng: random.Rng) -> List<T> fails OnlyOriginal {
  claim fails == @has_only_original()
  claim if succeeds {
    every symbols: List<T> {
      every length: Int {
        if @is_line_of(symbols, length) { has_same_fragments(result, symbols, length) }
      }
    }
  }

  claim if succeeds {
    every at: Int {
      every symbol: T {
        if @fixes(at, symbol) { result.get(at) == symbol }
      }
    }
  }

  @draw_with(n => rng.below(n))
}

// Like `draw`, with your own random numbers. `below(n)` has to return one of 0 to n - 1, each
// equally likely. A number outside that range panics, and numbers that aren't random, such as all
// zeros, may keep a draw from ending. If `below` fails, the draw fails in the same way.
pub fn Shuffler.draw_with<T, E>(self, below: fn(Int) -> Int fails E) -> List<T>
    fails OnlyOriginal | E uses nothing {
  claim if @has_only_original() { fails OnlyOriginal }
  claim if succeeds {
    every symbols: List<T> {
      every length: Int {
        if @is_line_of(symbols, length) { has_same_fragments(result, symbols, length) }
      }
    }
  }

  claim if succeeds {
    every at: Int {
      every symbol: T {
        if @fixes(at, symbol) { result.get(at) == symbol }
      }
    }
  }

  shuffled = match @shape {
    :only_original => fail OnlyOriginal {}
    :ring(ring) => ring.draw(n => checked_below(n, below))
    :line(line, turn) => {
      var turned = line.draw(n => checked_below(n, below))
      turned.rotate_right(turn)
      turned
    }
  }

  drawn = shuffled.map(label => @alphabet[label])
  prove every symbols: List<T> {
    every length: Int {
      every fragment: List<T> {
        if @is_line_of(symbols, length) and fragment.size <= length {
          occurrences(drawn, fragment) == occurrences(symbols, fragment)
        }
      }
    }
  } by {
    if @shape is :line(line, _) and @is_line_of(symbols, length) and fragment.size <= length {
      makeup.spelling(@alphabet, shuffled, line.original, drawn, symbols, length, fragment)
    }
  }

  drawn
}

fn checked_below<E>(n: Int, below: fn(Int) -> Int fails E) -> Int fails E {
  number = below(n)
  if not (0 <= number < n) { panic("`below(n)` returned a number outside 0 to n - 1") }
  number
}

// The rest is for proofs.

// Every fragment of up to `length` symbols occurs as often in one as in the other.
pub spec fn has_same_fragments<T: Key + Copy + Owned>(a: [T], b: [T], length: Int) -> Bool {
  a.size == b.size and every fragment: List<T> {
    if fragment.size <= length { occurrences(a, fragment) == occurrences(b, fragment) }
  }
}

// Any draw that succeeds is a shuffle of this sequence, which isn't circular.
pub spec fn Shuffler.is_line_of(self, symbols: [T], length: Int) -> Bool {
  match @shape {
    :only_original => true
    :ring(_) => false
    :line(line, turn) => turn == 0
      and line.length == length
      and makeup.is_alphabet(@alphabet)
      and makeup.spells(line.original, @alphabet, symbols)
  }
}

// Every draw that succeeds has `symbol` at this position.
pub spec fn Shuffler.fixes(self, at: Int, symbol: T) -> Bool {
  any label in 0..@alphabet.size { @alphabet[label] == symbol and @shape.fixes(at, label) }
}

spec fn Shape.fixes(self, at: Int, label: Int) -> Bool {
  match self {
    :only_original => true
    :ring(_) => false
    :line(line, turn) => {
      turned = if at >= turn { at - turn } else { at - turn + line.original.size }
      0 <= at < line.original.size
        and 0 <= turned < line.original.size
        and line.keeps(turned)
        and line.original[turned] == label
    }
  }
}
