// Shuffles a sequence, and keeps the exact count of every fragment up to a chosen length. All the
// sequences that qualify are equally likely.
//
//     shuffler = fragments.Shuffler<Text>.new(events, 2)  // Keeps each event and each pair.
//     var rng = random.new(seed)
//     shuffled = shuffler.draw(edit rng)

pub module

import big { Nat }
import random
import ./inner/around
import ./inner/count_budget { CountBudget }
import ./inner/labels
import ./inner/line { Line, separator_places }
import ./inner/makeup
import ./inner/matcher { Matcher }
import ./inner/motif_budget { MotifBudget }
import ./inner/named { Named }
import ./inner/report
import ./inner/ring { Ring }
import ./inner/rules
import ./inner/sample { Figures, Sample }
import ./inner/survey { Survey }
import ./inner/tally { Tally }

part motif_test

// The most symbols that a sequence can have, which is the most edges that a graph can.
pub const max_symbols = 1 << 30

// The first two come from preparing a sequence, and the rest from a motif test. `at` is a motif's
// position in the caller's list.
pub type InvalidInput =
  | length_below_one(Int)
  | too_many_symbols(Int)
  | no_rounds(Int)
  | no_motifs
  | separator_in_motif(at: Int)
  | motif_too_short(at: Int, size: Int, length: Int)
  | survey_too_short(size: Int, length: Int)
  | negative_least_count(Int)

InvalidInput is Shown {
  fn text(self) -> Text {
    match self {
      :length_below_one(length) => "the fragment length is {length}, but has to be at least 1"
      :too_many_symbols(size) => "the sequence has {size} symbols, and the most is {max_symbols}"
      :no_rounds(rounds) => "the number of rounds is {rounds}, but has to be at least 1"
      :no_motifs => "there are no motifs to test"
      :separator_in_motif(at) => "the motif at index {at} holds a separator"
      :motif_too_short(at, size, length) =>
        "the motif at index {at} has size {size}, but has to be longer than the fragment length, "
          + "{length}"
      :survey_too_short(size, length) =>
        "the survey's size is {size}, but has to be longer than the fragment length, {length}"
      :negative_least_count(least) => "the least count is {least}, but can't be negative"
    }
  }
}

// No other sequence has the same fragments, so there's nothing to shuffle.
pub data OnlyOriginal {}

OnlyOriginal is Shown {
  fn text(self) -> Text { "the original is the only sequence with these fragments" }
}

// How much work a count may take, in steps. README.md says what that means in time and memory.
pub type CountLimit = count_budget.Limit

pub const default_count_limit = count_budget.default_limit

// The count would take too much work. Its `limit` is the one that the call had.
pub type CountOutOfReach = count_budget.OutOfReach

// Draws one shuffle. For several, or for the count, make a Shuffler, which has the details.
pub fn shuffle<T: Key + Copy + Owned>(
  symbols: [T],
  length: Int,
  edit rng: random.Rng,
  separators: [T] = [],
  circular: Bool = false,
) -> List<T> fails InvalidInput | OnlyOriginal uses nothing {
  spec request = request_for(symbols, length, separators, circular)
  claim (fails InvalidInput) == (length < 1 or symbols.size > max_symbols)
  claim if fails OnlyOriginal(_) { request.allows_only_original() }
  claim if succeeds and not request.is_free_ring() { not request.allows_only_original() }
  claim if succeeds { request.allows(result) }
  claim if succeeds and not circular { has_same_fragments(result, symbols, length) }
  claim if succeeds and circular { has_same_ring_fragments(result, symbols, length) }
  claim if succeeds {
    every at, symbol in symbols {
      if separators.has(symbol) { result.get(at) == symbol }
    }
  }

  shuffler = Shuffler<T>.new(symbols, length, separators, circular)
  shuffled = shuffler.draw(edit rng)
  proof if not circular {
    rules.whole_is_same(shuffled, symbols, length, shuffler.request.fixed)
  }

  shuffled
}

// Like `shuffle`, with each Char of a text as a symbol, and each Char of `separators` as a
// separator. A combining accent is a Char of its own, so it can be parted from its letter. To keep
// whole characters, give `shuffle` the text's `unicode.graphemes`.
pub fn shuffle_text(
  text: Str,
  length: Int,
  edit rng: random.Rng,
  separators: Str = "",
  circular: Bool = false,
) -> Text fails InvalidInput | OnlyOriginal uses nothing {
  spec request = request_for(text.char_list(), length, separators.char_list(), circular)
  claim (fails InvalidInput) == (length < 1 or request.symbols.size > max_symbols)
  claim if fails OnlyOriginal(_) { request.allows_only_original() }
  claim if succeeds and not request.is_free_ring() { not request.allows_only_original() }
  claim if succeeds { request.allows(result.char_list()) }

  Text.from_chars(shuffle(text.char_list(), length, edit rng, separators.char_list(), circular))
}

// A sequence that's ready to be shuffled any number of times. Inside it, each symbol is its
// label, which is its position in the alphabet. It has no shape if there's only the original.
pub type Shuffler<T: Key + Copy + Owned> {
  alphabet: List<T>,
  separators: Set<T>,
  is_separator_label: List<Bool>,
  size: Size,
  length: Int,
  circular: Bool,
  shape: Shape?,
  pub readonly request: ProofOnly<Request<T>>,
  labeled: ProofOnly<Request<u32>>,
}
  claim rules.is_spelling(@labeled, @alphabet, @request) and is_shape_for(@shape, @labeled)
  claim @size == @request.symbols.size
    and @length == @request.length
    and @circular == @request.circular

// A sequence that has several shuffles. A ring that has a separator is a line, once it's turned
// left by `turn` to start with one.
type Shape = line(Line, turn: Size) | ring(Ring)

// Prepares to shuffle `symbols`, keeping the count of every fragment of up to `length` symbols.
//
// Each of `separators` stays wherever it occurs, and each stretch between them keeps its own
// fragments.
//
// If the sequence is `circular`, fragments run on from its end to its start. Its rotations count as
// one shuffle, unless a separator pins it in place.
pub fn Shuffler.new(
  symbols: [T],
  length: Int,
  separators: [T] = [],
  circular: Bool = false,
) -> Shuffler<T> fails InvalidInput {
  claim fails == (length < 1 or symbols.size > max_symbols)
  claim if succeeds {
    identical(result.request, request_for(symbols, length, separators, circular))
  }

  claim if succeeds {
    every symbol: T { result.is_separator(symbol) == separators.has(symbol) }
  }

  if length < 1 { fail :length_below_one(length) }
  if symbols.size > max_symbols { fail :too_many_symbols(symbols.size) }

  (labeled, alphabet) = labels.of_symbols(symbols)
  fixed = Set.of(separators)
  is_separator = alphabet.map(symbol => fixed.has(symbol))
  spec request = request_for(symbols, length, separators, circular)
  spec in_labels = Request { symbols: labeled.at, length, fixed: request.fixed, circular }
  shape = shape_of(labeled.at, length, is_separator, circular)
  Shuffler {
    alphabet,
    separators: fixed,
    is_separator_label: is_separator,
    size: symbols.size,
    length,
    circular,
    shape,
    request: proof_only(request),
    labeled: proof_only(in_labels),
  }
}

fn shape_of(take symbols: List<u32>, length: Int, is_separator: [Bool], circular: Bool) -> Shape? {
  proved require length >= 1, symbols.size <= max_symbols
  spec fixed = separator_places(old symbols, is_separator)
  spec request = Request { symbols: old symbols, length, fixed, circular }
  claim is_shape_for(result, request)

  var turned = take symbols, turn = 0
  if circular {
    turn = turned.find_where(symbol => is_separator[symbol])
      else return :ring(try Ring.new(turned, length))

    turned.rotate_left(turn)
  }

  line = Line.new(turned, length, is_separator)
  proof rules.only_when_settled(request)
  if line.has_several() { :line(line, turn) } else { none }
}

// Returns true if no other sequence qualifies, in which case a draw fails.
pub fn Shuffler.has_only_original(self) -> Bool {
  claim if result { @request.allows_only_original() }
  claim if not result and not @request.is_free_ring() { not @request.allows_only_original() }

  proof rules.spelling_only(@labeled, @alphabet, @request)
  @shape is none
}

// Counts the different sequences that qualify, including the original. This can take far longer
// than a draw, so it fails if it would take more than `limit`. With `none`, it runs until it ends
// or memory does.
pub fn Shuffler.count(self, limit: CountLimit? = default_count_limit) -> Nat fails CountOutOfReach
    uses nothing {
  claim if @has_only_original() { succeeds and result.value() == 1 }
  claim if limit is none { succeeds }

  shape = @shape else return Nat.from_u64(1)
  var budget = CountBudget.new(limit)
  match shape {
    :line(line, _) => line.count(edit budget)
    :ring(ring) => ring.count(edit budget)
  }
}

// Draws one of the sequences that qualify, each as likely as any other. The original is among them.
// A ring with no separator comes back in a random rotation.
pub fn Shuffler.draw(self, edit rng: random.Rng) -> List<T> fails OnlyOriginal {
  claim fails == @has_only_original()
  claim if succeeds { @request.allows(result) }
  claim terminates

  @draw_with(n => rng.below(n))
}

// Like `draw`, with your own random numbers. `below(n)` has to return one of 0 to n - 1, each
// equally likely, for any n from 1 to 2^32. Any other answer panics. So does a draw that goes on
// for so long that the numbers don't look random, as all zeros may. If `below` fails, the draw
// fails in the same way.
pub fn Shuffler.draw_with<T, E>(self, below: fn(Int) -> Int fails E) -> List<T>
    fails OnlyOriginal | E uses nothing {
  claim (fails OnlyOriginal) == @has_only_original()
  claim if succeeds { @request.allows(result) }
  claim terminates

  shape = @shape else fail OnlyOriginal {}
  shuffled = shape.draw(below)
  drawn = shuffled.map(label => @alphabet[label])
  proof rules.spelling(@labeled, @alphabet, @request, shuffled, drawn)
  drawn
}

fn Shape.draw<E>(self, below: fn(Int) -> Int fails E) -> List<u32> fails E {
  claim every request: Request<u32> {
    if succeeds and @serves(request) { request.allows(result) }
  } by {
    if succeeds and @serves(request) and self is :line(_, _) { rules.turning_back(request, result) }
  }

  match self {
    :ring(ring) => ring.draw(n => checked_below(n, below))
    :line(line, turn) => {
      var turned = line.draw(n => checked_below(n, below))
      turned.rotate_right(turn)
      turned
    }
  }
}

fn checked_below<E>(n: Int, below: fn(Int) -> Int fails E) -> Int fails E {
  number = below(n)
  if not (0 <= number < n) { panic("`below(n)` returned a number outside 0 to n - 1") }
  number
}

// The rest is for proofs.

pub type Request<T> = rules.Request<T>

pub spec fn request_for<T: Key + Copy + Owned>(
  symbols: [T],
  length: Int,
  separators: [T],
  circular: Bool,
) -> Request<T> {
  Request { symbols, length, fixed: symbols.map(symbol => separators.has(symbol)), circular }
}

// The symbol was declared as a separator, whether or not the sequence has it.
pub spec fn Shuffler.is_separator(self, symbol: T) -> Bool { @separators.has(symbol) }

// Every fragment of up to `length` symbols occurs as often in one as in the other.
pub spec fn has_same_fragments<T: Key + Copy + Owned>(a: [T], b: [T], length: Int) -> Bool {
  makeup.is_same(a, b, length)
}

// The same, with fragments that run on from the end to the start.
pub spec fn has_same_ring_fragments<T: Key + Copy + Owned>(a: [T], b: [T], length: Int) -> Bool {
  around.is_same_ring(a, b, length)
}

spec fn is_shape_for(shape: Shape?, request: Request<u32>) -> Bool {
  match shape {
    some(several) => several.serves(request)
    none => request.is_valid() and request.allows_only_original()
  }
}

// This shape was made for the request.
spec fn Shape.serves(self, request: Request<u32>) -> Bool {
  request.is_valid() and match self {
    :ring(ring) =>
      request.is_free_ring() and ring.original == request.symbols and ring.length == request.length
    :line(line, turn) => not request.is_free_ring()
      and not request.allows_only_original()
      and turn == request.turn()
      and line.length == request.length
      and line.original == around.turned(request.symbols, turn)
      and line.fixed == around.turned(request.fixed, turn)
  }
}
