// Which sequences qualify as shuffles. The package's claims are in these words, and none of them
// calls its code. `fixed` says which positions of the original hold a separator.

import ./around { is_same_ring, turned }
import ./makeup { is_same, list_limit }

part rule_proofs

// A sequence and its settings, as a caller gave them.
pub spec data Request<T: Owned> { symbols: List<T>, length: Int, fixed: List<Bool>, circular: Bool }

// A ring that has a separator is read as a line from its first one, so that no stretch is split.
pub spec fn Request.allows(self, other: [T]) -> Bool {
  turn = @turn()
  keeps_separators(other, @symbols, @fixed)
    and (not @circular or is_same_ring(other, @symbols, @length))
    and (@is_free_ring()
      or is_line_shuffle(
        turned(other, turn),
        turned(@symbols, turn),
        @length,
        turned(@fixed, turn),
      ))
}

// No sequence qualifies but the original, and its rotations if it's a ring that's free to turn.
pub spec fn Request.allows_only_original(self) -> Bool {
  every other: List<T> {
    if @allows(other) { @is_original(other) }
  }
}

pub spec fn Request.is_original(self, other: [T]) -> Bool {
  if not @is_free_ring() { return identical(other, @symbols) }
  around.is_rotation(other, @symbols)
}

pub spec fn Request.is_valid(self) -> Bool {
  @length >= 1 and @fixed.size == @symbols.size < list_limit
}

// The sequence is a ring that no separator pins in place.
pub spec fn Request.is_free_ring(self) -> Bool { @circular and not @fixed.has(true) }

// On each side of `start..end` there's a separator, or an end of a line.
pub spec fn Request.encloses(self, start: Int, end: Int) -> Bool {
  0 <= start <= end <= @fixed.size
    and (if start == 0 { not @circular } else { @fixed[start - 1] })
    and (if end == @fixed.size { not @circular } else { @fixed[end] })
}

pub spec fn Request.turn(self) -> Int {
  if @circular { @fixed.find(true) else 0 } else { 0 }
}

pub spec fn keeps_separators<T: Owned>(other: [T], original: [T], fixed: [Bool]) -> Bool {
  other.size == original.size and fixed.size == original.size and every at in 0..fixed.size {
    if fixed[at] { identical(other[at], original[at]) }
  }
}

// The separators stay put, and what lies between any two breaks keeps its own fragments. That
// covers each stretch, and the whole.
pub spec fn is_line_shuffle<T: Owned>(
  other: [T],
  original: [T],
  length: Int,
  fixed: [Bool],
) -> Bool {
  keeps_separators(other, original, fixed) and every start in 0..fixed.size + 1 {
    every end in start..fixed.size + 1 {
      if is_break(fixed, start - 1) and is_break(fixed, end) {
        is_same(other[start..end], original[start..end], length)
      }
    }
  }
}

// This position holds a separator, or lies outside the sequence.
pub spec fn is_break(fixed: [Bool], at: Int) -> Bool { at < 0 or at >= fixed.size or fixed[at] }

// Every shuffle agrees with the original before `end`.
pub spec fn is_settled(original: [u32], length: Int, fixed: [Bool], end: Int) -> Bool {
  every other: List<u32> {
    if is_line_shuffle(other, original, length, fixed) {
      every at in 0..min(end, original.size) { other[at] == original[at] }
    }
  }
}

// `labeled` is the same request, with each symbol's position in the alphabet in its place.
pub spec fn is_spelling<T: Owned>(
  labeled: Request<u32>,
  alphabet: [T],
  request: Request<T>,
) -> Bool {
  makeup.is_alphabet(alphabet)
    and makeup.spells(labeled.symbols, alphabet, request.symbols)
    and labeled.length == request.length
    and labeled.fixed == request.fixed
    and labeled.circular == request.circular
}
