// What it means to keep a ring's fragments. This module is only for proofs.

import ./ends
import ./makeup { is_same, list_limit, occurrences, with_before }

// A ring is unrolled into a line of up to twice its size, which has to fit in a List too.
pub const ring_limit = list_limit / 2

// Goes around twice, and counts the places in the second round where a fragment ends.
pub spec fn ring_occurrences<T: Exact>(ring: [T], fragment: [T]) -> Int {
  occurrences(ring + ring, fragment) - occurrences(ring, fragment)
}

// Every fragment of up to `length` symbols occurs as often around one as around the other. A whole
// round settles a ring, so longer fragments than that would add nothing.
pub spec fn is_same_ring<T: Owned>(a: [T], b: [T], length: Int) -> Bool {
  a.size == b.size and every fragment: List<T> {
    if fragment.size <= min(length, a.size) {
      ring_occurrences(a, fragment) == ring_occurrences(b, fragment)
    }
  }
}

// Only the ring's own rotations have the same fragments.
pub spec fn is_unique_ring(ring: [u32], length: Int) -> Bool {
  every other: List<u32> {
    if is_same_ring(other, ring, length) { is_rotation(other, ring) }
  }
}

pub spec fn is_rotation<T: Exact>(a: [T], b: [T]) -> Bool {
  any turn in 0..b.size + 1 { identical(turned(a, turn), b) }
}

// Moves the first `turn` items to the end.
pub spec fn turned<T: Exact>(items: [T], turn: Int) -> [T] {
  if 0 < turn <= items.size { items[turn..] + items[..turn] } else { items }
}

pub proof fn turning(ring: [u32], turn: Int, length: Int) {
  claim is_same_ring(turned(ring, turn), ring, length)

  if 0 < turn <= ring.size {
    prove every fragment: List<u32> {
      if fragment.size <= ring.size {
        ring_occurrences(turned(ring, turn), fragment) == ring_occurrences(ring, fragment)
      }
    } by {
      either_order(ring[..turn], ring[turn..], fragment)
    }
  }
}

proof fn either_order(a: [u32], b: [u32], fragment: [u32]) {
  require fragment.size <= a.size + b.size
  claim ring_occurrences(b + a, fragment) == ring_occurrences(a + b, fragment)

  with_before(a, (b + a) + (b + a), a.size + b.size, fragment)
  with_before(a + b, a + (b + a), a.size + b.size, fragment)
}

// Lines that have the same fragments still do when each is closed into a ring.
pub proof fn closing(a: [u32], b: [u32], length: Int) {
  require is_same(a, b, length), length >= 1, a.size < list_limit
  claim is_same_ring(a, b, length)

  if a.size > 0 {
    spec reach = min(length, a.size)
    ends.same_ends(a, b, reach)
    makeup.replacing([], a, b, a, reach)
    makeup.replacing(b, a, b, [], reach)
  }
}

// A ring's fragments are those that end after `head` in a walk that starts and ends with it.
pub proof fn unrolling(ring: [u32], head: [u32], fragment: [u32]) {
  require head.size <= ring.size, (ring + head)[..head.size] == head, fragment.size <= head.size + 1
  claim ring_occurrences(ring, fragment)
    == occurrences(ring + head, fragment) - occurrences(head, fragment)

  prove ring[..head.size] == head
}

// Each lap of such a walk adds the same fragments, even if it's shorter than they are.
pub proof fn repeating(lap: [u32], laps: Int, head: [u32], fragment: [u32]) {
  require laps >= 0, (lap + head)[..head.size] == head, fragment.size <= head.size + 1
  claim (lap.repeat(laps) + head)[..head.size] == head
  claim occurrences(lap.repeat(laps) + head, fragment) - occurrences(head, fragment)
    == laps * (occurrences(lap + head, fragment) - occurrences(head, fragment))
  decreases laps

  if laps > 0 {
    spec earlier = lap.repeat(laps - 1)
    repeating(lap, laps - 1, head, fragment)
    with_before(earlier, lap + head, head.size, fragment)
  }
}

// A fragment that goes all the way around settles a ring.
pub proof fn one_round(ring: [u32], length: Int) {
  require ring.size <= length, ring.size < ring_limit
  claim is_unique_ring(ring, length)

  prove every other: List<u32> {
    if is_same_ring(other, ring, length) { is_rotation(other, ring) }
  } by {
    if ring.size > 0 { aligning(other, ring, ring.size) }
  }
}

// If a line that's left when one fragment is cut out has no other shuffle, then nor has the ring.
pub proof fn cutting(ring: [u32], length: Int, cut: Int) {
  spec unrolled = ring + ring[..length - 1]

  require 1 <= length <= ring.size < ring_limit, 0 <= cut < ring.size
  require makeup.is_unique(unrolled[cut + 1..ring.size] + unrolled[..cut + length - 1], length)

  claim is_unique_ring(ring, length)

  spec from_cut = turned(ring, cut)
  turning(ring, cut, length)
  prove every other: List<u32> {
    if is_same_ring(other, ring, length) { is_rotation(other, ring) }
  } by {
    spec turn = alignment(other, from_cut, length)
    aligning(other, from_cut, length)
    turning(other, turn, length)
    opening(turned(other, turn), from_cut, length)
    prove turned(other, turn) == from_cut
    prove turned(other, if turn >= cut { turn - cut } else { turn - cut + ring.size }) == ring
  }
}

// How far to turn `other` so that it starts with the ring's first `length` symbols.
spec fn alignment(other: [u32], ring: [u32], length: Int) -> Int {
  if not (1 <= length <= min(other.size, ring.size)) { return 0 }
  makeup.place_of(other + other[..length - 1], ring[..length])
}

proof fn aligning(other: [u32], ring: [u32], length: Int) {
  require 1 <= length <= ring.size < ring_limit, is_same_ring(other, ring, length)

  spec turn = alignment(other, ring, length)
  claim 0 <= turn < ring.size and turned(other, turn)[..length] == ring[..length]

  // The fragment occurs around the ring, so it occurs around the other too.
  spec fragment = ring[..length]
  unrolling(ring, ring[..length - 1], fragment)
  unrolling(other, other[..length - 1], fragment)
  makeup.occurring(ring + ring[..length - 1], 0, length)
  prove (ring + ring[..length - 1])[0..length] == fragment
}

// Rings with the same fragments that start alike have the same fragments as lines, too.
proof fn opening(a: [u32], b: [u32], length: Int) {
  require 1 <= length <= a.size, is_same_ring(a, b, length), a[..length] == b[..length]

  spec head = b[..length - 1]
  claim is_same((a + head)[1..], (b + head)[1..], length)

  prove every fragment: List<u32> {
    if fragment.size <= length {
      occurrences(a + head, fragment) == occurrences(b + head, fragment)
    }
  } by {
    unrolling(a, head, fragment)
  }

  makeup.dropping_first(a + head, b + head, length - 1)
}

// What's kept of the labels is kept of the symbols, and the other way round.
pub proof fn spelling<T: Owned>(
  alphabet: [T],
  a: [u32],
  b: [u32],
  a_symbols: [T],
  b_symbols: [T],
  length: Int,
) {
  require makeup.is_alphabet(alphabet),
    makeup.spells(a, alphabet, a_symbols),
    makeup.spells(b, alphabet, b_symbols)
  claim is_same_ring(a, b, length) == is_same_ring(a_symbols, b_symbols, length)

  prove makeup.spells(a + a, alphabet, a_symbols + a_symbols)
  prove makeup.spells(b + b, alphabet, b_symbols + b_symbols)

  if is_same_ring(a, b, length) {
    prove every fragment: List<T> {
      if fragment.size <= min(length, a.size) {
        ring_occurrences(a_symbols, fragment) == ring_occurrences(b_symbols, fragment)
      }
    } by {
      makeup.in_symbols(alphabet, a, a_symbols, fragment)
    }
  }

  if is_same_ring(a_symbols, b_symbols, length) {
    prove every fragment: List<u32> {
      if fragment.size <= min(length, a.size) {
        ring_occurrences(a, fragment) == ring_occurrences(b, fragment)
      }
    } by {
      makeup.in_labels(alphabet, a, a_symbols, fragment)
    }
  }
}
