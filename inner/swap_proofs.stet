// Why a line has another shuffle exactly when it has a swap.

part of swaps

import ./ends
import ./makeup { finding, is_same, list_limit, occurrences, place_of, with_before }

spec fn are_visits(visits: [Visits], nodes: [u32]) -> Bool {
  every at, node in nodes {
    node < visits.size
      and visits[node].first <= at <= visits[node].last < nodes.size
      and nodes[visits[node].first] == node
      and nodes[visits[node].last] == node
  }
}

// No swap starts at the first visit of this position's node, and has its second part start here.
spec fn is_tried(
  symbols: [u32],
  nodes: [u32],
  overlap: Int,
  visits: [Visits],
  second: Int,
) -> Bool {
  node = nodes.get(second) else return false
  first = visits.get(node)?.first else return false
  symbols.get(first + overlap) == symbols.get(second + overlap)
    or every at in first + 1..second + 1 {
      nodes[at] < visits.size and visits[nodes[at]].last <= second
    }
}

// A swap makes another shuffle.

spec fn Swap.applied(self, symbols: [u32]) -> [u32] {
  if not (@first <= @first_end <= @second <= @second_end <= symbols.size) { return symbols }
  symbols[..@first] + (
    symbols[@second..@second_end]
      + (symbols[@first_end..@second] + (symbols[@first..@first_end] + symbols[@second_end..]))
  )
}

proof fn swapping(symbols: [u32], overlap: Int, swap: Swap) {
  require swap.fits(symbols, overlap)
  claim is_same(swap.applied(symbols), symbols, overlap + 1) and swap.applied(symbols) != symbols

  // The result is built up from its end.
  spec rest = symbols[swap.second_end..]
  spec from_first = symbols[swap.first..swap.first_end] + rest
  spec from_middle = symbols[swap.first_end..swap.second] + from_first
  spec from_second = symbols[swap.second..swap.second_end] + from_middle
  prepending(symbols, swap.first, swap.first_end, rest, overlap)
  prepending(symbols, swap.first_end, swap.second, from_first, overlap)
  prepending(symbols, swap.second, swap.second_end, from_middle, overlap)
  prepending(symbols, 0, swap.first, from_second, overlap)
}

// A part brings its own fragments, if what it's put before starts as what followed it did.
proof fn prepending(symbols: [u32], start: Int, end: Int, rest: [u32], overlap: Int) {
  require 0 <= start <= end <= symbols.size - overlap, 0 <= overlap <= rest.size
  require rest[..overlap] == symbols[end..end + overlap]

  spec joined = symbols[start..end] + rest
  claim joined[..end - start + overlap] == symbols[start..end + overlap]
  claim joined[..overlap] == symbols[start..start + overlap]
  claim every fragment: List<u32> {
    if fragment.size <= overlap + 1 {
      occurrences(joined, fragment) - occurrences(rest, fragment)
        == occurrences(symbols[start..], fragment) - occurrences(symbols[end..], fragment)
    }
  } by {
    with_before(symbols[start..end], rest, overlap, fragment)
    with_before(symbols[start..end], symbols[end..], overlap, fragment)
  }
}

// Without a swap, there's no other shuffle.

proof fn no_other(symbols: [u32], overlap: Int) {
  require 0 <= overlap <= symbols.size < list_limit, has_no_swap(symbols, overlap)
  claim makeup.is_unique(symbols, overlap + 1)

  prove every other: List<u32> {
    if is_same(other, symbols, overlap + 1) { other == symbols }
  } by {
    only_shuffle(other, symbols, overlap)
  }
}

proof fn only_shuffle(other: [u32], symbols: [u32], overlap: Int) {
  require 0 <= overlap <= symbols.size < list_limit
  require is_same(other, symbols, overlap + 1), has_no_swap(symbols, overlap)
  claim other == symbols
  decreases symbols.size

  ends.same_ends(other, symbols, overlap + 1)
  if symbols.size > overlap {
    same_first_step(other, symbols, overlap)
    makeup.dropping_first(other, symbols, overlap)
    no_swap_in_rest(symbols, overlap)
    only_shuffle(other[1..], symbols[1..], overlap)
  }
}

proof fn no_swap_in_rest(symbols: [u32], overlap: Int) {
  require 0 < symbols.size < list_limit, has_no_swap(symbols, overlap)
  claim has_no_swap(symbols[1..], overlap)

  prove every swap: Swap { not swap.fits(symbols[1..], overlap) } by {
    prove Swap {
      first: swap.first + 1,
      first_end: swap.first_end + 1,
      second: swap.second + 1,
      second_end: swap.second_end + 1,
    }.fits(symbols, overlap)
  }
}

// If a shuffle began with the step that the original takes at `second`, it would be trapped in what
// comes after that, and could never take the original's first step.
proof fn same_first_step(other: [u32], symbols: [u32], overlap: Int) {
  require 0 <= overlap < symbols.size < list_limit, is_same(other, symbols, overlap + 1)
  require other[..overlap] == symbols[..overlap], has_no_swap(symbols, overlap)
  claim other[overlap] == symbols[overlap]

  if other[overlap] != symbols[overlap] {
    spec second = place_of(symbols, other[0..overlap + 1])
    finding(other, symbols, 0, overlap + 1)

    // The shuffle has to take the original's first step somewhere.
    spec back = place_of(other, symbols[0..overlap + 1])
    finding(symbols, other, 0, overlap + 1)
    trapped(other, symbols, overlap, second, back)
    no_way_back(symbols, overlap, second, 0)
  }
}

// The line's first overlap comes again here, and goes on differently.
spec fn is_fork(symbols: [u32], overlap: Int, at: Int) -> Bool {
  is_same_fragment(symbols, 0, at, overlap)
    and at + overlap < symbols.size
    and symbols[overlap] != symbols[at + overlap]
}

spec fn comes_after(symbols: [u32], at: Int, word: [u32]) -> Bool {
  at >= 0 and any later in at + 1..symbols.size - word.size + 1 {
    symbols[later..later + word.size] == word
  }
}

proof fn trapped(other: [u32], symbols: [u32], overlap: Int, second: Int, step: Int) {
  require is_fork(symbols, overlap, second),
    has_no_swap(symbols, overlap),
    symbols.size < list_limit
  require is_same(other, symbols, overlap + 1), 1 <= step <= other.size - overlap
  require other[1..1 + overlap] == symbols[second + 1..second + 1 + overlap]
  claim comes_after(symbols, second, other[step..step + overlap])
  decreases step

  if step > 1 {
    trapped(other, symbols, overlap, second, step - 1)
    spec at = place_of(symbols, other[step - 1..step + overlap])
    finding(other, symbols, step - 1, overlap + 1)
    prove symbols[at + 1..at + 1 + overlap] == other[step..step + overlap]
    no_way_back(symbols, overlap, second, at)
  }
}

proof fn no_way_back(symbols: [u32], overlap: Int, second: Int, at: Int) {
  require is_fork(symbols, overlap, second),
    has_no_swap(symbols, overlap),
    symbols.size < list_limit
  require 0 <= at <= symbols.size - overlap, comes_after(symbols, second, symbols[at..at + overlap])
  claim at > second

  if at <= second {
    prove every later in second + 1..symbols.size - overlap + 1 {
      symbols[later..later + overlap] != symbols[at..at + overlap]
    } by {
      prove Swap {
        first: 0,
        first_end: if at == 0 { second } else { at },
        second,
        second_end: later,
      }.fits(symbols, overlap)
    }
  }
}
