// A line has another shuffle exactly when two of its parts can change places. That takes two equal
// overlaps that go on differently, and two more that interleave with them.

import ./labels { Labels, is_same_fragment }

part swap_proofs

// The parts `first..first_end` and `second..second_end`, by the positions of overlaps.
data Swap { first: Size, first_end: Size, second: Size, second_end: Size }

// Exchanging the parts keeps every fragment, and changes the symbol after the first overlap.
spec fn Swap.fits(self, symbols: [u32], overlap: Int) -> Bool {
  @first < @first_end <= @second < @second_end
    and is_same_fragment(symbols, @first, @second, overlap)
    and is_same_fragment(symbols, @first_end, @second_end, overlap)
    and symbols[@first + overlap] != symbols[@second + overlap]
}

spec fn has_no_swap(symbols: [u32], overlap: Int) -> Bool {
  every swap: Swap { not swap.fits(symbols, overlap) }
}

// Returns true if the line has another shuffle. `nodes` labels its fragments of `length - 1`
// symbols.
pub fn has_other(symbols: [u32], nodes: Labels, length: Size) -> Bool {
  proved require 1 <= length <= symbols.size + 1, symbols.size < list_limit
  proved require labels.are_exact(nodes.at, symbols, length - 1)
  claim result == not makeup.is_unique(symbols, length)

  found = find(symbols, nodes, length - 1)
  proof if found is some(swap) {
    swapping(symbols, length - 1, swap)
  } else {
    no_other(symbols, length - 1)
  }

  found is not none
}

// Finds a swap, in linear time.
fn find(symbols: [u32], nodes: Labels, overlap: Size) -> Swap? {
  proved require overlap <= symbols.size, labels.are_exact(nodes.at, symbols, overlap)
  claim match result {
    some(swap) => swap.fits(symbols, overlap)
    none => has_no_swap(symbols, overlap)
  }

  visits = visits_of(nodes)

  // This has every position so far whose node is visited again later, and some that are stale.
  var open = List<u32>()
  for second in 0..nodes.at.size - 1 {
    invariant every at in 0..second { is_tried(symbols, nodes.at, overlap, visits, at) }

    open.push(u32(second))
    while open.last() is some(at) and visits[nodes.at[at]].last <= second {
      invariant every j in 0..open.size {
        open[j] <= second and every i in 0..j { open[i] < open[j] }
      }

      invariant every earlier in 0..second + 1 {
        if visits[nodes.at[earlier]].last > second { open.has(u32(earlier)) }
      }

      decreases open.size

      _ = open.pop()
    }

    // If there's any swap, there's one that starts at a node's first visit.
    first = visits[nodes.at[second]].first
    if open.last() is some(first_end)
        and first < first_end
        and symbols[first + overlap] != symbols[second + overlap] {
      return Swap { first, first_end, second, second_end: visits[nodes.at[first_end]].last }
    }
  }

  none
}

// The first and last positions of a node.
data Visits { first: u32, last: u32 }

fn visits_of(nodes: Labels) -> List<Visits> {
  claim are_visits(result, nodes.at)

  var visits = List.filled(nodes.count, Visits { first: u32.max_value(), last: 0 })
  for at, node in nodes.at {
    invariant every other in 0..visits.size {
      visits[other].first == u32.max_value()
        or (visits[other].first < at and nodes.at[visits[other].first] == other)
    }

    visits[node] = Visits { first: min(visits[node].first, u32(at)), last: u32(at) }
  }

  visits
}
