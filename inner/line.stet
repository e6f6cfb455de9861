// A sequence with two ends. Its separators divide it into stretches, and each is shuffled alone.
//
// A stretch's shuffles all start and end with the same `length - 1` symbols, so the fragments that
// reach across a separator are kept too.

import big { Nat }
import ./overlaps { Overlaps }
import ./products
import ./routes { Routes }

// Only the stretches that have more than one shuffle are listed.
pub type Line { pub readonly original: List<u32>, stretches: List<Stretch> }

// A route spells the symbols in `start..end`. The last `length - 1` of the stretch come after that.
// They spell the end node, which every route shares.
type Stretch { start: Size, end: Size, routes: Routes }

// No draw changes the symbol at this position.
pub spec fn Line.keeps(self, at: Int) -> Bool {
  every stretch in @stretches { not (stretch.start <= at < stretch.end) }
}

// `is_separator` has an item for each symbol of the alphabet.
pub fn Line.new(take symbols: List<u32>, length: Int, is_separator: [Bool]) -> Line {
  require length >= 1
  claim result.original == old symbols
  claim every at, symbol in result.original {
    if is_separator.get(symbol) == true { result.keeps(at) }
  }

  var stretches = List<Stretch>(), start = 0
  for end in 0..symbols.size + 1 {
    invariant 0 <= start <= end
    invariant every at in start..min(end, symbols.size) { is_separator.get(symbols[at]) != true }
    invariant every stretch in stretches {
      every at in stretch.start..stretch.end {
        at < symbols.size and is_separator.get(symbols[at]) != true
      }
    }

    if end < symbols.size and not is_separator[symbols[end]] { continue }
    if end - start > length {
      routes = Routes.through(Overlaps.of_line(symbols[start..end], length))
      if routes.has_several() {
        stretches.push(Stretch { start, end: end - length + 1, routes })
      }
    }

    start = end + 1
  }

  Line { original: symbols, stretches }
}

pub fn Line.has_several(self) -> Bool { not @stretches.is_empty() }

pub fn Line.count(self) -> Nat {
  products.product(@stretches.map(stretch => stretch.routes.count()))
}

pub fn Line.draw<E>(self, below: fn(Int) -> Int fails E) -> List<u32> fails E {
  claim if succeeds { result.size == @original.size }
  claim if succeeds {
    every at, symbol in @original {
      if @keeps(at) { result[at] == symbol }
    }
  }

  var shuffled = copy @original
  for stretch in @stretches {
    invariant shuffled.size == @original.size
    invariant every at, symbol in @original {
      if @keeps(at) { shuffled[at] == symbol }
    }

    shuffled[stretch.start..stretch.end].copy_from(stretch.routes.draw(1, below))
  }

  shuffled
}
