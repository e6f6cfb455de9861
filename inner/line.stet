// A sequence with two ends. Its separators divide it into stretches, and each is shuffled alone.
//
// A stretch's shuffles all start and end with the same `length - 1` symbols, so the fragments that
// reach across a separator are kept too.

import big { Nat }
import ./overlaps { Overlaps }
import ./products
import ./routes { Routes }

// Only the stretches that have more than one shuffle are listed.
pub type Line { original: List<u32>, stretches: List<Stretch> }

type Stretch { start: Size, routes: Routes }

// `is_separator` has an item for each symbol of the alphabet.
pub fn Line.new(take symbols: List<u32>, length: Int, is_separator: [Bool]) -> Line {
  require length >= 1

  var stretches = List<Stretch>(), start = 0
  for end in 0..=symbols.size {
    if end < symbols.size and not is_separator[symbols[end]] { continue }
    if end - start > length {
      routes = Routes.through(Overlaps.of_line(symbols[start..end], length))
      if routes.has_several() { stretches.push(Stretch { start, routes }) }
    }

    start = end + 1
  }

  Line { original: symbols, stretches }
}

pub fn Line.has_several(self) -> Bool { not @stretches.is_empty() }

pub fn Line.count(self) -> Nat {
  products.product(@stretches.map(stretch => stretch.routes.count()))
}

pub fn Line.draw<E>(self, below: fn(Int) -> Int fails E) -> List<u32> fails E {
  var shuffled = copy @original
  for stretch in @stretches {
    // The symbols after the last edge's first spell the end node, which every route shares.
    route = stretch.routes.draw(1, below)
    shuffled[stretch.start..stretch.start + route.size].copy_from(route)
  }

  shuffled
}
