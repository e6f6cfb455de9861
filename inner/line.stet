// A sequence with two ends. Its separators divide it into stretches, and each is shuffled alone.
//
// A stretch's shuffles all start and end with the same `length - 1` symbols, so the fragments that
// reach across a separator are kept too.

import big { Nat }
import ./makeup
import ./overlaps { Overlaps }
import ./products
import ./routes { Routes, spells_all }

// Only the stretches that have more than one shuffle are listed.
pub type Line {
  pub readonly original: List<u32>,
  pub readonly length: ProofOnly<Int>,
  stretches: List<Stretch>,
}
  claim are_stretches_of(@stretches, @original, @length)

// A route spells the symbols in `start..end`. The last `length - 1` of the stretch come after that.
// They spell the end node, which every route shares.
type Stretch { start: Size, end: Size, routes: Routes }

// No draw changes the symbol at this position.
pub spec fn Line.keeps(self, at: Int) -> Bool {
  every stretch in @stretches { not (stretch.start <= at < stretch.end) }
}

// `is_separator` has an item for each symbol of the alphabet.
pub fn Line.new(take symbols: List<u32>, length: Int, is_separator: [Bool]) -> Line {
  require length >= 1
  claim result.original == old symbols and result.length == length
  claim every at, symbol in result.original {
    if is_separator.get(symbol) == true { result.keeps(at) }
  }

  var stretches = List<Stretch>(), start = 0
  for end in 0..symbols.size + 1 {
    invariant 0 <= start <= end
    invariant are_stretches_of(stretches, symbols, length)
      and every stretch in stretches { stretch.end <= start }
    invariant every at in start..min(end, symbols.size) { is_separator.get(symbols[at]) != true }

    if end < symbols.size and not is_separator[symbols[end]] { continue }
    if end - start > length {
      routes = Routes.through(Overlaps.of_line(symbols[start..end], length))
      if routes.has_several() {
        stretches.push(Stretch { start, end: end - length + 1, routes })
      }
    }

    start = end + 1
  }

  Line { original: symbols, length: proof_only(length), stretches }
}

pub fn Line.has_several(self) -> Bool { not @stretches.is_empty() }

pub fn Line.count(self) -> Nat {
  products.product(@stretches.map(stretch => stretch.routes.count()))
}

pub fn Line.draw<E>(self, below: fn(Int) -> Int fails E) -> List<u32> fails E {
  claim if succeeds { makeup.is_same(result, @original, @length) }
  claim if succeeds {
    every at, symbol in @original {
      if @keeps(at) { result[at] == symbol }
    }
  }

  var shuffled = copy @original
  for stretch in @stretches {
    // Replacing one stretch leaves the fragments of the whole as they were.
    invariant makeup.is_same(shuffled, @original, @length)

    route = stretch.routes.draw(1, below)
    spec before = shuffled
    shuffled[stretch.start..stretch.end].copy_from(route)
    proof one_more_stretch(@original, @length, stretch, route, before, shuffled)
  }

  shuffled
}

spec fn are_stretches_of(stretches: [Stretch], symbols: [u32], length: Int) -> Bool {
  (every stretch in stretches { stretch.is_in(symbols, length) }) and every j in 0..stretches.size {
    every i in 0..j { stretches[i].end <= stretches[j].start }
  }
}

spec fn Stretch.is_in(self, symbols: [u32], length: Int) -> Bool {
  1 <= length
    and @start <= @end <= symbols.size - length + 1
    and @routes.overlaps.describes(symbols[@start..@end + length - 1], length)
}

proof fn one_more_stretch(
  original: [u32],
  length: Int,
  stretch: Stretch,
  route: [u32],
  before: [u32],
  after: [u32],
) {
  require stretch.is_in(original, length), spells_all(stretch.routes.overlaps, route)
  require makeup.is_same(before, original, length),
    before[stretch.start..] == original[stretch.start..]
  require after == before[..stretch.start] + route + before[stretch.end..]
  claim makeup.is_same(after, original, length)

  spec stop = stretch.end + length - 1
  spec drawn = route + before[stretch.end..stop]
  makeup.replacing(
    before[..stretch.start],
    drawn,
    before[stretch.start..stop],
    before[stop..],
    length,
  )
}
