// A sequence with two ends. Its separators divide it into stretches, and each is shuffled alone.
//
// A stretch's shuffles all start and end with the same `length - 1` symbols, so the fragments that
// reach across a separator are kept too.

import big { Nat }
import ./count_budget { CountBudget }
import ./labels
import ./makeup { list_limit }
import ./motif_prices as prices
import ./overlaps { Overlaps }
import ./products
import ./routes { Routes, spells_all }
import ./rules { is_line_shuffle, is_settled }
import ./swaps
import ./trees { Trees }

// Only the stretches that have more than one shuffle are listed.
pub type Line {
  pub readonly original: List<u32>,
  pub readonly length: Int,
  pub readonly fixed: ProofOnly<List<Bool>>,
  stretches: List<Stretch>,
}
  claim @fixed.size == @original.size and are_stretches_of(@stretches, @original, @length, @fixed)

// A route spells the symbols in `start..end`. The last `length - 1` of the stretch come after that.
// They spell the end node, which every route shares.
type Stretch { start: Size, end: Size, routes: Routes }

// `is_separator` has an item for each symbol of the alphabet.
pub fn Line.new(take symbols: List<u32>, length: Int, is_separator: [Bool]) -> Line {
  require length >= 1
  proved require symbols.size < list_limit
  claim result.has_several()
    == not is_settled(result.original, length, result.fixed, result.original.size)
  claim result.original == old symbols and result.length == length
  claim result.fixed == separator_places(old symbols, is_separator)

  spec fixed = separator_places(symbols, is_separator)
  var stretches = List<Stretch>(), start = 0
  for end in 0..symbols.size + 1 {
    invariant if stretches.is_empty() {
      is_settled(symbols, length, fixed, start)
    } else {
      not is_settled(symbols, length, fixed, symbols.size)
    }

    invariant are_stretches_of(stretches, symbols, length, fixed)
      and every stretch in stretches { stretch.end <= start }

    if end < symbols.size and not is_separator[symbols[end]] { continue }
    if graph_of(symbols[start..end], length) is some(overlaps) {
      routes = Routes.through(overlaps)
      stretches.push(Stretch { start, end: end - length + 1, routes })
    }

    proof rules.one_more_part(symbols, length, fixed, start, end)
    start = end + 1
  }

  Line { original: symbols, length, fixed: proof_only(fixed), stretches }
}

// Returns none if a stretch has no other shuffle.
fn graph_of(stretch: [u32], length: Int) -> Overlaps? {
  require length >= 1
  proved require stretch.size < list_limit
  claim (result is none) == makeup.is_unique(stretch, length)
  claim if result is some(overlaps) { overlaps.describes(stretch, length) }

  if stretch.size <= length { return none }
  nodes = labels.of_fragments(stretch, length - 1)
  if not swaps.has_other(stretch, nodes, length) { return none }
  Overlaps.of_nodes(stretch, nodes, length)
}

pub fn Line.has_several(self) -> Bool { not @stretches.is_empty() }

// Counts the symbols in the stretches that have more than one shuffle.
pub fn Line.movable(self) -> Int {
  @stretches.sum(stretch => stretch.end + @length - 1 - stretch.start)
}

pub fn Line.count(self, edit budget: CountBudget) -> Nat {
  // Every stretch is paid for before the slow ones are counted, so that a refusal comes early.
  var counts = List<Nat>(), waiting = List<(Size, Trees)>()
  for at, stretch in @stretches {
    trees = stretch.routes.trees(edit budget)
    if trees.is_waiting() {
      waiting.push((at, trees))
    } else {
      counts.push(stretch.routes.count(trees))
    }
  }

  for (at, trees) in take waiting { counts.push(@stretches[at].routes.count(trees)) }
  products.product(counts)
}

// The most memory that a draw takes.
pub fn Line.draw_bytes(self) -> Int {
  var most = 0
  for stretch in @stretches { most = max(most, stretch.routes.draw_bytes()) }
  prices.line_symbol * @original.size + most
}

pub fn Line.draw<E>(self, below: fn(Int) -> Int fails E) -> List<u32> fails E {
  claim if succeeds { is_line_shuffle(result, @original, @length, @fixed) }

  var shuffled = copy @original
  for stretch in @stretches {
    // Replacing one stretch leaves the fragments of the others, and of the whole, as they were.
    invariant is_line_shuffle(shuffled, @original, @length, @fixed)

    route = stretch.routes.draw(1, below)
    spec before = shuffled
    shuffled[stretch.start..stretch.end].copy_from(route)
    proof one_more_stretch(@original, @length, @fixed, stretch, route, before, shuffled)
  }

  shuffled
}

// The rest is for proofs.

pub spec fn separator_places(symbols: [u32], is_separator: [Bool]) -> [Bool] {
  symbols.map(symbol => is_separator.get(symbol) == true)
}

spec fn are_stretches_of(stretches: [Stretch], symbols: [u32], length: Int, fixed: [Bool]) -> Bool {
  (every stretch in stretches { stretch.is_in(symbols, length, fixed) })
    and every j in 0..stretches.size {
      every i in 0..j { stretches[i].end <= stretches[j].start }
    }
}

spec fn Stretch.is_in(self, symbols: [u32], length: Int, fixed: [Bool]) -> Bool {
  1 <= length
    and fixed.size == symbols.size
    and @start <= @end <= symbols.size - length + 1
    and @routes.overlaps.describes(symbols[@start..@end + length - 1], length)
    and every at in @start..@end + length - 1 { not fixed[at] }
}

proof fn one_more_stretch(
  original: [u32],
  length: Int,
  fixed: [Bool],
  stretch: Stretch,
  route: [u32],
  before: [u32],
  after: [u32],
) {
  require stretch.is_in(original, length, fixed), spells_all(stretch.routes.overlaps, route)
  require is_line_shuffle(before, original, length, fixed),
    before[stretch.start..] == original[stretch.start..]
  require after == before[..stretch.start] + route + before[stretch.end..]
  claim is_line_shuffle(after, original, length, fixed)

  spec stop = stretch.end + length - 1
  rules.replacing_part(before, after, original, length, fixed, stretch.start, stop)
}
