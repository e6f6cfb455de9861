// A circular sequence with no separators, whose rotations all count as the same ring.
//
// A ring that repeats itself, such as ABAB, has fewer rotations than one that doesn't, such as
// AABB. Fewer routes spell it, so a uniform route isn't a uniform ring. Burnside's lemma makes up
// the difference: if a route gets φ(r) tickets for each way to cut it into r equal laps, then all
// rings have the same number of tickets.

import big { Nat }
import ./around { is_same_ring, is_unique_ring, ring_limit }
import ./count_budget { CountBudget }
import ./labels { Labels }
import ./lottery
import ./overlaps { Edge, Overlaps }
import ./routes { Routes, ring_of }
import ./swaps

pub type Ring {
  pub readonly original: List<u32>,
  pub readonly length: ProofOnly<Int>,
  routes: Routes,
  laps: Laps,
}
  claim @routes.overlaps.describes_ring(@original, @length)
  claim @laps.fit(@routes.overlaps)

// The numbers of equal laps that a shuffle could be made of, starting with 1, and their odds.
//
// Most rings can only be one lap. Its weight is a huge number that only a count needs, so it isn't
// worked out before then. Nor does a draw hold a lottery, which would take a random number.
type Laps = only_one | several(counts: List<Int>, weights: List<Nat>)

// Returns none if the original is the only ring with its fragments.
pub fn Ring.new(symbols: [u32], length: Int) -> Ring? {
  require length >= 1
  proved require symbols.size < ring_limit
  claim if result is none { is_unique_ring(symbols, length) }
  claim if result is some(ring) { ring.original == symbols and ring.length == length }

  routes = Routes.through(try graph_of(symbols, length))
  laps = Laps.of(routes)
  Ring { original: symbols, length: proof_only(length), routes, laps }
}

// Returns none if there's no other ring.
fn graph_of(symbols: [u32], length: Int) -> Overlaps? {
  require length >= 1
  proved require symbols.size < ring_limit
  claim match result {
    some(overlaps) => overlaps.describes_ring(symbols, length)
    none => is_unique_ring(symbols, length)
  }

  proof if length >= symbols.size { around.one_round(symbols, length) }
  if length >= symbols.size { return none }
  unrolled = symbols.list() + symbols[..length - 1].list()
  nodes = labels.of_fragments(unrolled, length - 1)
  overlaps = Overlaps.of_nodes(unrolled, nodes, length).at_hub()
  exits = overlaps.exits(overlaps.end)
  if exits.size > 2 or exits.count(edge => edge.copies > 1) == 2 { return overlaps }

  // Either no node has a choice, or this edge occurs once and so marks the same place in every
  // ring. The rings then match the shuffles of the line that's left when it's cut out.
  rarest = exits.min_by(edge => edge.copies) else panic("each node of a ring has an exit")
  cut = position_of(rarest, symbols, nodes)
  (line, line_nodes) = cut_open(unrolled, nodes, length, cut)
  if swaps.has_other(line, line_nodes, length) { return overlaps }
  proof around.cutting(symbols, length, cut)
  none
}

fn position_of(edge: Edge, symbols: [u32], nodes: Labels) -> Size {
  claim result < symbols.size

  for at, symbol in symbols {
    if symbol == edge.symbol and nodes.at[at + 1] == edge.target { return at }
  }

  panic("each edge comes from the ring")
}

// Returns the rest of the way around from the fragment at `cut`, and the nodes on it.
fn cut_open(unrolled: [u32], nodes: Labels, length: Size, cut: Size) -> (List<u32>, Labels) {
  spec overlap = length - 1
  proved require 0 <= overlap,
    cut < unrolled.size - overlap,
    labels.are_exact(nodes.at, unrolled, overlap)
  proved require unrolled[unrolled.size - overlap..] == unrolled[..overlap]
  claim result.0 == unrolled[cut + 1..unrolled.size - overlap] + unrolled[..cut + overlap]
  claim labels.are_exact(result.1.at, result.0, overlap)

  size = nodes.at.size - 1
  line = unrolled[cut + 1..size].list() + unrolled[..cut + length - 1].list()
  at = nodes.at[cut + 1..size].list() + nodes.at[..cut + 1].list()
  proof same_overlaps(unrolled, overlap, cut, line)
  (line, Labels { at, count: nodes.count })
}

fn Laps.of(routes: Routes) -> Laps {
  claim result.fit(routes.overlaps)

  counts = lap_counts_of(routes.overlaps)
  if counts.size == 1 { return :only_one }
  :several(counts, counts.map(laps => weight(routes, laps)))
}

fn Laps.total_weight(self, routes: Routes) -> Nat {
  :several(_, weights) = self else return weight(routes, 1)
  var total = Nat.zero()
  for part in weights { total = total.add(part) }
  total
}

fn Laps.draw<E>(self, below: fn(Int) -> Int fails E) -> Int fails E {
  match self {
    :only_one => 1
    :several(counts, weights) => counts[lottery.draw(weights, below)]
  }
}

fn lap_counts_of(overlaps: Overlaps) -> List<Int> {
  claim every laps in result { overlaps.divides_into(laps) }

  var most_laps = 0
  for at, edge in overlaps.edges {
    invariant most_laps >= 0
      and every i in 0..at { is_multiple(overlaps.edges[i].copies, most_laps) }

    most_laps = most_laps.gcd(edge.copies)
  }

  List.filled_by(most_laps, at => at + 1).filter(laps => most_laps % laps == 0)
}

// The chance that last exits form a tree is the same for any number of laps, so it's left out.
fn weight(routes: Routes, laps: Int) -> Nat {
  routes.exit_orders(laps).mul(Nat.from_u64(u64(totient(laps))))
}

// Euler's φ: how many of 1 to `number` have no factor in common with it.
fn totient(number: Int) -> Int {
  var count = number, rest = number
  for prime in 2..=number {
    if rest % prime != 0 { continue }
    count -= count / prime
    while rest % prime == 0 { rest /= prime }
  }

  count
}

pub fn Ring.count(self, edit budget: CountBudget) -> Nat {
  var share = @routes.tree_chance(@routes.trees(edit budget))
  tickets = @laps.total_weight(@routes)

  // Each ring has a ticket for every time that it passes the end node.
  overlaps = @routes.overlaps
  share.denominator = share.denominator.mul(Nat.from_u64(u64(overlaps.departures(overlaps.end))))
  share.times(tickets)
}

pub fn Ring.draw_bytes(self) -> Int { @routes.draw_bytes() }

// Draws a ring, each as likely as any other, and cuts it open at a random place.
pub fn Ring.draw<E>(self, below: fn(Int) -> Int fails E) -> List<u32> fails E {
  claim if succeeds { is_same_ring(result, @original, @length) }

  laps = @laps.draw(below)
  lap = @routes.draw(laps, below)
  var drawn = lap.repeat(laps)
  turn = below(lap.size)
  proof around.turning(drawn, turn, @length)
  drawn.rotate_left(turn)
  drawn
}

// The rest is for proofs.

spec fn Laps.fit(self, overlaps: Overlaps) -> Bool {
  match self {
    :only_one => true
    :several(counts, _) => every laps in counts { overlaps.divides_into(laps) }
  }
}

// Where a position of the line was in the ring.
spec fn before_cut(at: Int, cut: Int, size: Int) -> Int {
  if at + cut + 1 < size { at + cut + 1 } else { at + cut + 1 - size }
}

proof fn same_overlaps(unrolled: [u32], overlap: Int, cut: Int, line: [u32]) {
  spec size = unrolled.size - overlap

  require 0 <= overlap, 0 <= cut < size, unrolled[size..] == unrolled[..overlap]
  require line == unrolled[cut + 1..size] + unrolled[..cut + overlap]

  claim every i in 0..size {
    line[i..i + overlap] == unrolled[before_cut(i, cut, size)..before_cut(i, cut, size) + overlap]
  }
}

spec fn is_multiple(number: Int, factor: Int) -> Bool {
  if factor == 0 { number == 0 } else { number % factor == 0 }
}
