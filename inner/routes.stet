// The routes that use each copy of each edge once. One is settled by a tree of last exits and an
// order for each node's other exits, and any such tree and orders make a route (the BEST theorem).

import big { Nat }
import ./around { is_same_ring, ring_occurrences }
import ./count_budget { CountBudget }
import ./last_exits { LastExits }
import ./makeup { ends_in, occurrences }
import ./motif_prices as prices
import ./overlaps { Edge, Overlaps }
import ./products { Factored, Fraction }
import ./trees { Trees }

pub type Routes { pub readonly overlaps: Overlaps, last_exits: LastExits }

pub fn Routes.through(take overlaps: Overlaps) -> Routes {
  last_exits = LastExits.of(overlaps)
  Routes { overlaps, last_exits }
}

// Pays for counting the trees of last exits, which is the only part of a count that can be refused.
pub fn Routes.trees(self, edit budget: CountBudget) -> Trees {
  Trees.of(@overlaps, @last_exits, edit budget)
}

// Counts the routes: all the ways to order each node's exits, times the chance that the last ones
// form a tree.
pub fn Routes.count(self, take trees: Trees) -> Nat { @tree_chance(trees).times(@exit_orders(1)) }

// Counts the ways to order each node's exits within one of `laps` equal laps.
pub fn Routes.exit_orders(self, laps: Int) -> Nat {
  var orders = Factored.one()
  for node in 0..@overlaps.node_count() {
    orders.scale_by_orders(@overlaps.exits(node).map(edge => Int(edge.copies) / laps))
  }

  orders.value()
}

pub fn Routes.tree_chance(self, take trees: Trees) -> Fraction {
  var choices = Factored.one()
  for node in 0..@overlaps.node_count() {
    if node != @overlaps.end { choices.scale(@overlaps.departures(node)) }
  }

  Fraction { numerator: trees.count(), denominator: choices.value() }
}

// The most memory that a draw takes.
pub fn Routes.draw_bytes(self) -> Int {
  steps = @overlaps.edges.sum(edge => Int(edge.copies))
  prices.route_step * steps + prices.graph_node * @overlaps.node_count()
}

// Draws a route, each as likely as any other, and returns the first symbol of each of its edges.
// It's one of `laps` equal laps, a number that has to divide the copies of every edge.
pub fn Routes.draw<E>(self, laps: Int, below: fn(Int) -> Int fails E) -> List<u32> fails E {
  claim if succeeds and laps == 1 { spells_all(@overlaps, result) }
  claim if succeeds and @overlaps.divides_into(laps) { spells_lap(@overlaps, result, laps) }

  var exits = all_exits(@overlaps, laps), firsts = List<u32>(), end = 0
  spec listed = exits
  for node, last in @last_exits.draw(@overlaps, below) {
    first = end
    end += @overlaps.departures(node) / laps
    firsts.push(u32(first))
    arrange(edit exits, first, end, last, below)
  }

  prove every fragment: List<u32> {
    endings(@overlaps, exits, fragment) == endings(@overlaps, listed, fragment)
  }

  spec arranged = exits
  symbols = follow(@overlaps, exits, firsts)
  proof if @overlaps.divides_into(laps)
      and @overlaps.describes_ring(ring_of(@overlaps), @overlaps.origin.length) {
    whole_ring(@overlaps, ring_of(@overlaps), arranged, symbols, laps)
  }

  proof makeup.empty_fragment(symbols + @overlaps.origin.word(@overlaps.end))
  proof makeup.empty_fragment(@overlaps.origin.symbols)
  symbols
}

// Lists each edge's position once for each of its copies in a lap.
fn all_exits(overlaps: Overlaps, laps: Int) -> List<u32> {
  claim if overlaps.divides_into(laps) { lists(overlaps, result, overlaps.edges, laps) }

  var exits = List<u32>()
  for at, edge in overlaps.edges {
    spec before = exits
    exits.grow_by(Int(edge.copies) / laps, u32(at))
    proof if overlaps.divides_into(laps) { one_more_edge(overlaps, before, exits, at, laps) }
  }

  exits
}

// Puts one node's exits in a random order, by the Fisher-Yates shuffle, with `last` at the end.
fn arrange<E>(edit exits: [u32], first: Size, end: Size, last: u32?, below: fn(Int) -> Int fails E)
    fails E {
  claim is_permutation(exits, old exits)

  if last is some(edge) {
    at = exits[first..end].find(edge) else panic("a node's last exit is one of its own")
    exits[first + at..end].rotate_left(1)
  }

  for at in 1..end - first - Int(last is not none) {
    invariant is_permutation(exits, old exits)

    exits.swap(first + at, first + below(at + 1))
  }
}

// Walks from the start, taking each node's exits in order. Those of node n begin at `firsts[n]`.
//
// That the walk can't go astray rests on the BEST theorem, which isn't proved here. So each step is
// checked, and the claim follows from those checks.
fn follow(overlaps: Overlaps, take exits: List<u32>, take firsts: List<u32>) -> List<u32> {
  claim if is_joined(overlaps) {
    spells(overlaps, result + overlaps.origin.word(overlaps.end), overlaps.end, old exits, [])
  }

  claim if (old exits).size > 0 {
    any edge in overlaps.edges { edge.source == overlaps.start }
  }

  var left = take exits, next = take firsts, node = overlaps.start, symbols = List<u32>()
  taken = u32(overlaps.edges.size)
  symbols.reserve(left.size)
  for step in 0..left.size {
    invariant left.size == (old exits).size and left.count(exit => exit < taken) <= left.size - step
    invariant if step == 0 {
      node == overlaps.start
    } else {
      any edge in overlaps.edges { edge.source == overlaps.start }
    }

    invariant if is_joined(overlaps) {
      spells(overlaps, symbols + overlaps.origin.word(node), node, old exits, left)
    }

    slot = next[node]
    edge = overlaps.edges.get(left[slot]) else panic("a tree of last exits can't strand the walk")
    if edge.source != node { panic("a tree of last exits can't strand the walk") }
    left[slot] = taken
    next[node] += 1
    symbols.push(edge.symbol)
    node = edge.target
  }

  if node != overlaps.end { panic("a walk that uses every edge stops at the end") }
  prove every exit in left { exit >= taken }
  symbols
}

// The rest is for proofs.

// A route and the end node together can stand in for the sequence that the graph describes.
pub spec fn spells_all(overlaps: Overlaps, route: [u32]) -> Bool {
  origin = overlaps.origin
  if overlaps.describes(origin.symbols, origin.length) {
    makeup.can_replace(route + origin.word(overlaps.end), origin.symbols, origin.length)
  } else {
    true
  }
}

// The laps together have the fragments of the ring that the graph describes.
pub spec fn spells_lap(overlaps: Overlaps, lap: [u32], laps: Int) -> Bool {
  ring = ring_of(overlaps)
  if laps >= 1 and overlaps.describes_ring(ring, overlaps.origin.length) {
    is_same_ring(lap.repeat(laps), ring, overlaps.origin.length)
  } else {
    true
  }
}

pub spec fn ring_of(overlaps: Overlaps) -> [u32] {
  symbols = overlaps.origin.symbols
  size = symbols.size - overlaps.origin.length + 1
  if 0 <= size <= symbols.size { symbols[..size] } else { [] }
}

spec fn is_joined(overlaps: Overlaps) -> Bool {
  overlaps.origin.word(overlaps.start).size == overlaps.origin.length - 1
    and every edge in overlaps.edges { overlaps.origin.joins(edge) }
}

// Counts the exits whose edges end in a fragment.
spec fn endings(overlaps: Overlaps, exits: [u32], fragment: [u32]) -> Int {
  exits.count(
    exit => exit < overlaps.edges.size
      and ends_in(overlaps.origin.spell(overlaps.edges[exit]), fragment)
  )
}

spec fn lists(overlaps: Overlaps, exits: [u32], edges: [Edge], laps: Int) -> Bool {
  every fragment: List<u32> {
    laps * endings(overlaps, exits, fragment) == overlaps.origin.tally(edges, fragment)
  }
}

// A walk has spelled `text` and reached `node`, using all of `exits` but those that are `left`.
spec fn spells(overlaps: Overlaps, text: [u32], node: Int, exits: [u32], left: [u32]) -> Bool {
  head = overlaps.origin.word(overlaps.start)
  overlaps.origin.word(node).size == head.size
    and head.size <= text.size
    and text[..head.size] == head
    and every fragment: List<u32> {
      if fragment.size <= overlaps.origin.length {
        occurrences(text, fragment) + endings(overlaps, left, fragment)
          == occurrences(head, fragment) + endings(overlaps, exits, fragment)
      }
    }
}

proof fn one_more_edge(overlaps: Overlaps, before: [u32], after: [u32], at: Int, laps: Int) {
  require overlaps.divides_into(laps), 0 <= at < overlaps.edges.size
  require lists(overlaps, before, overlaps.edges[..at], laps)
  require after.size == before.size + overlaps.edges[at].copies / laps,
    after[..before.size] == before
  require every i in before.size..after.size { after[i] == at }
  claim lists(overlaps, after, overlaps.edges[..at + 1], laps)

  spec added = after[before.size..]
  prove after == before + added
  prove every fragment: List<u32> {
    laps * endings(overlaps, after, fragment)
      == overlaps.origin.tally(overlaps.edges[..at + 1], fragment)
  }
}

proof fn whole_ring(overlaps: Overlaps, ring: [u32], exits: [u32], lap: [u32], laps: Int) {
  spec origin = overlaps.origin
  spec head = origin.word(overlaps.end)

  require laps >= 1,
    overlaps.describes_ring(ring, origin.length),
    lists(overlaps, exits, overlaps.edges, laps)
  require if is_joined(overlaps) { spells(overlaps, lap + head, overlaps.end, exits, []) }
  require if exits.size > 0 {
    any edge in overlaps.edges { edge.source == overlaps.start }
  }

  claim is_same_ring(lap.repeat(laps), ring, origin.length)

  spec ring_head = ring[..origin.length - 1]
  spec drawn = lap.repeat(laps)
  prove origin.symbols[..origin.length - 1] == ring_head
  prove laps * endings(overlaps, exits, []) == ring.size
  prove is_joined(overlaps)
  makeup.empty_fragment(lap + head)
  makeup.empty_fragment(head)
  prove every fragment: List<u32> {
    if fragment.size <= origin.length {
      ring_occurrences(drawn, fragment) == ring_occurrences(ring, fragment)
    }
  } by {
    around.repeating(lap, laps, head, fragment)
    around.unrolling(drawn, head, fragment)
    around.unrolling(ring, ring_head, fragment)
  }
}
