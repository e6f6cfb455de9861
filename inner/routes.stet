// The routes that use each copy of each edge once. One is settled by a tree of last exits and an
// order for each node's other exits, and any such tree and orders make a route (the BEST theorem).

import big { Nat }
import ./last_exits { LastExits }
import ./overlaps { Overlaps }
import ./products { Factored, Fraction }
import ./trees

pub type Routes { pub readonly overlaps: Overlaps, last_exits: LastExits }

pub fn Routes.through(take overlaps: Overlaps) -> Routes {
  last_exits = LastExits.of(overlaps)
  Routes { overlaps, last_exits }
}

// Returns true if there's more than one route, without counting them.
pub fn Routes.has_several(self) -> Bool {
  for node in 0..@overlaps.node_count() {
    if @has_choice_at(node) { return true }
  }

  false
}

// Returns true if two routes leave a node in different orders.
pub fn Routes.has_choice_at(self, node: Size) -> Bool {
  kinds = @overlaps.exits(node).size
  if kinds <= 1 { return false }
  if kinds > 2 or node == @overlaps.end { return true }

  // With two kinds of exit, there's no choice only if one is kept for last and occurs just once.
  [last] = @last_exits.candidates(@overlaps, node) else return true
  last.copies > 1
}

// Counts the routes: all the ways to order each node's exits, times the chance that the last ones
// form a tree.
pub fn Routes.count(self) -> Nat { @tree_chance().times(@exit_orders(1)) }

// Counts the ways to order each node's exits within one of `laps` equal laps.
pub fn Routes.exit_orders(self, laps: Int) -> Nat {
  var orders = Factored.one()
  for node in 0..@overlaps.node_count() {
    orders.scale_by_orders(@overlaps.exits(node).map(edge => Int(edge.copies) / laps))
  }

  orders.value()
}

pub fn Routes.tree_chance(self) -> Fraction {
  var choices = Factored.one()
  for node in 0..@overlaps.node_count() {
    if node != @overlaps.end { choices.scale(@overlaps.departures(node)) }
  }

  Fraction { numerator: trees.count(@overlaps, @last_exits), denominator: choices.value() }
}

// Draws a route, each as likely as any other, and returns the first symbol of each of its edges.
// It's one of `laps` equal laps, a number that has to divide the copies of every edge.
pub fn Routes.draw<E>(self, laps: Int, below: fn(Int) -> Int fails E) -> List<u32> fails E {
  last_exits = @last_exits.draw(@overlaps, below)
  var exits = List<u32>(), bounds: List<u32> = [0]
  for node, last in last_exits {
    first = exits.size
    for edge in @overlaps.offsets[node]..@overlaps.offsets[node + 1] {
      exits.grow_by(Int(@overlaps.edges[edge].copies) / laps - Int(last == edge), edge)
    }

    shuffle(edit exits[first..], below)
    if last is some(edge) { exits.push(edge) }
    bounds.push(u32(exits.size))
  }

  follow(@overlaps, exits, bounds)
}

// The Fisher-Yates shuffle.
fn shuffle<E>(edit items: [u32], below: fn(Int) -> Int fails E) fails E {
  for at in 1..items.size { items.swap(at, below(at + 1)) }
}

// Walks from the start, taking each node's exits in order. Those of node n begin at `bounds[n]`.
fn follow(overlaps: Overlaps, exits: [u32], bounds: [u32]) -> List<u32> {
  var next = copy bounds, node = overlaps.start, symbols = List<u32>()
  symbols.reserve(exits.size)
  for _ in 0..exits.size {
    if next[node] == bounds[node + 1] { panic("a tree of last exits can't strand the walk") }
    edge = overlaps.edges[exits[next[node]]]
    next[node] += 1
    symbols.push(edge.symbol)
    node = edge.target
  }

  symbols
}
