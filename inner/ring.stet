// A circular sequence with no separators, whose rotations all count as the same ring.
//
// A ring that repeats itself, such as ABAB, has fewer rotations than one that doesn't, such as
// AABB. Fewer routes spell it, so a uniform route isn't a uniform ring. Burnside's lemma makes up
// the difference: if a route gets φ(r) tickets for each way to cut it into r equal laps, then all
// rings have the same number of tickets.

import big { Nat }
import ./lottery
import ./overlaps { Overlaps }
import ./routes { Routes }

// `lap_counts` has the numbers of equal laps that a shuffle could be made of, starting with 1.
// `weights` has their odds, and is empty if there's only the one.
pub type Ring { routes: Routes, lap_counts: List<Int>, weights: List<Nat> }

// Returns none if the original is the only ring with its fragments.
pub fn Ring.new(symbols: [u32], length: Int) -> Ring? {
  require length >= 1

  if length >= symbols.size { return none }
  routes = Routes.through(Overlaps.of_ring(symbols, length))
  if not has_several_rings(routes) { return none }

  var most_laps = 0
  for edge in routes.overlaps.edges { most_laps = most_laps.gcd(edge.copies) }
  lap_counts = List.filled_by(most_laps, at => at + 1).filter(laps => most_laps % laps == 0)
  weights = if most_laps == 1 { [] } else { lap_counts.map(laps => weight(routes, laps)) }
  Ring { routes, lap_counts, weights }
}

// The routes start and end at a node with the most kinds of exit.
fn has_several_rings(routes: Routes) -> Bool {
  overlaps = routes.overlaps
  exits = overlaps.exits(overlaps.end)
  if exits.size == 1 { return false }
  if exits.size > 2 or exits.all(edge => edge.copies > 1) { return true }

  // One of the two exits occurs once, so each ring is just one route that starts with it.
  for node in 0..overlaps.node_count() {
    if node != overlaps.end and routes.has_choice_at(node) { return true }
  }

  false
}

// The chance that last exits form a tree is the same for any number of laps, so it's left out.
fn weight(routes: Routes, laps: Int) -> Nat {
  routes.exit_orders(laps).mul(Nat.from_u64(u64(totient(laps))))
}

// Euler's φ: how many of 1 to `number` have no factor in common with it.
fn totient(number: Int) -> Int {
  var count = number, rest = number
  for prime in 2..=number {
    if rest % prime != 0 { continue }
    count -= count / prime
    while rest % prime == 0 { rest /= prime }
  }

  count
}

pub fn Ring.count(self) -> Nat {
  var tickets = if @weights.is_empty() { weight(@routes, 1) } else { Nat.zero() }
  for part in @weights { tickets = tickets.add(part) }

  // Each ring has a ticket for every time that it passes the end node.
  overlaps = @routes.overlaps
  var share = @routes.tree_chance()
  share.denominator = share.denominator.mul(Nat.from_u64(u64(overlaps.departures(overlaps.end))))
  share.times(tickets)
}

// Draws a ring, each as likely as any other, and cuts it open at a random place.
pub fn Ring.draw<E>(self, below: fn(Int) -> Int fails E) -> List<u32> fails E {
  laps = if @weights.is_empty() { 1 } else { @lap_counts[lottery.draw(@weights, below)] }
  var lap = @routes.draw(laps, below)
  lap.rotate_left(below(lap.size))
  lap.repeat(laps)
}
