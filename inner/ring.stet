// A circular sequence with no separators, whose rotations all count as the same ring.
//
// A ring that repeats itself, such as ABAB, has fewer rotations than one that doesn't, such as
// AABB. Fewer routes spell it, so a uniform route isn't a uniform ring. Burnside's lemma makes up
// the difference: if a route gets φ(r) tickets for each way to cut it into r equal laps, then all
// rings have the same number of tickets.

import big { Nat }
import ./around { is_same_ring }
import ./lottery
import ./overlaps { Overlaps }
import ./routes { Routes, ring_of }

// `lap_counts` has the numbers of equal laps that a shuffle could be made of, starting with 1.
// `weights` has their odds, and is empty if there's only the one.
pub type Ring {
  pub readonly original: ProofOnly<List<u32>>,
  pub readonly length: ProofOnly<Int>,
  routes: Routes,
  lap_counts: List<Int>,
  weights: List<Nat>,
}
  claim @routes.overlaps.describes_ring(@original, @length)
  claim every laps in @lap_counts { @routes.overlaps.divides_into(laps) }

// Returns none if the original is the only ring with its fragments.
pub fn Ring.new(symbols: [u32], length: Int) -> Ring? {
  require length >= 1
  claim if result is some(ring) { ring.original == symbols and ring.length == length }

  if length >= symbols.size { return none }
  routes = Routes.through(Overlaps.of_ring(symbols, length))
  if not has_several_rings(routes) { return none }

  lap_counts = lap_counts_of(routes.overlaps)
  weights = if lap_counts.size == 1 { [] } else { lap_counts.map(laps => weight(routes, laps)) }
  Ring { original: proof_only(symbols), length: proof_only(length), routes, lap_counts, weights }
}

fn lap_counts_of(overlaps: Overlaps) -> List<Int> {
  claim every laps in result { overlaps.divides_into(laps) }

  var most_laps = 0
  for at, edge in overlaps.edges {
    invariant most_laps >= 0
      and every i in 0..at { is_multiple(overlaps.edges[i].copies, most_laps) }

    spec before = most_laps
    most_laps = most_laps.gcd(edge.copies)
    prove every i in 0..at { is_multiple(overlaps.edges[i].copies, most_laps) } by {
      multiple_of_multiple(overlaps.edges[i].copies, before, most_laps)
    }
  }

  lap_counts = List.filled_by(most_laps, at => at + 1).filter(laps => most_laps % laps == 0)
  prove every laps in lap_counts {
    every edge in overlaps.edges { laps >= 1 and edge.copies % laps == 0 }
  } by {
    multiple_of_multiple(edge.copies, most_laps, laps)
  }

  lap_counts
}

// The routes start and end at a node with the most kinds of exit.
fn has_several_rings(routes: Routes) -> Bool {
  overlaps = routes.overlaps
  exits = overlaps.exits(overlaps.end)
  if exits.size == 1 { return false }
  if exits.size > 2 or exits.all(edge => edge.copies > 1) { return true }

  // One of the two exits occurs once, so each ring is just one route that starts with it.
  for node in 0..overlaps.node_count() {
    if node != overlaps.end and routes.has_choice_at(node) { return true }
  }

  false
}

// The chance that last exits form a tree is the same for any number of laps, so it's left out.
fn weight(routes: Routes, laps: Int) -> Nat {
  routes.exit_orders(laps).mul(Nat.from_u64(u64(totient(laps))))
}

// Euler's φ: how many of 1 to `number` have no factor in common with it.
fn totient(number: Int) -> Int {
  var count = number, rest = number
  for prime in 2..=number {
    if rest % prime != 0 { continue }
    count -= count / prime
    while rest % prime == 0 { rest /= prime }
  }

  count
}

pub fn Ring.count(self) -> Nat {
  var tickets = if @weights.is_empty() { weight(@routes, 1) } else { Nat.zero() }
  for part in @weights { tickets = tickets.add(part) }

  // Each ring has a ticket for every time that it passes the end node.
  overlaps = @routes.overlaps
  var share = @routes.tree_chance()
  share.denominator = share.denominator.mul(Nat.from_u64(u64(overlaps.departures(overlaps.end))))
  share.times(tickets)
}

// Draws a ring, each as likely as any other, and cuts it open at a random place.
pub fn Ring.draw<E>(self, below: fn(Int) -> Int fails E) -> List<u32> fails E {
  claim if succeeds { is_same_ring(result, @original, @length) }

  laps = if @weights.is_empty() { 1 } else { @lap_counts[lottery.draw(@weights, below)] }
  lap = @routes.draw(laps, below)
  var drawn = lap.repeat(laps)
  prove ring_of(@routes.overlaps) == @original
  prove is_same_ring(drawn, @original, @length)
  turn = below(lap.size)
  proof around.turning(drawn, turn, @length)
  drawn.rotate_left(turn)
  drawn
}

// The rest is for proofs.

spec fn is_multiple(number: Int, factor: Int) -> Bool {
  if factor == 0 { number == 0 } else { number % factor == 0 }
}

proof fn multiple_of_multiple(a: Int, b: Int, c: Int) {
  require a >= 0, b >= 0, c >= 0, is_multiple(a, b), is_multiple(b, c)
  claim is_multiple(a, c)

  if b > 0 { prove a == a / b * (b / c) * c }
}
