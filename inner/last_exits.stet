// A route uses every edge exactly when the edges by which it leaves each node for the last time
// form a tree that leads to its end. This module finds the edges that such a tree can hold, and
// draws one.

import graph { Graph }
import ./luck
import ./overlaps { Edge, Overlaps }

// An edge that can be last has a ticket for each of its copies, and any other has none. `tickets`
// has their running total, which starts again at each node.
//
// From any node, a random walk reaches the end within `steps_per_try` at least half the time.
pub type LastExits { tickets: List<u32>, steps_per_try: Int }

pub fn LastExits.of(overlaps: Overlaps) -> LastExits {
  // An edge can't be last if every way from its target to the end passes through its source again.
  forward = Graph.filled_by(overlaps.node_count(), (edit links, node) => {
    for edge in overlaps.exits(node) { links.add(edge.target) }
  })

  dominators = forward.reversed().dominators(overlaps.end)
  var tickets = List<u32>()
  for node in 0..overlaps.node_count() {
    var total: u32 = 0
    for edge in overlaps.exits(node) {
      if not dominators.dominates(node, edge.target) { total += edge.copies }
      tickets.push(total)
    }
  }

  LastExits { tickets, steps_per_try: 2 * mean_walk_bound(overlaps) }
}

// A random walk from any node to the end takes at most this many steps on average. So at most half
// of them take twice as many (Markov's inequality).
//
// Join a line's end to its start by one more edge. Each node then has as many ways in as out, so a
// walk takes each of the m copies once in m steps on average, and gets from a node to a given next
// one in no more. The end is at most n - 1 such moves away, and m (n - 1) is within this bound.
// Leaving out the edges that have no tickets only cuts detours out of a walk.
fn mean_walk_bound(overlaps: Overlaps) -> Int {
  overlaps.edges.sum(edge => Int(edge.copies)) * overlaps.node_count()
}

// Returns the edges that can be a node's last exit. The end has none, and any other node has some.
pub fn LastExits.candidates(self, overlaps: Overlaps, node: Size) -> List<Edge> {
  var found = List<Edge>(), before: u32 = 0
  for at in overlaps.offsets[node]..overlaps.offsets[node + 1] {
    if @tickets[at] > before { found.push(overlaps.edges[at]) }
    before = @tickets[at]
  }

  found
}

// Draws a tree by Wilson's algorithm, which makes each as likely as the product of its edges'
// copies. Returns the position in `overlaps.edges` of each node's last exit, and none for the end.
pub fn LastExits.draw<E>(self, overlaps: Overlaps, below: fn(Int) -> Int fails E) -> List<u32?>
    fails E {
  var chosen = List<u32?>.filled(overlaps.node_count(), none)
  var is_in_tree = List.filled(overlaps.node_count(), false)
  is_in_tree[overlaps.end] = true
  for first in 0..overlaps.node_count() {
    // Wander until the tree is met. Choosing again at a node erases the loop that led back to it.
    var node = first, steps_left = i128(luck.tries) * @steps_per_try
    while not is_in_tree[node] {
      decreases steps_left

      if steps_left <= 0 { luck.give_up() }
      steps_left -= 1
      exit = @draw_exit(overlaps, node, below)
      chosen[node] = u32(exit)
      node = overlaps.edges[exit].target
    }

    node = first
    while not is_in_tree[node] {
      decreases is_in_tree.count_of(false)

      is_in_tree[node] = true
      node = overlaps.edges[chosen[node] else panic("the walk left this node")].target
    }
  }

  chosen
}

fn LastExits.draw_exit<E>(
  self,
  overlaps: Overlaps,
  node: Size,
  below: fn(Int) -> Int fails E,
) -> Int fails E {
  first = Int(overlaps.offsets[node])
  totals = @tickets[first..overlaps.offsets[node + 1]]
  if totals.size == 1 { return first }
  ticket = below(totals[totals.size - 1])
  first + totals.partition_point(total => total <= ticket)
}
