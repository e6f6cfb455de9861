// A route uses every edge exactly when the edges by which it leaves each node for the last time
// form a tree that leads to its end. This module finds the edges that such a tree can hold, and
// draws one.

import graph { Graph }
import ./overlaps { Edge, Overlaps }

// An edge that can be last has a ticket for each of its copies, and any other has none. `tickets`
// has their running total, which starts again at each node.
pub type LastExits { tickets: List<u32> }

pub fn LastExits.of(overlaps: Overlaps) -> LastExits {
  // An edge can't be last if every way from its target to the end passes through its source again.
  forward = Graph.filled_by(overlaps.node_count(), (edit links, node) => {
    for edge in overlaps.exits(node) { links.add(edge.target) }
  })

  dominators = forward.reversed().dominators(overlaps.end)
  var tickets = List<u32>()
  for node in 0..overlaps.node_count() {
    var total: u32 = 0
    for edge in overlaps.exits(node) {
      if not dominators.dominates(node, edge.target) { total += edge.copies }
      tickets.push(total)
    }
  }

  LastExits { tickets }
}

// Returns the edges that can be a node's last exit. The end has none, and any other node has some.
pub fn LastExits.candidates(self, overlaps: Overlaps, node: Size) -> List<Edge> {
  var found = List<Edge>(), before: u32 = 0
  for at in overlaps.offsets[node]..overlaps.offsets[node + 1] {
    if @tickets[at] > before { found.push(overlaps.edges[at]) }
    before = @tickets[at]
  }

  found
}

// Draws a tree by Wilson's algorithm, which makes each as likely as the product of its edges'
// copies. Returns the position in `overlaps.edges` of each node's last exit, and none for the end.
pub fn LastExits.draw<E>(self, overlaps: Overlaps, below: fn(Int) -> Int fails E) -> List<u32?>
    fails E {
  var chosen = List<u32?>.filled(overlaps.node_count(), none)
  var is_in_tree = List.filled(overlaps.node_count(), false)
  is_in_tree[overlaps.end] = true
  for first in 0..overlaps.node_count() {
    // Wander until the tree is met. Choosing again at a node erases the loop that led back to it.
    var node = first
    while not is_in_tree[node] {
      exit = @draw_exit(overlaps, node, below)
      chosen[node] = u32(exit)
      node = overlaps.edges[exit].target
    }

    node = first
    while not is_in_tree[node] {
      is_in_tree[node] = true
      node = overlaps.edges[chosen[node] else panic("the walk left this node")].target
    }
  }

  chosen
}

fn LastExits.draw_exit<E>(
  self,
  overlaps: Overlaps,
  node: Size,
  below: fn(Int) -> Int fails E,
) -> Int fails E {
  first = Int(overlaps.offsets[node])
  totals = @tickets[first..overlaps.offsets[node + 1]]
  if totals.size == 1 { return first }
  ticket = below(totals[totals.size - 1])
  first + totals.partition_point(total => total <= ticket)
}
