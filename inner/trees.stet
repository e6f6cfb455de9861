// Counts the trees of last exits by the matrix-tree theorem, with each copy of an edge counted
// separately. Most of a large graph offers no choice, so that's left out of the matrices.

import big { Nat }
import graph { Graph }
import ./count_budget { CountBudget }
import ./determinant { Link, Product, Row }
import ./last_exits { LastExits }
import ./overlaps { Edge, Overlaps }
import ./products { Factored }

// About how much memory the lists below take together, for each fork and each of its candidates.
const fork_bytes = 130
const candidate_bytes = 30

// A count that has been paid for, and so can't be refused.
pub type Trees { determinants: Product, forced: Factored }

// Returns true if some of the work has been put off.
pub fn Trees.is_waiting(self) -> Bool { @determinants.is_waiting() }

pub fn Trees.count(take self) -> Nat {
  Trees { determinants, forced } = take self
  determinants.value().mul(forced.value())
}

pub fn Trees.of(overlaps: Overlaps, last_exits: LastExits, edit budget: CountBudget) -> Trees {
  // `leads_to` has the next node wherever there's one candidate, and else the node itself.
  var leads_to = List.filled_by(overlaps.node_count(), node => u32(node))
  var forks = Map<u32, List<Edge>>(), forced = Factored.one(), bytes = 0
  for node in 0..overlaps.node_count() {
    candidates = last_exits.candidates(overlaps, node)
    if candidates.size == 1 {
      leads_to[node] = candidates[0].target
      forced.scale(candidates[0].copies)
    } else if candidates.size > 1 {
      bytes += fork_bytes + candidates.size * candidate_bytes
      budget.check_room(bytes)
      forks[u32(node)] = candidates
    }
  }

  rows = forks.map((_, candidates) => {
    // A link to the end, which is no fork, counts only on the diagonal.
    links = candidates.filter_map(edge => {
      fork = try forks.position(skip_forced(edit leads_to, edge.target))
      Link { column: u32(fork), weight: edge.copies }
    })

    Row { diagonal: u32(candidates.sum(edge => edge.copies)), links }
  })

  Trees { determinants: block_determinants(rows, edit budget), forced }
}

// Returns the fork or the end that a node leads to, and shortens the way there for later calls.
fn skip_forced(edit leads_to: [u32], first: u32) -> u32 {
  var node = first
  while leads_to[node] != node {
    leads_to[node] = leads_to[leads_to[node]]
    node = leads_to[node]
  }

  node
}

// A determinant is the product of those of the matrix's strongly connected blocks.
fn block_determinants(rows: [Row], edit budget: CountBudget) -> Product {
  blocks = Graph
    .of(rows, (edit links, row) => {
      for link in row.links { links.add(link.column) }
    })
    .strongly_connected_components()

  var places = List.filled(rows.size, u32(0)), product = Product.one()
  for block in 0..blocks.count {
    members = blocks.members(block)
    for place, member in members { places[member] = u32(place) }
    block_rows = members.map(member => {
      inside = rows[member].links.filter(link => blocks.labels[link.column] == block)
      links = inside.map(link => Link { ..link, column: places[link.column] })
      Row { diagonal: rows[member].diagonal, links }
    })

    product.add(block_rows, edit budget)
  }

  product
}
