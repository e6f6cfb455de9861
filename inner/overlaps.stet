// The graph of overlapping fragments. For a length of k, each fragment of k - 1 symbols is a node,
// and each fragment of k symbols is an edge from its first k - 1 symbols to its last k - 1. A
// sequence is a route through that graph, and the routes that use the same edges as often are its
// shuffles.

import ./labels { Labels }
import ./makeup { ends_in, occurrences }

// One distinct fragment, which starts with `symbol` and occurs `copies` times.
pub data Edge { source: u32, target: u32, symbol: u32, copies: u32 }

// The edges are in order of their sources, and those of node n start at `offsets[n]`. Every route
// leads from `start` to `end`.
pub data Overlaps {
  edges: List<Edge>,
  offsets: List<u32>,
  start: Size,
  end: Size,
  origin: ProofOnly<Origin>,
}

// Makes a line's graph. `nodes` labels its fragments of `length - 1` symbols.
pub fn Overlaps.of_nodes(symbols: [u32], nodes: Labels, length: Size) -> Overlaps {
  require 1 <= length <= symbols.size
  proved require labels.are_exact(nodes.at, symbols, length - 1)
  claim result.describes(symbols, length)

  spec origin = Origin { symbols, nodes: nodes.at, length }
  edges = distinct_edges(symbols, nodes.at, length)
  offsets = offsets_of(edges, nodes.count)
  Overlaps {
    edges,
    offsets,
    start: nodes.at[0],
    end: nodes.at[nodes.at.size - 1],
    origin: proof_only(origin),
  }
}

// A ring's routes could start anywhere. These start and end at a node with the most kinds of exit.
pub fn Overlaps.at_hub(take self) -> Overlaps {
  claim identical(result, Overlaps { ..old self, start: result.end, end: result.end })

  var hub = 0
  for node in 1..@node_count() {
    if @exits(node).size > @exits(hub).size { hub = node }
  }

  Overlaps { ..self, start: hub, end: hub }
}

// Returns the edges of the route that visits `nodes`, and writes one of `symbols` at each step.
fn distinct_edges(symbols: [u32], nodes: [u32], length: Size) -> List<Edge> {
  proved require Origin { symbols, nodes, length }.is_exact()
  spec origin = Origin { symbols, nodes, length }
  claim origin.has_edges(result, symbols)

  steps = nodes.size - 1
  kinds = labels.of_pairs(symbols[..steps], nodes[1..]).at
  var edges = List<Edge>()
  for at, kind in kinds {
    invariant every i in 0..steps {
      if kinds[i] < edges.size {
        edges[kinds[i]].symbol == symbols[i] and edges[kinds[i]].target == nodes[i + 1]
      }
    }

    invariant origin.has_edges(edges, symbols[..at + origin.length - 1])

    spec before = edges
    if kind == edges.size {
      edges.push(Edge { source: nodes[at], target: nodes[at + 1], symbol: symbols[at], copies: 0 })
      proof new_edge(origin, before, at, edges[kind])
    }

    spec middle = edges
    edges[kind].copies += 1
    proof one_more_copy(origin, middle, edges, at, kind)
  }

  edges.sort_by_int(edge => edge.source)
  edges
}

fn offsets_of(edges: [Edge], node_count: Size) -> List<u32> {
  var offsets = List.filled(node_count + 1, u32(0))
  for edge in edges { offsets[edge.source + 1] += 1 }
  for node in 0..node_count { offsets[node + 1] += offsets[node] }
  offsets
}

pub fn Overlaps.node_count(self) -> Size { @offsets.size - 1 }

// Returns the distinct edges that leave a node.
pub fn Overlaps.exits(self, node: Size) -> [Edge] { @edges[@offsets[node]..@offsets[node + 1]] }

// Returns how many times a route leaves a node.
pub fn Overlaps.departures(self, node: Size) -> Int { @exits(node).sum(edge => Int(edge.copies)) }

// The rest is for proofs.

// The sequence that a graph was made from, and the node at each of its positions.
pub spec data Origin { symbols: List<u32>, nodes: List<u32>, length: Int }

pub spec fn Overlaps.describes(self, symbols: [u32], length: Int) -> Bool {
  @origin.symbols == symbols
    and @origin.length == length
    and 1 <= length <= symbols.size
    and @origin.word(@start) == symbols[..length - 1]
    and @origin.word(@end) == symbols[symbols.size - length + 1..]
    and @origin.has_edges(@edges, symbols)
}

pub spec fn Overlaps.describes_ring(self, symbols: [u32], length: Int) -> Bool {
  1 <= length <= symbols.size
    and @origin.symbols == symbols + symbols[..length - 1]
    and @origin.length == length
    and @start == @end
    and @origin.has_edges(@edges, @origin.symbols)
}

// A route could be made of this many equal laps.
pub spec fn Overlaps.divides_into(self, laps: Int) -> Bool {
  laps >= 1 and every edge in @edges { edge.copies % laps == 0 }
}

spec fn Origin.is_exact(self) -> Bool {
  1 <= @length <= @symbols.size and labels.are_exact(@nodes, @symbols, @length - 1)
}

// The symbols that a node stands for.
pub spec fn Origin.word(self, node: Int) -> [u32] {
  at = @nodes.find_where(label => label == node) else return []
  if 0 <= @length - 1 <= @symbols.size - at { @symbols[at..at + @length - 1] } else { [] }
}

// The symbols that an edge stands for.
pub spec fn Origin.spell(self, edge: Edge) -> [u32] { [edge.symbol] + @word(edge.target) }

// An edge's symbols start with its source's.
pub spec fn Origin.joins(self, edge: Edge) -> Bool {
  @spell(edge).size == @length and @spell(edge)[..@length - 1] == @word(edge.source)
}

// Counts the copies of the edges that end in a fragment.
pub spec fn Origin.tally(self, edges: [Edge], fragment: [u32]) -> Int {
  edges.sum(edge => if ends_in(@spell(edge), fragment) { Int(edge.copies) } else { 0 })
}

// Wherever a fragment occurs, it's in the first node or it ends an edge.
pub spec fn Origin.has_edges(self, edges: [Edge], symbols: [u32]) -> Bool {
  0 <= @length - 1 <= symbols.size
    and (every edge in edges { @joins(edge) })
    and every fragment: List<u32> {
      if fragment.size <= @length {
        occurrences(symbols, fragment)
          == occurrences(symbols[..@length - 1], fragment) + @tally(edges, fragment)
      }
    }
}

proof fn word_at(origin: Origin, at: Int) {
  require origin.is_exact(), 0 <= at < origin.nodes.size
  claim origin.word(origin.nodes[at]) == origin.symbols[at..at + origin.length - 1]
}

proof fn new_edge(origin: Origin, edges: [Edge], at: Int, edge: Edge) {
  require origin.is_exact(), 0 <= at < origin.nodes.size - 1
  require origin.has_edges(edges, origin.symbols[..at + origin.length - 1])
  require edge.source == origin.nodes[at], edge.target == origin.nodes[at + 1]
  require edge.symbol == origin.symbols[at], edge.copies == 0
  claim origin.has_edges(edges + [edge], origin.symbols[..at + origin.length - 1])
}

proof fn one_more_copy(origin: Origin, before: [Edge], after: [Edge], at: Int, kind: Int) {
  require origin.is_exact(), 0 <= at < origin.nodes.size - 1, 0 <= kind < before.size
  require origin.has_edges(before, origin.symbols[..at + origin.length - 1])
  require before[kind].target == origin.nodes[at + 1], before[kind].symbol == origin.symbols[at]
  require after.size == before.size, after == before.with_item_at(kind, after[kind])
  require after[kind] == Edge { ..before[kind], copies: after[kind].copies },
    after[kind].copies == before[kind].copies + 1
  claim origin.has_edges(after, origin.symbols[..at + origin.length])

  word_at(origin, at + 1)
}
