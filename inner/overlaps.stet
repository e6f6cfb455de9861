// The graph of overlapping fragments. For a length of k, each fragment of k - 1 symbols is a node,
// and each fragment of k symbols is an edge from its first k - 1 symbols to its last k - 1. A
// sequence is a route through that graph, and the routes that use the same edges as often are its
// shuffles.

import ./labels

// One distinct fragment, which starts with `symbol` and occurs `copies` times.
pub data Edge { source: u32, target: u32, symbol: u32, copies: u32 }

// The edges are in order of their sources, and those of node n start at `offsets[n]`. Every route
// leads from `start` to `end`.
pub data Overlaps { edges: List<Edge>, offsets: List<u32>, start: Size, end: Size }

pub fn Overlaps.of_line(symbols: [u32], length: Size) -> Overlaps {
  require 1 <= length <= symbols.size

  nodes = labels.of_fragments(symbols, length - 1)
  steps = nodes.at.size - 1
  edges = distinct_edges(symbols[..steps], nodes.at)
  offsets = offsets_of(edges, nodes.count)
  Overlaps { edges, offsets, start: nodes.at[0], end: nodes.at[steps] }
}

// A ring's routes could start anywhere. These start and end at a node with the most kinds of exit.
pub fn Overlaps.of_ring(symbols: [u32], length: Size) -> Overlaps {
  require 1 <= length <= symbols.size

  unrolled = Overlaps.of_line(symbols.list() + symbols[..length - 1].list(), length)
  var hub = 0
  for node in 1..unrolled.node_count() {
    if unrolled.exits(node).size > unrolled.exits(hub).size { hub = node }
  }

  Overlaps { ..unrolled, start: hub, end: hub }
}

// Returns the edges of the route that visits `nodes`, and writes one of `symbols` at each step.
fn distinct_edges(symbols: [u32], nodes: [u32]) -> List<Edge> {
  require nodes.size == symbols.size + 1

  var edges = List<Edge>()
  for at, label in labels.of_pairs(symbols, nodes[1..]).at {
    if label == edges.size {
      edges.push(Edge { source: nodes[at], target: nodes[at + 1], symbol: symbols[at], copies: 0 })
    }

    edges[label].copies += 1
  }

  edges.sort_by_int(edge => edge.source)
  edges
}

fn offsets_of(edges: [Edge], node_count: Size) -> List<u32> {
  var offsets = List.filled(node_count + 1, u32(0))
  for edge in edges { offsets[edge.source + 1] += 1 }
  for node in 0..node_count { offsets[node + 1] += offsets[node] }
  offsets
}

pub fn Overlaps.node_count(self) -> Size { @offsets.size - 1 }

// Returns the distinct edges that leave a node.
pub fn Overlaps.exits(self, node: Size) -> [Edge] { @edges[@offsets[node]..@offsets[node + 1]] }

// Returns how many times a route leaves a node.
pub fn Overlaps.departures(self, node: Size) -> Int { @exits(node).sum(edge => Int(edge.copies)) }
