// Counts any number of named motifs in one pass over a sequence, by the Aho-Corasick algorithm.

import ./motif_budget { MotifBudget, TooLarge }
import ./motif_prices as prices
import ./tally { Tally }

// This is 4 MB. A larger table would be slow to fill, and to read.
const default_table_size = 1 << 20

// A node stands for the start of some motif, and node 0 for nothing yet. `fallback` is the longest
// other node that it ends in, and `motif` is the longest whole motif that it ends in.
type Node { fallback: u32, motif: u32? }

// `numbers` has a number for each motif that was named, and equal motifs share one. `endings` has,
// for each number, the longest other motif that it ends in.
//
// `steps` has the node after each label, for as many of the shortest nodes as fit. A pass spends
// most of its time at those, and searching for each step would slow it down when motifs are many.
pub type Matcher {
  pub readonly numbers: List<u32>,
  nodes: List<Node> = [Node { fallback: 0, motif: none }],
  children: Map<(u32, u32), u32> = Map(),
  endings: List<u32?> = [],
  longest: Size = 0,
  label_count: Size,
  steps: List<u32> = [],
}

// Every label in a motif or a sequence has to be below `label_count`.
pub fn Matcher.new(
  motifs: [List<u32>],
  label_count: Size,
  edit budget: MotifBudget,
  table_size: Size = default_table_size,
) -> Matcher fails TooLarge {
  require every motif in motifs { motif.size > 0 }

  var matcher = Matcher { numbers: List.filled(motifs.size, u32(0)), label_count }
  var reached = List.filled(motifs.size, u32(0)), unfinished = List.filled_by(motifs.size, at => at)

  // All the motifs grow in step, since a node is made from the shorter ones that it ends in.
  while not unfinished.is_empty() {
    for at in unfinished {
      reached[at] = matcher.child(reached[at], motifs[at][matcher.longest], edit budget)
      if motifs[at].size == matcher.longest + 1 { matcher.numbers[at] = matcher.mark(reached[at]) }
    }

    matcher.longest += 1
    unfinished.retain(at => motifs[at].size > matcher.longest)
  }

  for at in 0..min(matcher.nodes.size * label_count, table_size) {
    matcher.steps.push(matcher.after(u32(at / label_count), u32(at % label_count)))
  }

  matcher
}

// Returns the node that's one symbol longer, and makes it if it's new.
fn Matcher.child(edit self, parent: u32, symbol: u32, edit budget: MotifBudget) -> u32
    fails TooLarge {
  if @children.get((parent, symbol)) is some(known) { return known }
  budget.spend(prices.matcher_node)
  fallback = if parent == 0 { 0 } else { @after(@nodes[parent].fallback, symbol) }
  node = u32(@nodes.size)
  @nodes.push(Node { fallback, motif: @nodes[fallback].motif })
  @children[(parent, symbol)] = node
  node
}

// Makes a node a whole motif, if it isn't one yet, and returns its number.
fn Matcher.mark(edit self, node: u32) -> u32 {
  // A node starts with its fallback's motif, which is a shorter one that it only ends in. So it has
  // been marked already just if its motif is no longer that one.
  ending = @nodes[@nodes[node].fallback].motif
  if @nodes[node].motif is some(own) and own != ending { return own }
  number = u32(@endings.size)
  @endings.push(ending)
  @nodes[node].motif = number
  number
}

pub fn Matcher.motif_count(self) -> Size { @endings.size }

fn Matcher.after(self, node: u32, symbol: u32) -> u32 {
  var start = node
  loop {
    if @steps.get(start * @label_count + symbol) is some(next) { return next }
    if @children.get((start, symbol)) is some(next) { return next }
    if start == 0 { return 0 }
    start = @nodes[start].fallback
  }
}

// Counts each motif into an empty tally. No motif may be longer than a ring.
pub fn Matcher.count(self, symbols: [u32], circular: Bool, edit tally: Tally) {
  var node: u32 = 0
  if circular {
    for symbol in symbols[symbols.size - @longest..] { node = @after(node, symbol) }
  }

  for symbol in symbols {
    node = @after(node, symbol)
    motif = @nodes[node].motif else continue
    if not tally.has(motif) { @list_endings(motif, edit tally) }
    tally.add(motif, 1)
  }

  // Only the longest motif was counted at each place, so each passes its count on to its ending.
  for at in reverse 0..tally.hits.size {
    hit = tally.hits[at]
    if @endings[hit.motif] is some(ending) { tally.add(ending, hit.count) }
  }
}

// Lists the motifs that one ends in, shortest first, so that every hit comes after its ending's.
fn Matcher.list_endings(self, motif: u32, edit tally: Tally) {
  var unlisted = List<u32>(), next = @endings[motif]
  while next is some(ending) and not tally.has(ending) {
    unlisted.push(ending)
    next = @endings[ending]
  }

  for ending in reverse unlisted { tally.add(ending, 0) }
}
