import fragments { max_symbols }
import random
import /tests/chances
import /tests/graphs
import /tests/stubs { Numbers }

fn targets(symbols: [u32], node: Size) -> List<u32> {
  overlaps = graphs.of_line(symbols, 2)
  LastExits.of(overlaps).candidates(overlaps, node).map(edge => edge.target)
}

test "an edge can't be last if it forces a return" {
  expect targets([0, 0, 1], 0) == [1]
  expect targets([0, 1, 0, 2], 0) == [2]
  expect targets([0, 1, 0, 2, 1, 3], 0) == [1, 2]
  expect targets([0, 1, 2, 1], 1) == []
}

test "a tree is as likely as the product of its edges' copies" {
  // 1 leads to the end, 0, once, and to 2 twice. 2 leads to the end twice, and to 1 once.
  overlaps = graphs.of_line([0, 1, 2, 1, 0, 2, 0, 1, 2, 0], 2)
  last_exits = LastExits.of(overlaps)
  var rng = random.new(1), seen = Map<List<u32>, Int>()
  for _ in 0..7_000 {
    tree = last_exits.draw(overlaps, n => rng.below(n))
    seen.increment(tree.filter_map(exit => overlaps.edges[try exit].target))
  }

  // Each margin is about four standard deviations.
  expect seen.size == 3
  expect (seen[[0, 0]] - 2_000).abs() < 150
  expect (seen[[0, 1]] - 1_000).abs() < 120
  expect (seen[[2, 0]] - 4_000).abs() < 170
}

test "an edge with many copies is last exactly that much more often" {
  // 1 leads to the end, 0, directly or by way of 2.
  (direct, indirect) = each((1, 5), (7, 20), (300, 70_000))
  (short, long): (List<u32>, List<u32>) = ([0, 1], [0, 1, 2])
  overlaps = graphs.of_line(short.repeat(direct) + long.repeat(indirect) + [0], 2)
  last_exits = LastExits.of(overlaps)
  found = chances.of((edit tape) => {
    tree = last_exits.draw(overlaps, n => tape.below(n))
    tree.filter_map(exit => u8(overlaps.edges[try exit].target))
  })

  total = F64(direct + indirect)
  expect chances.agree(found, Map.of_pairs([
    ([0, 0], F64(direct) / total),
    ([2, 0], F64(indirect) / total),
  ]))
}

// Works out, a step at a time, the highest chance that a random walk from some node hasn't reached
// the end by the end of a try.
fn LastExits.failed_try_chance(self, overlaps: Overlaps) -> F64 {
  exits = List.filled_by(overlaps.node_count(), node => @candidates(overlaps, node))
  var still_out = List.filled_by(exits.size, node => if node == overlaps.end { 0.0 } else { 1.0 })
  for _ in 0..@steps_per_try {
    still_out = exits.map(edges => {
      if edges.is_empty() { return 0.0 }
      edges.sum(edge => F64(edge.copies) * still_out[edge.target])
        / edges.sum(edge => F64(edge.copies))
    })
  }

  still_out.max_by(chance => chance) else panic("a graph has a node")
}

// A draw has at most one walk for each symbol, and one ticket for its laps.
fn seldom_gives_up(overlaps: Overlaps) -> Bool {
  per_walk = LastExits.of(overlaps).failed_try_chance(overlaps).powi(luck.tries)
  per_ticket = F64(2).powi(-luck.tries)
  F64(max_symbols) * per_walk + per_ticket < F64(2).powi(-100)
}

test "random numbers give up with a chance below 1 in 2^100, in a line or a ring" (seed: u64) {
  var rng = random.new(seed)
  (kinds, length) = (rng.between(2, 8), rng.between(2, 3))
  symbols = List.filled_by(rng.between(3, 24), _ => u32(rng.below(kinds)))
  expect seldom_gives_up(graphs.of_line(symbols, length))
  expect seldom_gives_up(graphs.of_line(symbols + symbols[..length - 1].list(), length).at_hub())
}

test "they do so too in the shapes whose walks are longest" {
  // Go out round a loop, linger half way, and come back.
  (size, stay) = each((3, 0), (30, 0), (4, 200), (12, 100))
  out = List.filled_by(size, at => u32(at))
  lingering = out[size / 2..size / 2 + 2].repeat(stay)
  symbols = out[..size / 2].list() + lingering + out[size / 2..].list() + [0] + out.reversed()
  expect seldom_gives_up(graphs.of_line(symbols, 2))
}

test "a walk gets every step of every try" {
  // 1 and 2 lead to each other for a ticket of 0, and to the end, 0, for a ticket of 1.
  overlaps = graphs.of_line([0, 1, 2, 1, 0, 2, 0], 2)
  last_exits = LastExits.of(overlaps)
  steps = luck.tries * last_exits.steps_per_try
  var numbers = Numbers { answers: :lowest, odd_one: (steps, :highest) }
  _ = last_exits.draw(overlaps, n => numbers.below(n))
  expect numbers.asked >= steps
}
