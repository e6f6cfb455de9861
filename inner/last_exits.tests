import random
import /tests/chances

fn targets(symbols: [u32], node: Size) -> List<u32> {
  overlaps = Overlaps.of_line(symbols, 2)
  LastExits.of(overlaps).candidates(overlaps, node).map(edge => edge.target)
}

test "an edge can't be last if it forces a return" {
  expect targets([0, 0, 1], 0) == [1]
  expect targets([0, 1, 0, 2], 0) == [2]
  expect targets([0, 1, 0, 2, 1, 3], 0) == [1, 2]
  expect targets([0, 1, 2, 1], 1) == []
}

test "a tree is as likely as the product of its edges' copies" {
  // 1 leads to the end, 0, once, and to 2 twice. 2 leads to the end twice, and to 1 once.
  overlaps = Overlaps.of_line([0, 1, 2, 1, 0, 2, 0, 1, 2, 0], 2)
  last_exits = LastExits.of(overlaps)
  var rng = random.new(1), seen = Map<List<u32>, Int>()
  for _ in 0..7_000 {
    tree = last_exits.draw(overlaps, n => rng.below(n))
    seen.increment(tree.filter_map(exit => overlaps.edges[try exit].target))
  }

  // Each margin is about four standard deviations.
  expect seen.size == 3
  expect (seen[[0, 0]] - 2_000).abs() < 150
  expect (seen[[0, 1]] - 1_000).abs() < 120
  expect (seen[[2, 0]] - 4_000).abs() < 170
}

test "an edge with many copies is last exactly that much more often" {
  // 1 leads to the end, 0, directly or by way of 2.
  (direct, indirect) = each((1, 5), (7, 20), (300, 70_000))
  (short, long): (List<u32>, List<u32>) = ([0, 1], [0, 1, 2])
  overlaps = Overlaps.of_line(short.repeat(direct) + long.repeat(indirect) + [0], 2)
  last_exits = LastExits.of(overlaps)
  found = chances.of((edit tape) => {
    tree = last_exits.draw(overlaps, n => tape.below(n))
    tree.filter_map(exit => u8(overlaps.edges[try exit].target))
  })

  total = F64(direct + indirect)
  expect chances.agree(found, Map.of_pairs([
    ([0, 0], F64(direct) / total),
    ([2, 0], F64(indirect) / total),
  ]))
}
