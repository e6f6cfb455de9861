import /tests/graphs

test "a repeated fragment is one edge with several copies" {
  // The pairs of 0 1 2 1 2 1 are 01, 12 twice and 21 twice.
  overlaps = graphs.of_line([0, 1, 2, 1, 2, 1], 2)
  expect overlaps.node_count() == 3 and overlaps.start == 0 and overlaps.end == 1
  expect overlaps.exits(0) == [Edge { source: 0, target: 1, symbol: 0, copies: 1 }]
  expect overlaps.exits(1) == [Edge { source: 1, target: 2, symbol: 1, copies: 2 }]
  expect overlaps.exits(2) == [Edge { source: 2, target: 1, symbol: 2, copies: 2 }]
}

test "at length 1, every symbol is a loop on the one node" {
  overlaps = graphs.of_line([7, 9, 7], 1)
  expect overlaps.node_count() == 1 and overlaps.departures(0) == 3
  expect overlaps.exits(0).map(edge => (edge.symbol, edge.copies)) == [(7, 2), (9, 1)]
}

test "the last node may have no exit" {
  overlaps = graphs.of_line([4, 4, 5], 3)
  expect overlaps.departures(overlaps.start) == 1 and overlaps.departures(overlaps.end) == 0
}
