import random

test "each small ticket belongs to one weight" {
  weights = [2, 0, 3].map(weight => Nat.from_u64(u64(weight)))
  expect List.filled_by(5, ticket => draw(weights, _ => ticket)) == [0, 0, 2, 2, 2]
}

test "large weights are drawn in proportion" {
  // At 30, 62 and 94, the total's highest piece is 1, so that a try is often thrown away.
  shift = each(29, 30, 31, 62, 94, 200)
  weights = [1, 4].map(weight => Nat.from_u64(u64(weight)).shl(shift))
  var rng = random.new(1), firsts = 0
  for _ in 0..5_000 { firsts += Int(draw(weights, n => rng.below(n)) == 0) }
  expect (firsts - 1_000).abs() < 115  // This is four standard deviations.
}

// Answers the requests in turn. Returns the winner, and the limit of each request.
fn scripted(weights: [u64], answers: [Int]) -> (Int, List<Int>) {
  var limits = List<Int>()
  winner = draw(weights.map(weight => Nat.from_u64(weight)), n => {
    limits.push(n)
    answers[limits.size - 1]
  })

  (winner, limits)
}

test "a large ticket is drawn from whole pieces, and again if it's just past the last" {
  piece = 1 << 32
  weights = [u64(piece), u64(piece + 1)]
  expect scripted(weights, [0, piece - 1]) == (0, [3, piece])
  expect scripted(weights, [1, 0]) == (1, [3, piece])
  expect scripted(weights, [2, 0]) == (1, [3, piece])
  expect scripted(weights, [2, 1, 0, 0]) == (0, [3, piece, 3, piece])
}

test "a ticket gets every one of its tries" {
  piece = 1 << 32
  misses: List<Int> = [2, 1]
  answers = misses.repeat(luck.tries - 1) + [2, 0]
  expect scripted([u64(piece), u64(piece + 1)], answers).0 == 1
}
