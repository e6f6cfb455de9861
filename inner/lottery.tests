import random

test "each small ticket belongs to one weight" {
  weights = [2, 0, 3].map(weight => Nat.from_u64(u64(weight)))
  expect List.filled_by(5, ticket => draw(weights, _ => ticket)) == [0, 0, 2, 2, 2]
}

test "large weights are drawn in proportion" {
  // At 30, 62 and 94, the total's highest piece is 1, so that a try is often thrown away.
  shift = each(29, 30, 31, 62, 94, 200)
  weights = [1, 4].map(weight => Nat.from_u64(u64(weight)).shl(shift))
  var rng = random.new(1), firsts = 0
  for _ in 0..5_000 { firsts += Int(draw(weights, n => rng.below(n)) == 0) }
  expect (firsts - 1_000).abs() < 115  // This is four standard deviations.
}
