type Small = Int where 1 <= it <= 40
type Few = List<Small> where it.size <= 6

fn factorial(n: Int) -> Nat {
  var total = Nat.from_u64(1)
  for factor in 1..=n { total = total.mul(Nat.from_u64(u64(factor))) }
  total
}

test "the letters of mississippi have 34,650 orders" {
  var orders = Factored.one()
  orders.scale_by_orders([1, 4, 4, 2])
  expect orders.value() == Nat.from_u64(34_650)
}

test "a factored value is the plain product" (copies: Few, numbers: Few) {
  var factored = Factored.one(), denominator = Nat.from_u64(1)
  var numerator = factorial(copies.sum(count => Int(count)))
  factored.scale_by_orders(copies.map(count => Int(count)))
  for count in copies { denominator = denominator.mul(factorial(count)) }
  for number in numbers {
    factored.scale(number)
    numerator = numerator.mul(Nat.from_u64(u64(number)))
  }

  expect factored.value().mul(denominator) == numerator
}
