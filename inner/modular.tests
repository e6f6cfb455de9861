fn has_divisor(number: Int) -> Bool {
  for divisor in 2..=number.isqrt() {
    if number % divisor == 0 { return true }
  }

  false
}

test "the primes are those that trial division finds" {
  // 25,326,001 passes the Miller-Rabin test for 2, 3 and 5.
  var limit = each(prime_limit, 25_326_100, 2_100)
  for _ in 0..20 {
    prime = Int(prime_below(limit))
    expect not has_divisor(prime)
    for skipped in prime + 1..limit { expect has_divisor(skipped) }
    limit = prime
  }
}

test "a long sum of the largest products doesn't overflow" {
  prime = prime_below(prime_limit)
  minus_ones = List.filled(each(0, 254, 255, 256, 1_000), u32(prime - 1))
  expect dot(minus_ones, minus_ones, prime) == u64(minus_ones.size)
}

test "a number is found from its remainders, even if primes are passed over" (limbs: List<u64>) {
  number = Nat.from_limbs(limbs)
  found = reconstruct(number, prime => if prime % 3 == 1 { none } else { remainder(number, prime) })
  expect found == number
}
