// Arithmetic modulo primes of 28 bits, which are small enough that a u64 holds the sum of 256
// products.

import big { Nat }

const prime_bits = 28
pub const prime_limit = 1 << prime_bits

pub type Modulus = u64 where 2 <= it < prime_limit

// Returns the largest prime below `limit`.
pub fn prime_below(limit: Int) -> Modulus {
  require limit <= prime_limit

  for candidate in reverse 11..limit {
    if is_prime(u64(candidate)) { return u64(candidate) }
  }

  panic("no determinant that can be worked out needs all 14 million primes")
}

// The Miller-Rabin test, which these bases make exact below 3.2 billion.
fn is_prime(number: Modulus) -> Bool {
  bases: [u64; 4] = [2, 3, 5, 7]
  bases.all(base => number % base != 0) and bases.all(base => is_probable_prime(number, base))
}

fn is_probable_prime(number: Modulus, base: u64) -> Bool {
  twos = (number - 1).trailing_zeros()
  var value = power(base, (number - 1) >> twos, number)
  if value == 1 { return true }
  for _ in 0..twos {
    if value == number - 1 { return true }
    value = value * value % number
  }

  false
}

fn power(base: u64, exponent: u64, modulus: Modulus) -> u64 {
  var value: u64 = 1, square = base % modulus, rest = exponent
  while rest > 0 {
    if rest % 2 == 1 { value = value * square % modulus }
    square = square * square % modulus
    rest /= 2
  }

  value
}

// Returns what to multiply by to divide by `value`, or none if that's a multiple of the prime.
pub fn inverse(value: u64, prime: Modulus) -> u64? {
  if value % prime == 0 { none } else { power(value, prime - 2, prime) }
}

// Returns the sum of each `a[i] * b[i]`, modulo the prime. Each item has to be below the prime.
pub simd fn dot(a: [u32], b: [u32], prime: Modulus) -> u64 {
  require a.size == b.size

  var total: u64 = 0
  for start in 0..a.size by 255 {
    for at in start..min(start + 255, a.size) { total = total +% u64(a[at]) * u64(b[at]) }
    total %= prime
  }

  total
}

// Finds a number that's at most `bound` from its remainders, by the Chinese remainder theorem.
// `remainder_by` may return none to pass over a prime.
pub fn reconstruct(bound: Nat, remainder_by: fn(Modulus) -> u64?) -> Nat {
  var value = Nat.zero(), modulus = Nat.from_u64(1), limit = prime_limit
  while modulus.compare(bound) <= 0 {
    decreases limit

    prime = prime_below(limit)
    limit = Int(prime)
    wanted = remainder_by(prime) else continue
    scale = inverse(remainder(modulus, prime), prime) else panic("the primes are distinct")
    steps = (wanted + prime - remainder(value, prime)) * scale % prime
    value = value.add(modulus.mul(Nat.from_u64(steps)))
    modulus = modulus.mul(Nat.from_u64(prime))
  }

  value
}

// Returns about how many primes `reconstruct` uses.
pub fn primes_for(bound: Nat) -> Int { bound.bit_length() / prime_bits + 1 }

pub fn remainder(number: Nat, modulus: Modulus) -> u64 {
  var rest: u64 = 0
  for limb in reverse number.limbs {
    rest = ((rest << 32) | (limb >> 32)) % modulus
    rest = ((rest << 32) | (limb & 0xffff_ffff)) % modulus
  }

  rest
}
