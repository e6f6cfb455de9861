// Large products of small numbers.

import big { Nat }

// Multiplies factors in pairs of about the same size, which is far faster than one at a time.
pub fn product(take factors: List<Nat>) -> Nat {
  var level = take factors
  while level.size > 1 {
    decreases level.size

    level = level.chunks(2).map(pair => if pair.size == 2 { pair[0].mul(pair[1]) } else { pair[0] })
  }

  level.pop() else Nat.from_u64(1)
}

pub data Fraction { numerator: Nat, denominator: Nat }

// Returns the product with a number, which the caller knows to be whole.
pub fn Fraction.times(self, number: Nat) -> Nat {
  division = number.mul(@numerator).div_rem(@denominator) else panic("a denominator is never 0")
  if not division.remainder.is_zero() { panic("the product is a whole number") }
  division.quotient
}

// A product of small numbers and of multinomials. It's kept as the exponents of numbers and of
// factorials, so that whatever cancels is never multiplied out.
pub type Factored { numbers: Map<Int, Int>, factorials: Map<Int, Int> }

pub fn Factored.one() -> Factored { Factored { numbers: Map(), factorials: Map() } }

pub fn Factored.scale(edit self, number: Size) {
  require number >= 1

  if number > 1 { @numbers.increment(number) }
}

// Multiplies by the number of ways to put things in a row, with `copies[i]` of kind i.
pub fn Factored.scale_by_orders(edit self, copies: [Int]) {
  if copies.size <= 1 { return }
  @factorials.get_or_insert(copies.sum(), 0) += 1
  for count in copies { @factorials.get_or_insert(count, 0) -= 1 }
}

pub fn Factored.value(self) -> Nat {
  var powers = List<Nat>()
  for base, exponent in @prime_exponents() {
    if exponent != 0 { powers.push(Nat.from_u64(u64(base)).pow(exponent)) }
  }

  product(powers)
}

// Returns each prime's exponent at that prime's position, and 0 at any other.
fn Factored.prime_exponents(self) -> List<Int> {
  largest = (@numbers.keys() + @factorials.keys()).max() else 1
  var exponents = List.filled(largest + 1, 0), factorials_above = 0
  for number in reverse 2..=largest {
    factorials_above += @factorials.get(number) else 0
    exponents[number] = factorials_above
  }

  for number, exponent in @numbers { exponents[number] += exponent }

  // Each number that isn't prime hands its exponent down to two of its factors.
  var divisors = List.filled(largest + 1, u32(0))
  for divisor in 2..=largest.isqrt() {
    if divisors[divisor] != 0 { continue }
    for multiple in divisor * divisor..=largest by divisor { divisors[multiple] = u32(divisor) }
  }

  for number in reverse 2..=largest {
    divisor = divisors[number]
    if divisor == 0 { continue }
    exponent = replace(edit exponents[number], 0)
    exponents[divisor] += exponent
    exponents[number / divisor] += exponent
  }

  exponents
}
