import big { Integer }
import random
import ./count_budget { Limit, OutOfReach, default_limit }

fn unlimited(rows: [Row]) -> Nat {
  var budget = CountBudget.new(none), product = Product.one()
  product.add(rows, edit budget)
  product.value()
}

// Bareiss's elimination, on a full matrix of large numbers.
fn plain_determinant(rows: [Row]) -> Nat {
  var matrix = List.filled(rows.size, List.filled(rows.size, Integer.from_int(0)))
  for at, row in rows {
    matrix[at][at] = Integer.from_int(row.diagonal)
    for link in row.links {
      matrix[at][link.column] = matrix[at][link.column].sub_int(link.weight)
    }
  }

  var previous = Integer.from_int(1)
  for k in 0..rows.size {
    for i in k + 1..rows.size {
      for j in k + 1..rows.size {
        cross = matrix[i][j].mul(matrix[k][k]).sub(matrix[i][k].mul(matrix[k][j]))
        matrix[i][j] = (cross.div_rem_floor(previous) else panic("a pivot is zero")).quotient
      }
    }

    previous = matrix[k][k]
  }

  previous.magnitude
}

test "the determinant is the one that plain elimination finds" (seed: u32) {
  var rng = random.new(seed)
  size = rng.between(0, 30)
  most_links = rng.between(1, 6)

  // An edge can have more copies than the primes are large.
  heaviest = each(1_000, 2 * modular.prime_limit)
  rows = List.filled_by(size, _ => {
    links = List.filled_by(rng.between(1, most_links), _ => {
      Link { column: u32(rng.below(size)), weight: u32(rng.between(1, heaviest)) }
    })

    Row { diagonal: u32(links.sum(link => link.weight) + rng.between(1, 3)), links }
  })

  expect unlimited(rows) == plain_determinant(rows)
}

fn complete(size: Size) -> List<Row> {
  List.filled_by(size, _ => {
    links = List.filled_by(size, column => Link { column: u32(column), weight: 1 })
    Row { diagonal: u32(size + 1), links }
  })
}

test "a complete graph has as many trees as Cayley's formula says" {
  expect unlimited(complete(40)) == Nat.from_u64(41).pow(39)
}

test "a matrix of over 100 rows is paid for, and any other is free" {
  var nothing = CountBudget.new(0), product = Product.one()
  product.add(complete(100), edit nothing)
  expect not product.is_waiting()
  expect product.add(complete(101), edit nothing) fails OutOfReach { limit: 0 }
}

// Each row is linked to the next, and to the one that `other` gives.
fn linked(size: Size, other: fn(Int) -> Int) -> List<Row> {
  List.filled_by(size, at => {
    links = [(at + 1) % size, other(at)].map(column => Link { column: u32(column), weight: 1 })
    Row { diagonal: 3, links }
  })
}

test "a plan that fills in is refused for its memory, and one as large that stays sparse isn't" {
  var rng = random.new(1), product = Product.one()
  var budget = CountBudget.new(default_limit, bytes: 5_000 * entry_bytes)
  for _ in 0..10 {
    product.add(linked(1_000, at => (at + 999) % 1_000), edit budget)
  }

  tangled = linked(1_000, _ => rng.below(1_000))
  expect product.add(tangled, edit budget) fails OutOfReach { limit: default_limit }
}

test "a large matrix waits if there's a limit and room, and the product is the same either way" {
  limit: Limit? = each(none, Int.max_value())
  is_full = each(false, true)
  var budget = CountBudget.new(limit), product = Product.one()
  while is_full and budget.keeps(10_000) {}
  for size in [101, 3, 120] { product.add(complete(size), edit budget) }
  expect product.is_waiting() == (limit is not none and not is_full)
  expect product.value() == Nat.from_u64(102).pow(100).mul(Nat.from_u64(121).pow(119).shl(4))
}

test "a prime that divides a pivot is passed over" {
  prime = u32(modular.prime_below(modular.prime_limit))
  sparse = [Row { diagonal: prime, links: [] }]
  dense = [
    Row { diagonal: prime, links: [Link { column: 1, weight: 1 }] },
    Row { diagonal: 2, links: [Link { column: 0, weight: 1 }] },
  ]

  expect unlimited(sparse) == Nat.from_u64(prime)
    and unlimited(dense) == Nat.from_u64(2 * u64(prime) - 1)
}
