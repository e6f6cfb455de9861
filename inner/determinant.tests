import big { Integer }
import random

fn unlimited(rows: [Row]) -> Nat {
  var budget = Budget.new(none)
  of(rows, edit budget)
}

// Bareiss's elimination, on a full matrix of large numbers.
fn plain_determinant(rows: [Row]) -> Nat {
  var matrix = List.filled(rows.size, List.filled(rows.size, Integer.from_int(0)))
  for at, row in rows {
    matrix[at][at] = Integer.from_int(row.diagonal)
    for link in row.links {
      matrix[at][link.column] = matrix[at][link.column].sub_int(link.weight)
    }
  }

  var previous = Integer.from_int(1)
  for k in 0..rows.size {
    for i in k + 1..rows.size {
      for j in k + 1..rows.size {
        cross = matrix[i][j].mul(matrix[k][k]).sub(matrix[i][k].mul(matrix[k][j]))
        matrix[i][j] = (cross.div_rem_floor(previous) else panic("a pivot is zero")).quotient
      }
    }

    previous = matrix[k][k]
  }

  previous.magnitude
}

test "the determinant is the one that plain elimination finds" (seed: u32) {
  var rng = random.new(seed)
  size = rng.between(0, 30)
  most_links = rng.between(1, 6)

  // An edge can have more copies than the primes are large.
  heaviest = each(1_000, 2 * modular.prime_limit)
  rows = List.filled_by(size, _ => {
    links = List.filled_by(rng.between(1, most_links), _ => {
      Link { column: u32(rng.below(size)), weight: u32(rng.between(1, heaviest)) }
    })

    Row { diagonal: u32(links.sum(link => link.weight) + rng.between(1, 3)), links }
  })

  expect unlimited(rows) == plain_determinant(rows)
}

test "a complete graph has as many trees as Cayley's formula says" {
  size = 40
  rows = List.filled_by(size, _ => {
    links = List.filled_by(size, column => Link { column: u32(column), weight: 1 })
    Row { diagonal: u32(size + 1), links }
  })

  expect unlimited(rows) == Nat.from_u64(41).pow(39)
}

test "a prime that divides a pivot is passed over" {
  prime = u32(modular.prime_below(modular.prime_limit))
  sparse = [Row { diagonal: prime, links: [] }]
  dense = [
    Row { diagonal: prime, links: [Link { column: 1, weight: 1 }] },
    Row { diagonal: 2, links: [Link { column: 0, weight: 1 }] },
  ]

  expect unlimited(sparse) == Nat.from_u64(prime)
    and unlimited(dense) == Nat.from_u64(2 * u64(prime) - 1)
}
