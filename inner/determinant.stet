// The exact determinant of a sparse matrix, for counting trees.
//
// It's found modulo one prime after another, so that the elimination needs no large numbers. The
// order of elimination is planned once: first the rows that fill in the fewest zeros, and then the
// dense core that's left.

import big { Nat }
import ./count_budget { CountBudget }
import ./modular { Modulus }
import ./products

// A row has `diagonal` on the diagonal, and minus each link's weight in that link's column.
pub data Row { diagonal: u32, links: List<Link> }
pub data Link { column: u32, weight: u32 }

// A product of determinants. Each is paid for as it's added, but a large one may not be worked out
// until `value` is called.
pub type Product { known: List<Nat>, waiting: List<Planned> }

type Planned { rows: List<Row>, bound: Nat, plan: Plan }

pub fn Product.one() -> Product { Product { known: [], waiting: [] } }

// The rows have to be those of a graph's Laplacian, less a root that every node can reach. Then no
// pivot is zero in any order, and the product of the diagonal is a bound on the answer.
pub fn Product.add(edit self, take rows: List<Row>, edit budget: CountBudget) {
  is_free = rows.size <= most_free_rows
  bound = products.product(rows.map(row => Nat.from_u64(row.diagonal)))
  plan = if is_free {
    Plan.of(rows, (_, _) => {})
  } else {
    Plan.paid_for(rows, modular.primes_for(bound), edit budget)
  }

  planned = Planned { rows, bound, plan }
  if not is_free and budget.keeps(planned.bytes()) {
    @waiting.push(planned)
  } else {
    @known.push(planned.value())
  }
}

pub fn Product.is_waiting(self) -> Bool { not @waiting.is_empty() }

pub fn Product.value(take self) -> Nat {
  Product { known, waiting } = take self
  products.product(known + waiting.map(planned => planned.value()))
}

fn Planned.value(self) -> Nat {
  modular.reconstruct(@bound, prime => @plan.run(@rows, prime))
}

// About what a plan takes while it waits. Each row has three lists, and all lists have room to
// spare, so a link of 8 bytes and a number of 4 each cost more than that.
const planned_row_bytes = 150
const planned_link_bytes = 12
const planned_number_bytes = 8

fn Planned.bytes(self) -> Int {
  numbers = @plan.pivots.sum(pivot => pivot.columns.size) + @plan.subtracted.sum(used => used.size)
  @rows.sum(row => planned_row_bytes + planned_link_bytes * row.links.size)
    + planned_number_bytes * numbers
}

// A matrix this small takes about a microsecond for each symbol of the sequence, at worst. It's
// free, so that a sequence of few different fragments is counted however long it is.
const most_free_rows = 100

type Plan {
  pivots: List<Pivot>,
  core: List<u32>,
  // For each row, the pivots that are subtracted from it, in order.
  subtracted: List<List<u32>>,
}

// A row that's eliminated while it's sparse, and the other columns where it may not be 0 by then.
type Pivot { row: u32, columns: List<u32> }

// The entries that may not be 0, apart from the diagonal, by row and by column. `added` counts all
// that there have been, since those that are eliminated move to the plan.
type Pattern { columns_in: List<Set<u32>>, rows_in: List<Set<u32>>, added: Int }

// A step of sparse elimination takes about as long as this many steps of the dense one.
const sparse_step_cost = 32

// So does a row's inverse, and finding out that a sparse step is needed. The first is paid for each
// prime, and the second once.
const row_cost = 1_400
const planning_cost = 1_000

// An entry of a Pattern takes about a quarter of this. One that fills in to millions of entries is
// minutes from its answer anyway, and this gives it up in seconds, and in well under 1 GB.
const entry_bytes = 400

// Makes a plan, and pays for running it with each prime. Planning can itself use up a machine, so
// each part is paid for as soon as it's known.
fn Plan.paid_for(rows: [Row], primes: i128, edit budget: CountBudget) -> Plan {
  links = rows.sum(row => row.links.size)
  budget.spend(primes * (rows.size * row_cost + links * sparse_step_cost))
  plan = Plan.of(rows, (steps, entries) => {
    budget.spend(steps * (primes * sparse_step_cost + planning_cost))
    budget.check_room(i128(entries) * entry_bytes)
  })

  // Each entry of the core is a dot product, which takes about two sparse steps to start and end.
  core = i128(plan.core.size)
  budget.spend(primes * core * core * (core / 3 + 2 * sparse_step_cost))
  plan
}

// `before_pivot` is told how many sparse steps each pivot takes, and the most entries that there
// can have been after it. It may fail, to stop the planning.
fn Plan.of<E>(rows: [Row], before_pivot: fn(Int, Int) fails E) -> Plan fails E {
  var pattern = Pattern.of(rows), is_eliminated = List.filled(rows.size, false)
  var pivots = List<Pivot>(), subtracted = List.filled(rows.size, List<u32>())
  var queue = Heap.of(List.filled_by(rows.size, at => (pattern.cost(at), u32(at))), (a, b) => a < b)
  while queue.pop((a, b) => a < b) is some((cost, row)) {
    // A row is queued again whenever its cost changes, so this entry may be stale.
    if is_eliminated[row] or cost != pattern.cost(row) { continue }
    remaining = rows.size - pivots.size
    if cost > remaining * remaining / sparse_step_cost { break }

    before_pivot(cost, pattern.added + cost)
    (users, columns) = pattern.eliminate(row)
    for user in users { subtracted[user].push(u32(pivots.size)) }
    for other in users + columns { queue.push((pattern.cost(other), other), (a, b) => a < b) }
    pivots.push(Pivot { row, columns })
    is_eliminated[row] = true
  }

  core = List.filled_by(rows.size, row => u32(row)).filter(row => not is_eliminated[row])
  Plan { pivots, core, subtracted }
}

fn Pattern.of(rows: [Row]) -> Pattern {
  empty = List.filled(rows.size, Set<u32>())
  var pattern = Pattern { columns_in: empty, rows_in: empty, added: 0 }
  for at, row in rows {
    for link in row.links { pattern.add(u32(at), link.column) }
  }

  pattern
}

fn Pattern.add(edit self, row: u32, column: u32) {
  if row != column and @columns_in[row].add(column) {
    @rows_in[column].add(row)
    @added += 1
  }
}

// Returns how many entries would change if this row were eliminated next.
fn Pattern.cost(self, row: Size) -> Int { @columns_in[row].size * @rows_in[row].size }

// Removes a row and its column. Returns the rows that it's subtracted from, and its own columns.
fn Pattern.eliminate(edit self, row: u32) -> (List<u32>, List<u32>) {
  users = replace(edit @rows_in[row], Set()).into_list()
  columns = replace(edit @columns_in[row], Set()).into_list()
  for column in columns { @rows_in[column].swap_remove(row) }
  for user in users {
    @columns_in[user].swap_remove(row)
    for column in columns { @add(user, column) }
  }

  (users, columns)
}

// Returns the determinant modulo a prime, or none if the prime happens to divide a pivot.
fn Plan.run(self, rows: [Row], prime: Modulus) -> u64? {
  // `scaled` has each pivot's row so far, divided by its diagonal. `work` is zero between rows.
  var scaled = List<List<u32>>(), work = List.filled(rows.size, u64(0)), value: u64 = 1
  for pivot in @pivots {
    @reduce(rows, pivot.row, scaled, prime, edit work)
    diagonal = replace(edit work[pivot.row], 0)
    scale = try modular.inverse(diagonal, prime)
    scaled.push(pivot.columns.map(column => u32(replace(edit work[column], 0) * scale % prime)))
    value = value * diagonal % prime
  }

  var core = List<u32>()
  for row in @core {
    @reduce(rows, row, scaled, prime, edit work)
    for column in @core { core.push(u32(replace(edit work[column], 0))) }
  }

  value * (try of_dense(core, @core.size, prime)) % prime
}

// Writes a row in `work`, and subtracts the pivots from it.
fn Plan.reduce(self, rows: [Row], row: u32, scaled: [List<u32>], prime: Modulus, edit work: [u64]) {
  work[row] = u64(rows[row].diagonal) % prime
  for link in rows[row].links {
    work[link.column] = (work[link.column] + prime - u64(link.weight) % prime) % prime
  }

  for step in @subtracted[row] {
    factor = prime - replace(edit work[@pivots[step].row], 0)
    values = scaled[step]
    for at, column in @pivots[step].columns {
      work[column] = (work[column] + factor * u64(values[at])) % prime
    }
  }
}

// Factors a matrix into L and U, a row at a time. U is kept by columns, so that each entry is one
// dot product of two runs of memory.
fn of_dense(matrix: [u32], size: Size, prime: Modulus) -> u64? {
  var lower = List.filled(size, u32(0)), upper = List.filled_by(size, _ => List<u32>())
  var scales = List<u64>(), value: u64 = 1
  for row in 0..size {
    for column in 0..size {
      known = min(row, column)
      taken = modular.dot(lower[..known], upper[column][..known], prime)
      entry = (u64(matrix[row * size + column]) + prime - taken) % prime
      if column < row {
        lower[column] = u32(entry * scales[column] % prime)
      } else {
        upper[column].push(u32(entry))
      }
    }

    diagonal = u64(upper[row][row])
    scales.push(try modular.inverse(diagonal, prime))
    value = value * diagonal % prime
  }

  value
}
