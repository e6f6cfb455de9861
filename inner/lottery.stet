// Draws with exact odds that are too large for an Int.

import big { Nat }
import ./luck

// Returns a position in `weights`, each as likely as its share of their total.
pub fn draw<E>(weights: [Nat], below: fn(Int) -> Int fails E) -> Int fails E {
  var total = Nat.zero()
  for weight in weights { total = total.add(weight) }

  var ticket = large_below(total, below)
  for at, weight in weights { ticket = ticket.checked_sub(weight) else return at }

  panic("a ticket is below the total")
}

// Asks for at most 32 bits at a time, and starts again if the number reaches the limit, which less
// than half do.
fn large_below<E>(limit: Nat, below: fn(Int) -> Int fails E) -> Nat fails E {
  largest = limit.checked_sub(Nat.from_u64(1)) else panic("some weight isn't 0")
  low_pieces = max(largest.bit_length() - 1, 0) / 32
  highest = largest.shr(32 * low_pieces).to_u64() else panic("at most 32 bits are left")
  for _ in 0..luck.tries {
    var bytes = List<u8>()
    bytes.put_be32(u32(below(Int(highest) + 1)))
    for _ in 0..low_pieces { bytes.put_be32(u32(below(1 << 32))) }
    number = Nat.from_bytes(bytes)
    if number.compare(limit) < 0 { return number }
  }

  luck.give_up()
}
