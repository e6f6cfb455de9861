// What one call of `count` may still use. It's all worked out from sizes, and never measured, so
// the same count is refused on every machine.

// A number of steps. A step is one multiplication and addition of the dense elimination, and the
// rest of the work is priced by how long it takes next to that.
pub type Limit = Int where it >= 0

pub const default_limit = 1_000_000_000_000

// The memory that the default limit allows, or any lower one. A higher one allows more, in
// proportion.
const default_bytes = 2_000_000_000

// The count would take more than the limit allows.
pub data OutOfReach { limit: Limit }

OutOfReach is Shown {
  fn text(self) -> Text {
    "the count would take too much work for a limit of {@limit} steps; drawing still works, and "
      + "the limit can be raised"
  }
}

// The most bytes of plans that wait at once. A million symbols never make so many.
const room_for_plans = 500_000_000

pub type CountBudget { pub readonly limit: Limit?, spent: i128, most_bytes: i128, kept_bytes: Int }

// Tests pass fewer `bytes`, to reach the end of the memory without using gigabytes.
pub fn CountBudget.new(limit: Limit?, bytes: Size = default_bytes) -> CountBudget {
  steps = if limit is some(given) and given > default_limit { given } else { default_limit }
  CountBudget { limit, spent: 0, most_bytes: i128(bytes) * steps / default_limit, kept_bytes: 0 }
}

// Pays for work before it's done.
pub fn CountBudget.spend(edit self, steps: i128) fails OutOfReach {
  claim @spent == old @spent + steps
  claim fails == (@limit is some(limit) and @spent > limit)

  @spent += steps
  if @limit is some(limit) and @spent > limit { fail OutOfReach { limit } }
}

// Fails if there's no room for so many bytes. A count uses its memory again, so it spends none.
pub fn CountBudget.check_room(self, bytes: i128) fails OutOfReach {
  if @limit is some(limit) and bytes > @most_bytes { fail OutOfReach { limit } }
}

// Says whether a plan should wait until the whole count is paid for, so that a refusal comes before
// the slow part. It needn't if there's no limit, and can't once the room is used up. That changes
// how soon an answer comes, and never what it is.
pub fn CountBudget.keeps(edit self, bytes: Int) -> Bool {
  if @limit is none or bytes > room_for_plans - @kept_bytes { return false }
  @kept_bytes += bytes
  true
}
