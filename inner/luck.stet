// Parts of a draw go on until the numbers let them stop, so numbers that aren't random could keep
// them going forever. They can't be told from bad luck, so a draw gives up only on luck that's too
// bad to expect.

// How many tries one part gets, if random numbers make each succeed at least half the time. They'd
// all fail with a chance of at most 2^-131. A draw has at most one such part for each of 2^30
// symbols, and one for a ring's laps, so it gives up with a chance below 2^-100.
pub const tries = 131

pub fn give_up() -> never { panic("the numbers don't look random, so the draw gave up") }
