// Numbers for a draw that are counted, and that can run out or go wrong.

import random
import runtime
import sim
import tasks

pub const not_random = "the numbers don't look random, so the draw gave up"
pub const out_of_range = "`below(n)` returned a number outside 0 to n - 1"

// How to answer a request for a number below n. A pattern's numbers are each taken modulo n.
pub type Answers = random(random.Rng) | lowest | highest | too_low | too_high | pattern(List<Int>)

fn Answers.below(edit self, n: Int, request: Int) -> Int {
  match edit self {
    :random(rng) => rng.below(n)
    :lowest => 0
    :highest => n - 1
    :too_low => -1
    :too_high => n
    :pattern(numbers) => numbers[request % numbers.size] % n
  }
}

pub fn seeded(seed: u64) -> Answers { :random(random.new(seed)) }

// Requests are counted from 1. `odd_one` is a request that's answered in another way, and any after
// the first `supply` fail.
pub data Numbers {
  answers: Answers,
  odd_one: (Int, Answers)? = none,
  supply: Int? = none,
  asked: Int = 0,
}

pub data RanOut { after: Int }

pub fn Numbers.below(edit self, n: Int) -> Int fails RanOut {
  @asked += 1
  if @supply is some(supply) and @asked > supply { fail RanOut { after: supply } }
  if edit @odd_one is some((request, answers)) and request == @asked {
    return answers.below(n, @asked)
  }

  @answers.below(n, @asked)
}

pub type Outcome<T: Owned> = returned(T) | panicked(Text)

// Makes a call that may panic.
pub fn outcome_of<T: Copy + Owned, E: Copy>(call: concurrent fn() -> T fails E) -> Outcome<T> {
  sim.allow_panics(1)
  value = tasks.isolated(call) catch tasks.StopReport { reason: :panic, .. } {
    return :panicked((runtime.last_stop() else panic("the call was stopped")).message)
  }

  :returned(value)
}
