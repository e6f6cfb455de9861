// Checks draws that wander for hundreds of millions of steps.

import fragments { Shuffler }
import random
import ./helpers/checks { Mismatch }

// The numbers are random, so it mustn't give up. The recorded figures are those of the last version
// that never did.
fn check_lingering() {
  out = List.filled_by(2_000, at => at)
  stay = out[1_000..1_002].repeat(500_000)
  symbols = out[..1_000].list() + stay + out[1_002..].list() + [0] + out.reversed()
  var rng = random.new(1), asked = 0, checksum = 0
  shuffled = Shuffler<Int>.new(symbols, 2).draw_with(n => {
    asked += 1
    rng.below(n)
  })

  for at, symbol in shuffled { checksum += at * symbol }
  if (shuffled.size, asked, checksum) != (1_003_999, 200_646_906, 504_307_586_491_841) {
    fail Mismatch { what: "the draw took {asked} numbers, and its checksum is {checksum}" }
  }
}

fn main() { check_lingering() }
