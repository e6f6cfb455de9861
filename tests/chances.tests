// Works out the exact chance of each result of a draw, by trying every answer to each of its
// requests for a random number.

import fragments { Shuffler }

type TapeEnded { choices: Int }

// A draw may wander for any number of steps, so runs that are less likely than this are dropped.
const negligible = 0.000_001

fn chances(shuffler: Shuffler<u8>) -> Map<List<u8>, F64> {
  var found = Map<List<u8>, F64>(), tapes: List<(List<Int>, F64)> = [([], 1.0)]
  while tapes.pop() is some((tape, chance)) {
    var used = 0
    word = shuffler.draw_with(choices => {
      used += 1
      tape.get(used - 1) else fail TapeEnded { choices }
    }) catch TapeEnded { choices } {
      if chance < negligible { continue }
      for answer in 0..choices { tapes.push((tape + [answer], chance / F64(choices))) }
      continue
    }

    found.get_or_insert(word, 0.0) += chance
  }

  found
}

// Returns true if a draw gives only these words, with these chances. No word may get more than its
// share, and all that it may lack is the little that was dropped.
pub fn are(shuffler: Shuffler<u8>, shares: Map<List<u8>, F64>) -> Bool {
  found = chances(shuffler)
  found.keys().sorted() == shares.keys().sorted()
    and found.all((word, chance) => 0.999 < chance / shares[word] < 1.000_000_001)
}

pub fn is_uniform_over(shuffler: Shuffler<u8>, words: [List<u8>]) -> Bool {
  are(shuffler, Map.of(words, word => (word, 1.0 / F64(words.size))))
}
