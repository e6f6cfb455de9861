// Works out the exact chance of each result of a draw, by trying every answer to each of its
// requests for a random number.

import fragments { OnlyOriginal, Shuffler }

pub type TapeEnded { choices: Int }

// The answers for one run of a draw.
pub type Tape { answers: List<Int>, used: Size = 0 }

pub fn Tape.below(edit self, choices: Int) -> Int {
  @used += 1
  @answers.get(@used - 1) else fail TapeEnded { choices }
}

// A draw may wander for any number of steps, so runs that are less likely than this are dropped.
const negligible = 0.000_001

pub fn of(draw: fn(edit Tape) -> List<u8> fails TapeEnded) -> Map<List<u8>, F64> {
  var found = Map<List<u8>, F64>(), runs: List<(List<Int>, F64)> = [([], 1.0)]
  while runs.pop() is some((answers, chance)) {
    var tape = Tape { answers }
    word = draw(edit tape) catch TapeEnded { choices } {
      if chance < negligible { continue }
      for answer in 0..choices { runs.push((answers + [answer], chance / F64(choices))) }
      continue
    }

    found.get_or_insert(word, 0.0) += chance
  }

  found
}

// Returns true if only these words were found, with these chances. No word may get more than its
// share, and all that it may lack is the little that was dropped.
pub fn agree(found: Map<List<u8>, F64>, shares: Map<List<u8>, F64>) -> Bool {
  found.keys().sorted() == shares.keys().sorted()
    and found.all((word, chance) => 0.999 < chance / shares[word] < 1.000_000_001)
}

pub fn of_draw(shuffler: Shuffler<u8>) -> Map<List<u8>, F64> {
  of((edit tape) => {
    shuffler.draw_with(n => tape.below(n)) catch OnlyOriginal(_) { panic("there are no others") }
  })
}

pub fn are(shuffler: Shuffler<u8>, shares: Map<List<u8>, F64>) -> Bool {
  agree(of_draw(shuffler), shares)
}

pub fn is_uniform_over(shuffler: Shuffler<u8>, words: [List<u8>]) -> Bool {
  are(shuffler, Map.of(words, word => (word, 1.0 / F64(words.size))))
}
