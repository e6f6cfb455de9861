// A motif test's memory limit is reckoned without knowing how large a symbol is. So whatever the
// test does, large symbols may only cost it two copies of each different one more than small ones.

import fragments { MotifReport, OnlyOriginal, Shuffler }
import random
import sim

const symbol_bytes = 1_024

// Symbol 0 is the separator. A case with no motifs is a survey.
data Case { symbols: List<u8>, circular: Bool, motifs: List<List<u8>>, rounds: Int }

// The motifs may repeat, be longer than the sequence, and have symbols that it lacks.
fn random_case(edit rng: random.Rng) -> Case {
  kinds = rng.between(3, 40)
  Case {
    symbols: List.filled_by(rng.between(5, 60), _ => u8(rng.below(kinds))),
    circular: rng.below(2) == 0,
    motifs: List.filled_by(rng.below(6), _ => {
      List.filled_by(rng.between(2, 70), _ => u8(rng.between(1, kinds + 3)))
    }),
    rounds: rng.between(1, 5),
  }
}

// Counts all the bytes that the test asks for, even those that it frees again.
fn Case.bytes<T: Key + Copy + Owned>(self, symbol_for: fn(u8) -> T) -> Int {
  shuffler = Shuffler<T>.new(@symbols.map(symbol_for), 1, [symbol_for(0)], @circular)
  motifs = @motifs.map(motif => motif.map(symbol_for))
  var rng = random.new(1), report: MotifReport<T>? = none
  bytes = sim.bytes_allocated(() => {
    report = if motifs.is_empty() {
      shuffler.survey(3, @rounds, edit rng)
    } else {
      shuffler.test_motifs(motifs, @rounds, edit rng)
    }
  })

  if not motifs.is_empty() { expect report?.rows().map(row => row.motif) == motifs }
  bytes
}

test "large symbols cost a motif test at most two copies of each different one" (seed: u64) {
  var rng = random.new(seed)
  case = random_case(edit rng)
  small = case.bytes(symbol => symbol) catch OnlyOriginal(_) { return }
  different = Set.of(case.symbols + case.motifs.flat_map(motif => motif)).size
  allowed = small + 2 * different * symbol_bytes

  // An array holds its bytes in place, and a Text owns them.
  expect case.bytes(symbol => [symbol; symbol_bytes]) <= allowed
  expect case.bytes(symbol => "{symbol}".pad_start(symbol_bytes)) <= allowed
}
