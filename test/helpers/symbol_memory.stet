// Holds a test of 300,000 named motifs to its memory limit, with any kind of symbol.

import fragments { Shuffler }
import random
import tasks
import ./checks { Mismatch }

const different_symbols = 1_000

pub fn check_memory<T: Key + Copy + Owned>(name: Str, symbol_for: fn(Int) -> T) {
  var rng = random.new(1)
  symbols = List.filled_by(10_000, _ => symbol_for(rng.below(different_symbols)))
  motifs = List.filled_by(300_000, _ => {
    List.filled_by(100, _ => symbol_for(rng.below(different_symbols)))
  })

  shuffler = Shuffler<T>.new(symbols, 1)
  is_right = tasks.isolated(limits: tasks.Limits { memory: 2_000_000_000 }, () => {
    var fresh = random.new(1)
    report = shuffler.test_motifs(motifs, 9, edit fresh)
    report.row_count() == motifs.size and List.filled_by(motifs.size, at => at).all(at => {
      row = report.row(at)
      row.motif == motifs[at] and row.count == 0 and row.adjusted_p == 1.0
    })
  }) catch tasks.StopReport(stop) {
    fail Mismatch { what: "{name}: {stop}" }
  }

  if not is_right { fail Mismatch { what: "{name}: the rows are wrong" } }
}
