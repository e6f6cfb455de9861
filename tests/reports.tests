// Runs motif tests from seed 1, and writes their rows as text.

import fragments { MotifReport, MotifRow, Shuffler }
import random

// Tests the words of `motifs`.
pub fn tested(shuffler: Shuffler<u8>, motifs: Str, rounds: Int = 99) -> MotifReport<u8> {
  var rng = random.new(1)
  shuffler.test_motifs(motifs.words().map(word => copy word.bytes), rounds, edit rng)
}

pub fn surveyed(
  shuffler: Shuffler<u8>,
  size: Int,
  rounds: Int = 99,
  least_count: Int = 0,
) -> MotifReport<u8> {
  var rng = random.new(1)
  shuffler.survey(size, rounds, edit rng, least_count)
}

pub fn figures<T: Owned>(row: MotifRow<T>) -> Text {
  "{row.count}, {row.mean}, {row.lowest}, {row.highest}, {row.p_more}, {row.p_less}, "
    + "{row.adjusted_p}"
}

// Returns each row's motif and figures.
pub fn letter_rows(report: MotifReport<u8>) -> List<Text> {
  report.rows().map(row => "{row.motif.utf8_lossy()}: {figures(row)}")
}

pub fn event_rows(report: MotifReport<Text>) -> List<Text> {
  report.rows().map(row => "{row.motif.join(" ")}: {figures(row)}")
}
