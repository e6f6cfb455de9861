// Tests motifs in the benchmark's sequences of a million symbols, and checks the counts by hand.

import fragments { MotifReport, Shuffler, TestTooLarge }
import random
import /bench/sequences { seeded, separator }
import ./helpers/checks { Mismatch, check_refused, timed }

// Each test takes about 5 s, and the rest is for a slow or busy machine.
const most_time = 60s

fn counts_in(symbols: [Int], size: Size) -> Map<List<Int>, Int> {
  var counts = Map<List<Int>, Int>()
  for at in 0..=symbols.size - size { counts.increment(symbols[at..at + size]) }
  counts
}

fn check_rows(name: Str, report: MotifReport<Int>, rows: Int, symbols: [Int], size: Size) {
  if report.row_count() != rows {
    fail Mismatch { what: "{name}: there are {report.row_count()} rows" }
  }

  counts = counts_in(symbols, size)
  for row in report.rows() {
    if row.count != (counts.get(row.motif) else 0) {
      fail Mismatch { what: "{name}: {row.motif} doesn't occur {row.count} times" }
    }
  }
}

// The report has to have a row for each motif that occurs so often, and no others.
fn check_common(name: Str, report: MotifReport<Int>, symbols: [Int], size: Size, least: Int) {
  common = Set.of(counts_in(symbols, size).filter((_, count) => count >= least).keys())
  check_rows(name, report, common.size, symbols, size)
  if Set.of(report.rows().map(row => row.motif)) != common {
    fail Mismatch { what: "{name}: the wrong motifs were left" }
  }
}

fn check_too_large(name: Str, shuffler: Shuffler<Int>, size: Int, rounds: Int) {
  var rng = random.new(2)
  check_refused(name, most_time, () => {
    _ = shuffler.survey(size, rounds, edit rng) catch TestTooLarge(_) { return true }
    false
  })
}

fn check_dna() {
  dna = seeded(:dna, 1_000_000)
  shuffler = Shuffler<Int>.new(dna, 2, [separator])
  var rng = random.new(2)
  report = timed("dna", most_time, () => shuffler.survey(6, 99, edit rng))
  check_rows("dna", report, 4_096, dna, 6)

  // Its counts would fit, but its motifs don't.
  check_too_large("long motifs", shuffler, size: 1_000, rounds: 19)
}

fn check_words() {
  words = seeded(:words, 1_000_000)
  shuffler = Shuffler<Int>.new(words, 2, [separator])
  triples = List.filled_by(1_000, at => copy words[997 * at..997 * at + 3])
  var rng = random.new(2)
  report = timed("words", most_time, () => shuffler.test_motifs(triples, 19, edit rng))
  check_rows("words", report, 1_000, words, 3)
  check_too_large("a survey of words", shuffler, size: 3, rounds: 999)
}

fn check_common_words() {
  words = seeded(:words, 1_000_000)
  var rng = random.new(2)
  report = timed("common words", most_time, () => {
    Shuffler<Int>.new(words, 2, [separator]).survey(3, 3, edit rng, least_count: 3)
  })

  check_common("common words", report, words, size: 3, least: 3)
}

fn main() {
  check_dna()
  check_words()
  check_common_words()
}
