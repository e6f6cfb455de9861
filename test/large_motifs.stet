// Tests motifs in the benchmark's sequences of a million symbols, and checks the counts by hand.

import fragments { MotifReport, Shuffler, TestTooLarge }
import random
import /bench/main as bench { Kind, separator }

type Mismatch { what: Text }

Mismatch is Shown {
  fn text(self) -> Text { "{@what}" }
}

fn million(kind: Kind) -> List<Int> {
  var rng = random.new(1)
  bench.sequence(kind, 1_000_000, edit rng)
}

// Each test takes about 5 s, and the rest is for a slow or busy machine.
fn check_time(name: Str, start: MonotonicTime) {
  if Clock.monotonic() - start > 60s { fail Mismatch { what: "{name}: it took over a minute" } }
}

fn counts_in(symbols: [Int], size: Size) -> Map<List<Int>, Int> {
  var counts = Map<List<Int>, Int>()
  for at in 0..=symbols.size - size { counts.increment(symbols[at..at + size]) }
  counts
}

fn check_rows(name: Str, report: MotifReport<Int>, rows: Int, symbols: [Int], size: Size) {
  if report.row_count() != rows {
    fail Mismatch { what: "{name}: there are {report.row_count()} rows" }
  }

  counts = counts_in(symbols, size)
  for row in report.rows() {
    if row.count != (counts.get(row.motif) else 0) {
      fail Mismatch { what: "{name}: {row.motif} doesn't occur {row.count} times" }
    }
  }
}

// The report has to have a row for each motif that occurs so often, and no others.
fn check_common(name: Str, report: MotifReport<Int>, symbols: [Int], size: Size, least: Int) {
  common = Set.of(counts_in(symbols, size).filter((_, count) => count >= least).keys())
  check_rows(name, report, common.size, symbols, size)
  if Set.of(report.rows().map(row => row.motif)) != common {
    fail Mismatch { what: "{name}: the wrong motifs were left" }
  }
}

fn check_refused(name: Str, shuffler: Shuffler<Int>, size: Int, rounds: Int) {
  var rng = random.new(2)
  start = Clock.monotonic()
  _ = shuffler.survey(size, rounds, edit rng) catch TestTooLarge(_) {
    return check_time(name, start)
  }

  fail Mismatch { what: "{name}: the survey wasn't refused" }
}

fn check_dna() {
  dna = million(:dna)
  shuffler = Shuffler<Int>.new(dna, 2, [separator])
  var rng = random.new(2)
  start = Clock.monotonic()
  report = shuffler.survey(6, 99, edit rng)
  check_time("dna", start)
  check_rows("dna", report, 4_096, dna, 6)

  // Its counts would fit, but its motifs don't.
  check_refused("long motifs", shuffler, size: 1_000, rounds: 19)
}

fn check_words() {
  words = million(:words)
  shuffler = Shuffler<Int>.new(words, 2, [separator])
  triples = List.filled_by(1_000, at => copy words[997 * at..997 * at + 3])
  var rng = random.new(2)
  start = Clock.monotonic()
  report = shuffler.test_motifs(triples, 19, edit rng)
  check_time("words", start)
  check_rows("words", report, 1_000, words, 3)
  check_refused("a survey of words", shuffler, size: 3, rounds: 999)
}

fn check_common_words() {
  words = million(:words)
  var rng = random.new(2)
  start = Clock.monotonic()
  report = Shuffler<Int>.new(words, 2, [separator]).survey(3, 3, edit rng, least_count: 3)
  check_time("common words", start)
  check_common("common words", report, words, size: 3, least: 3)
}

fn main() {
  check_dna()
  check_words()
  check_common_words()
}
