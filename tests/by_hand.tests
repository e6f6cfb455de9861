// Compares the motif test with the same test done by hand, from plain draws and the way that
// README.md defines each figure.

import fragments { InvalidInput, MotifReport, MotifRow, OnlyOriginal, Shuffler, TestTooLarge }
import random

// `|` is the separator.
data Case { word: List<u8>, length: Size, circular: Bool, rounds: Int }

fn random_word(size: Size, letters: Str, edit rng: random.Rng) -> List<u8> {
  List.filled_by(size, _ => letters[rng.below(letters.size)])
}

// Some words repeat, so that a ring may be drawn in laps.
fn random_case(edit rng: random.Rng) -> Case {
  letters = ["ab", "aaab", "abc", "aabb|", "aaabbbccc|"][rng.below(5)]
  Case {
    word: random_word(rng.between(2, 24), letters, edit rng).repeat(1 + Int(rng.below(4) == 0)),
    length: rng.between(1, 3),
    circular: rng.below(2) == 0,
    rounds: rng.between(1, 12),
  }
}

fn Case.shuffler(self) -> Shuffler<u8> { Shuffler<u8>.new(@word, @length, "|", @circular) }

fn Case.sample(self, edit rng: random.Rng) -> List<List<u8>> {
  shuffler = @shuffler()
  List.filled(1, @word) + List.filled_by(@rounds, _ => shuffler.draw(edit rng))
}

// Lists the occurrences of every motif of one size, in the order that they start.
fn Case.occurrences(self, word: [u8], size: Size) -> List<List<u8>> {
  List
    .filled_by(word.size, at => at)
    .filter(at => size <= word.size and (@circular or at + size <= word.size))
    .map(at => List.filled_by(size, i => word[(at + i) % word.size]))
    .filter(motif => not motif.has('|'))
}

// A score's square, as a fraction.
type Square = (Int, Int)

type Rows = List<(MotifRow<u8>, Square)>

fn square_of(count: Int, counts: [Int]) -> Square {
  (size, total) = (counts.size, counts.sum())
  distances = counts.sum(each_count => (each_count * size - total).pow(2))
  ((count * size - total).pow(2) * size, distances + size.pow(3))
}

fn is_at_least(a: Square, b: Square) -> Bool { a.0 * b.1 >= b.0 * a.1 }

fn Case.rows(self, sample: [List<u8>], motifs: [List<u8>]) -> Rows {
  counts = motifs.map(
    motif => sample.map(word => @occurrences(word, motif.size).count(found => found == motif))
  )
  squares = counts.map(own => own.map(count => square_of(count, own)))
  members = List.filled_by(sample.size, at => at)
  size = F64(sample.size)
  List.filled_by(motifs.size, at => {
    (own, square) = (counts[at], squares[at][0])
    reaching = members.count(member => squares.any(other => is_at_least(other[member], square)))
    row = MotifRow<u8> {
      motif: motifs[at],
      count: own[0],
      mean: F64(own.sum()) / size,
      lowest: own.sorted()[0],
      highest: own.sorted()[own.size - 1],
      has_varied: own.any(count => count != own[0]),
      p_more: F64(own.count(count => count >= own[0])) / size,
      p_less: F64(own.count(count => count <= own[0])) / size,
      score: (F64(square.0) / F64(square.1)).sqrt(),
      adjusted_p: F64(reaching) / size,
    }

    (row, square)
  })
}

fn Case.survey_rows(self, sample: [List<u8>], size: Size) -> Rows {
  var rows = @rows(sample, Set.of(sample.flat_map(word => @occurrences(word, size))).keys())
  rows.sort_with((a, b) => not is_at_least(b.1, a.1))
  rows
}

fn Case.frozen(self) -> Int {
  turn = if @circular { @word.find('|') else return 0 } else { 0 }
  turned = concat([@word[turn..], @word[..turn]])
  stretches = turned.split('|').list()
  stretches
    .filter(part => Shuffler<u8>.new(part, @length).has_only_original())
    .sum(part => part.size)
}

fn Case.agrees(self, report: MotifReport<u8>, rows: Rows) {
  expect report.rows().list() == rows.map(((row, _)) => row) and report.row_count() == rows.size
  expect report.symbols == @word.count(symbol => symbol != '|') and report.frozen == @frozen()
}

// Makes one test in three ways, from the same numbers: by hand from the sample, by the call that
// takes a generator, and by the one that takes `below`. All three have to use up as many numbers.
fn Case.compare(
  self,
  take rng: random.Rng,
  by_hand: fn([List<u8>]) -> Rows,
  by_rng: fn(edit random.Rng) -> MotifReport<u8> fails InvalidInput | OnlyOriginal | TestTooLarge,
  by_below: fn(edit random.Rng) -> MotifReport<u8> fails InvalidInput | OnlyOriginal | TestTooLarge,
) {
  var first = copy rng, second = copy rng
  sample = @sample(edit rng) catch OnlyOriginal(_) {
    expect by_rng(edit first) fails OnlyOriginal {}
    return
  }

  rows = by_hand(sample)
  @agrees(by_rng(edit first), rows)
  @agrees(by_below(edit second), rows)
  expect [first.next(), second.next()] == [rng.next(); 2]
}

test "named motifs get the figures that they would by hand" (seed: u64) {
  var rng = random.new(seed)
  case = random_case(edit rng)
  motifs = List.filled_by(rng.between(1, 12), _ => {
    size = case.length + 1 + rng.below(if rng.below(6) == 0 { case.word.size } else { 3 })
    random_word(size, "aaaaaabbbbccz", edit rng)
  })

  case.compare(
    rng,
    sample => case.rows(sample, motifs),
    (edit own) => case.shuffler().test_motifs(motifs, case.rounds, edit own),
    (edit own) => case.shuffler().test_motifs_with(motifs, case.rounds, n => own.below(n)),
  )
}

test "a survey gets the motifs, the order and the figures that it would by hand" (seed: u64) {
  var rng = random.new(seed)
  case = random_case(edit rng)
  size = case.length + 1 + rng.below(if rng.below(4) == 0 { min(case.word.size, 12) } else { 3 })
  case.compare(
    rng,
    sample => case.survey_rows(sample, size),
    (edit own) => case.shuffler().survey(size, case.rounds, edit own),
    (edit own) => case.shuffler().survey_with(size, case.rounds, n => own.below(n)),
  )
}

test "a least count leaves the rows that it would by hand" (seed: u64) {
  var rng = random.new(seed)
  case = random_case(edit rng)
  (size, least) = (case.length + rng.between(1, 3), rng.below(5))
  in_original = case.occurrences(case.word, size)
  case.compare(
    rng,
    sample => case.survey_rows(sample, size)
      .filter(((row, _)) => in_original.count(found => found == row.motif) >= least),
    (edit own) => case.shuffler().survey(size, case.rounds, edit own, least),
    (edit own) => case.shuffler().survey_with(size, case.rounds, n => own.below(n), least),
  )
}

test "a motif can be as long as a ring, in a survey or by name" {
  case = Case { word: copy each("aabbab", "aabbaabb").bytes, length: 1, circular: true, rounds: 9 }
  var rng = random.new(1), first = random.new(1), second = random.new(1)
  sample = case.sample(edit rng)
  found = case.shuffler().survey(case.word.size, 9, edit first)
  motifs = found.rows().map(row => row.motif)
  expect Set.of(motifs) == Set.of(sample.flat_map(word => case.occurrences(word, word.size)))
  case.agrees(found, case.rows(sample, motifs))
  case.agrees(case.shuffler().test_motifs(motifs, 9, edit second), case.rows(sample, motifs))
}
