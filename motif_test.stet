// Tests whether motifs are more or less common in a sequence than in its shuffles.

part of fragments

pub type MotifReport<T: Copy + Owned> = report.Report<T>
pub type MotifRow<T: Owned> = report.Row<T>
pub type MotifRows<T: Copy + Owned> = report.Rows<T>

// Compares each motif's count with its counts in the next `rounds` draws. The report has a row for
// each, in the same order. A motif has to be longer than the fragment length, and hold no
// separator.
pub fn Shuffler.test_motifs(
  self,
  motifs: [List<T>],
  rounds: Int,
  edit rng: random.Rng,
) -> MotifReport<T> fails InvalidInput | OnlyOriginal uses nothing {
  @test_motifs_with(motifs, rounds, n => rng.below(n))
}

// Like `test_motifs`, with your own random numbers, as in `draw_with`.
pub fn Shuffler.test_motifs_with<T, E>(
  self,
  motifs: [List<T>],
  rounds: Int,
  below: fn(Int) -> Int fails E,
) -> MotifReport<T> fails InvalidInput | OnlyOriginal | E uses nothing {
  if rounds < 1 { fail InvalidInput.no_rounds(rounds) }
  @check_motifs(motifs)

  original = @original_labels()
  matcher = Matcher.new(@in_labels(motifs, original.size))
  var sample = Sample.new(), tally = Tally.new()
  matcher.count(original, @circular, edit tally)
  sample.add(tally.hits)
  for _ in 0..rounds {
    tally.clear()
    matcher.count(@draw_labels(below), @circular, edit tally)
    sample.add(tally.hits)
  }

  is_separator = @alphabet.map(symbol => @separators.has(symbol))
  symbols = original.count(label => not is_separator[label])
  frozen = if @shape is :line(line, _) { symbols - line.movable() } else { 0 }
  report.of(
    symbols,
    frozen,
    report.Motifs { named: motifs, numbers: matcher.numbers },
    sample.figures(matcher.motif_count()),
  )
}

fn Shuffler.check_motifs(self, motifs: [List<T>]) fails InvalidInput {
  if motifs.is_empty() { fail :no_motifs }
  for at, motif in motifs {
    if motif.any(symbol => @separators.has(symbol)) { fail :separator_in_motif(at) }
    if motif.size <= @length { fail :motif_too_short(at, motif.size, @length) }
  }
}

fn Shuffler.original_labels(self) -> List<u32> fails OnlyOriginal {
  match @shape {
    :only_original => fail OnlyOriginal {}
    :ring(ring) => ring.original
    :line(line, turn) => {
      var turned = copy line.original
      turned.rotate_right(turn)
      turned
    }
  }
}

// A symbol that the sequence lacks gets a label that none of its own have. So does the whole of a
// motif that's too long, which could otherwise go round a ring twice.
fn Shuffler.in_labels(self, motifs: [List<T>], sequence_size: Size) -> List<List<u32>> {
  lacking = u32(@alphabet.size)
  var labels_by_symbol = Map<T, u32>()
  for motif in motifs {
    for symbol in motif { labels_by_symbol[symbol] = lacking }
  }

  for label, symbol in @alphabet {
    if edit labels_by_symbol.get(symbol) is some(known) { known = u32(label) }
  }

  motifs.map(motif => {
    if motif.size > sequence_size {
      [lacking]
    } else {
      motif.map(symbol => labels_by_symbol[symbol])
    }
  })
}
