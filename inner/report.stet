// What a motif test found. The *sample* is the original and the rounds together.

import ./sample { Figures }
import ./survey { Survey }

// `count` is in the original, and `mean`, `lowest` and `highest` are over the sample.
//
// `p_more` and `p_less` are the shares of the sample that have the motif at least, and at most, as
// often as the original. They only suit one motif that was chosen before looking at the sequence.
//
// `score` is the distance from `count` to `mean`, over the square root of the variance plus 1.
// `adjusted_p` is the share of the sample in which some tested motif scores at least as high. It's
// the one to trust after trying several motifs.
pub data Row<T: Owned> {
  motif: List<T>,
  count: Int,
  mean: F64,
  lowest: Int,
  highest: Int,
  has_varied: Bool,
  p_more: F64,
  p_less: F64,
  score: F64,
  adjusted_p: F64,
}

// The motifs, with each symbol as its position in the report's alphabet. Named ones come with their
// numbers in the figures.
pub type Motifs = named(List<List<u32>>, numbers: List<u32>) | surveyed(Survey)

// `symbols` is how many aren't separators. Of those, `frozen` are in a stretch that has no other
// shuffle, so the test says nothing about them.
//
// A row is only made when it's asked for. Holding them all would copy a symbol for each time that
// it's in a motif, and there's no telling how much memory a caller's symbols take.
pub type Report<T: Copy + Owned> {
  pub readonly symbols: Int,
  pub readonly frozen: Int,
  alphabet: List<T>,
  motifs: Motifs,
  figures: Figures,
}

pub fn of<T: Copy + Owned>(
  symbols: Int,
  frozen: Int,
  take alphabet: List<T>,
  take motifs: Motifs,
  take figures: Figures,
) -> Report<T> {
  Report { symbols, frozen, alphabet, motifs, figures }
}

pub fn Report.row_count(self) -> Size {
  match @motifs {
    :named(motifs, _) => motifs.size
    :surveyed(_) => @figures.ranking.size
  }
}

pub fn Report.row(self, at: Int) -> Row<T> {
  require 0 <= at < @row_count()

  (labels, number) = match @motifs {
    :named(motifs, numbers) => (copy motifs[at], numbers[at])
    :surveyed(survey) => (survey.spell(@figures.ranking[at]), @figures.ranking[at])
  }

  summary = @figures.summaries[number]
  members = F64(summary.members)
  Row {
    motif: labels.map(label => @alphabet[label]),
    count: summary.observed,
    mean: summary.mean(),
    lowest: summary.lowest,
    highest: summary.highest,
    has_varied: summary.lowest < summary.highest,
    p_more: F64(summary.as_many) / members,
    p_less: F64(summary.as_few) / members,
    score: summary.score().to_float(),
    adjusted_p: F64(@figures.reached[number]) / members,
  }
}

// Goes through the rows in order. For a List of them, write `rows().list()`.
pub fn Report.rows(self) -> Rows<T> { Rows { report: self, done: 0 } }

pub type Rows<T: Copy + Owned> { report: read Report<T>, done: Size }

pub Rows<T: Copy + Owned> is Iterator {
  fn next(edit self) -> Row<T>? {
    if @done == @report.row_count() { return none }
    @done += 1
    @report.row(@done - 1)
  }
}
