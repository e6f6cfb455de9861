// The motifs' counts in each member of a sample: the original, and then each round. They're all
// kept, since no score is known until the last round, and a caller's numbers can't be drawn again.
//
// A member only lists the motifs that it has, so those that it lacks cost it no time or memory.

import ./motif_budget { MotifBudget, TooLarge }
import ./motif_prices as prices
import ./scores { Score, Summary }

// The rounds are all drawn alike, so once they have this many hits, they show what the rest will
// need. Then a refusal needn't wait until the memory is full, which can take hours.
const enough_to_foresee = 100_000

// Motifs are numbered from 0.
pub data Hit { motif: u32, count: u32 }

// The hits of member n are those in `offsets[n]..offsets[n + 1]`.
pub type Sample { rounds: Int, hits: List<Hit>, offsets: List<u32> }

// `ranking` lists the motifs from the highest score down, and ties by their numbers. `reached` says
// for each motif how many members have some motif that scores at least as high.
pub data Figures { summaries: List<Summary>, ranking: List<u32>, reached: List<u32> }

pub fn Sample.new(rounds: Int, edit budget: MotifBudget) -> Sample fails TooLarge {
  budget.spend(i128(rounds) * prices.round)
  Sample { rounds, hits: [], offsets: [0] }
}

// Adds a member, which has at most one hit for each motif.
pub fn Sample.add(edit self, hits: [Hit], edit budget: MotifBudget) fails TooLarge {
  budget.spend(hits.size * prices.hit)
  @hits.extend(hits)
  @offsets.push(u32(@hits.size))

  (done, drawn_hits) = (@size() - 1, @hits.size - @member(0).size)
  if drawn_hits >= enough_to_foresee {
    budget.check_room(i128(drawn_hits) * prices.hit * (@rounds - done) / done)
  }
}

fn Sample.size(self) -> Size { @offsets.size - 1 }

fn Sample.member(self, at: Size) -> [Hit] { @hits[@offsets[at]..@offsets[at + 1]] }

pub fn Sample.figures(self, motif_count: Size) -> Figures {
  summaries = @summaries(motif_count)
  ranking = ranked(summaries, summary => summary.score())

  // A member's peak reaches the motif at some rank, and all of those below it.
  var first_reached = List.filled(motif_count + 1, u32(0))
  @each_peak(summaries, peak => {
    first_reached[ranking.partition_point(motif => summaries[motif].score().is_above(peak))] += 1
  })

  var reached = List.filled(motif_count, u32(0)), members: u32 = 0
  for rank, motif in ranking {
    members += first_reached[rank]
    reached[motif] = members
  }

  Figures { summaries, ranking, reached }
}

// Takes out of the ranking the motifs that the original has fewer than `least_count` times.
//
// They still count in the members' peaks. Motifs that are picked for being common in the original
// tend to score higher there than in the rounds, so peaks among those alone would raise false
// alarms.
pub fn Figures.leave_out_rare(edit self, least_count: Int) {
  claim @ranking == (old @ranking).filter(motif => @summaries[motif].observed >= least_count)
  claim identical(self, Figures { ..old self, ranking: @ranking })

  @ranking.retain(motif => @summaries[motif].observed >= least_count)
}

fn Sample.summaries(self, motif_count: Size) -> List<Summary> {
  var summaries = List.filled(motif_count, Summary.new(0))
  for hit in @member(0) { summaries[hit.motif] = Summary.new(hit.count) }
  for hit in @hits { summaries[hit.motif].add(hit.count, members: 1) }
  for edit summary in summaries { summary.add(0, members: u32(@size()) - summary.members) }
  summaries
}

// Visits each member's peak, which is the highest score of any motif there.
fn Sample.each_peak(self, summaries: [Summary], visit: fn(Score)) {
  // A motif can stand out by its absence, too.
  by_absence = ranked(summaries, summary => summary.score_of(0))
  var is_present = List.filled(summaries.size, false)
  for at in 0..@size() {
    hits = @member(at)
    for hit in hits { is_present[hit.motif] = true }
    absent = by_absence.first_where(motif => not is_present[motif])
    var peak = if absent is some(motif) { summaries[motif].score_of(0) } else { scores.zero }
    for hit in hits {
      score = summaries[hit.motif].score_of(hit.count)
      if score.is_above(peak) { peak = score }
      is_present[hit.motif] = false
    }

    visit(peak)
  }
}

fn ranked(summaries: [Summary], score_of: fn(Summary) -> Score) -> List<u32> {
  var motifs = List.filled_by(summaries.size, motif => u32(motif))
  motifs.sort_with((a, b) => score_of(summaries[a]).is_above(score_of(summaries[b])))
  motifs
}
