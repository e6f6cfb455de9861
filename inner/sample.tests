import ./motif_budget { MotifBudget, TooLarge }

type Count = u32 where it <= 4
type Members = List<[Count; 4]> where 1 <= it.size <= 30

fn figures_of(members: [[Count; 4]]) -> Figures {
  var budget = MotifBudget.new(), sample = Sample.new(members.size - 1, edit budget)
  for counts in members {
    hits = List.filled_by(4, motif => Hit { motif: u32(motif), count: counts[motif] })
    sample.add(hits.filter(hit => hit.count > 0).reversed(), edit budget)
  }

  sample.figures(4)
}

test "a member reaches a motif by any of its own, even one that it lacks" {
  // Motif 1 is one over in the original, and motif 2 is one short in the next member.
  figures = figures_of([[2, 1, 1, 0], [2, 0, 0, 0], [2, 0, 1, 0], [2, 0, 1, 0]])
  expect figures.ranking == [1, 2, 0, 3] and figures.reached == [4, 2, 4, 4]
  expect figures.summaries.map(summary => summary.as_many) == [4, 1, 3, 4]
}

// If the sequence is a random one of its own shuffles, each member of a sample is as likely as any
// other to be the original. So this is the promise about false alarms, with no sampling error.
test "at most k members would get an adjusted p of k in the sample's size" (members: Members) {
  least = List.filled_by(members.size, original => {
    figures_of(members[original..].list() + members[..original].list()).reached.sorted()[0]
  })

  for k in 0..=members.size { expect least.count(reached => reached <= k) <= k }
}

// Returns how many members were added before a refusal, or none if they all were.
fn refused_after(original_hits: Size, round_hits: Size, rounds: Int, bytes: Size) -> Int? {
  var budget = MotifBudget.new(bytes), sample = Sample.new(rounds, edit budget)
  for added in 0..=rounds {
    size = if added == 0 { original_hits } else { round_hits }
    sample.add(
      List.filled_by(size, at => Hit { motif: u32(at), count: 1 }),
      edit budget,
    ) catch TooLarge(_) {
      return added
    }
  }

  none
}

test "a sample is refused when it's full, or as soon as its rounds show that it will be" {
  expect refused_after(10, 10, rounds: 9, bytes: 836) is none
  expect refused_after(10, 10, rounds: 9, bytes: 835) == 9
  expect refused_after(50_000, 50_000, rounds: 9, bytes: 4_000_036) is none
  expect refused_after(50_000, 50_000, rounds: 9, bytes: 4_000_035) == 2

  // The original may be unlike the rounds, so nothing is foreseen from it.
  expect refused_after(200_000, 10, rounds: 99, bytes: 2_000_000) is none
}
