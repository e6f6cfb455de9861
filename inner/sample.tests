type Count = u32 where it <= 4
type Members = List<[Count; 4]> where 1 <= it.size <= 30

fn figures_of(members: [[Count; 4]]) -> Figures {
  var sample = Sample.new()
  for counts in members {
    hits = List.filled_by(4, motif => Hit { motif: u32(motif), count: counts[motif] })
    sample.add(hits.filter(hit => hit.count > 0).reversed())
  }

  sample.figures(4)
}

test "a member reaches a motif by any of its own, even one that it lacks" {
  // Motif 1 is one over in the original, and motif 2 is one short in the next member.
  figures = figures_of([[2, 1, 1, 0], [2, 0, 0, 0], [2, 0, 1, 0], [2, 0, 1, 0]])
  expect figures.ranking == [1, 2, 0, 3] and figures.reached == [4, 2, 4, 4]
  expect figures.summaries.map(summary => summary.as_many) == [4, 1, 3, 4]
}

// If the sequence is a random one of its own shuffles, each member of a sample is as likely as any
// other to be the original. So this is the promise about false alarms, with no sampling error.
test "at most k members would get an adjusted p of k in the sample's size" (members: Members) {
  least = List.filled_by(members.size, original => {
    figures_of(members[original..].list() + members[..original].list()).reached.sorted()[0]
  })

  for k in 0..=members.size { expect least.count(reached => reached <= k) <= k }
}
