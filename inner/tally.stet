// Adds up the motifs of one sequence at a time. Starting again takes no time for those that the
// sequence lacked.

import ./sample { Hit }

// The hits are in the order that their motifs were first added. A motif's place is its position
// among them, counting from 1, or 0 if it has none.
pub type Tally { pub readonly hits: List<Hit>, places: List<u32> }

pub fn Tally.new() -> Tally { Tally { hits: [], places: [] } }

pub fn Tally.has(self, motif: u32) -> Bool { motif < @places.size and @places[motif] > 0 }

pub fn Tally.add(edit self, motif: u32, count: u32) {
  if not @has(motif) {
    @hits.push(Hit { motif, count: 0 })
    @places.grow_to(motif + 1, 0)
    @places[motif] = u32(@hits.size)
  }

  @hits[@places[motif] - 1].count += count
}

pub fn Tally.clear(edit self) {
  for hit in @hits { @places[hit.motif] = 0 }
  @hits.clear()
}
