// Finds every motif of one size in any number of sequences, and numbers them in the order that
// they first occur. As in labels.stet, each level doubles the size, so a long motif costs little
// more than a short one. But here a label has to mean the same in every sequence.

import ./motif_budget { MotifBudget, TooLarge }
import ./motif_prices as prices
import ./tally { Tally }

// A level's fragments each join two of the level before, which start `shift` symbols apart. A
// fragment's label is its position in `pairs`, and a new one costs `bytes_each`.
type Level { shift: Int, bytes_each: Int, pairs: Map<(u32, u32), Bool> }

pub type Survey { size: Int, levels: List<Level> }

pub fn Survey.new(size: Int) -> Survey {
  require size >= 2

  var levels = List<Level>(), covered = 1
  while covered < size {
    shift = min(covered, size - covered)
    covered += shift
    bytes_each = if covered == size { prices.surveyed_motif } else { prices.surveyed_fragment }
    levels.push(Level { shift, bytes_each, pairs: Map() })
  }

  Survey { size, levels }
}

pub fn Survey.motif_count(self) -> Size { @levels[@levels.size - 1].pairs.size }

// Counts each motif into a tally. `is_separator` has an item for each symbol of the alphabet.
pub fn Survey.count(
  edit self,
  take symbols: List<u32>,
  is_separator: [Bool],
  circular: Bool,
  edit tally: Tally,
  edit budget: MotifBudget,
) fails TooLarge {
  if @size > symbols.size { return }
  if circular {
    for at in 0..@size - 1 { symbols.push(symbols[at]) }
  }

  var start = 0
  for end in 0..=symbols.size {
    if end < symbols.size and not is_separator[symbols[end]] { continue }
    if end - start >= @size {
      @count_stretch(edit symbols[start..end], edit tally, edit budget)
    }

    start = end + 1
  }
}

// Each level overwrites the labels of the one before.
fn Survey.count_stretch(edit self, edit labels: [u32], edit tally: Tally, edit budget: MotifBudget)
    fails TooLarge {
  var fragments = labels.size
  for edit level in @levels {
    fragments -= level.shift
    for at in 0..fragments {
      known = level.pairs.size
      labels[at] = u32(level.pairs.position_or_insert((labels[at], labels[at + level.shift]), true))
      if labels[at] == known { budget.spend(level.bytes_each) }
    }
  }

  for motif in labels[..fragments] { tally.add(motif, 1) }
}

pub fn Survey.spell(self, motif: u32) -> List<u32> {
  var symbols = List.filled(@size, u32(0))
  spell_into(edit symbols, @levels, motif)
  symbols
}

// allow(may-not-terminate): each call has one level fewer, and there are at most 63.
fn spell_into(edit symbols: [u32], levels: [Level], label: u32) {
  level = levels.last() else {
    symbols[0] = label
    return
  }

  (first, second) = level.pairs.key_at(label)
  spell_into(edit symbols, levels[..levels.size - 1], first)
  spell_into(edit symbols[level.shift..], levels[..levels.size - 1], second)
}
