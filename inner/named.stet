// The motifs that a caller named, in labels. There's no telling how much memory a caller's symbols
// take, so each different one is only borrowed until the report needs its own copy.

import ./motif_budget { MotifBudget, TooLarge }
import ./motif_prices as prices

// A symbol's label is its position in `symbols`.
pub type Named<T: Key + Copy + Owned> { pub motifs: List<List<u32>>, symbols: Set<read T> }

pub fn Named.new(motifs: [List<T>], edit budget: MotifBudget) -> Named<T> fails TooLarge {
  budget.spend(motifs.sum(motif => prices.named_motif + prices.named_symbol * motif.size))
  var labeled = motifs.map(motif => List.filled(motif.size, u32(0))), symbols = Set<read T>()
  for index, motif in motifs {
    for at, symbol in motif {
      labeled[index][at] = u32(symbols.position(symbol) else symbols.size)
      if labeled[index][at] == symbols.size {
        budget.spend(prices.different_named_symbol)
        symbols.put(symbol)
      }
    }
  }

  Named { motifs: labeled, symbols }
}

// Copies the different symbols, in the order of their labels.
pub fn Named.alphabet(self) -> List<T> { @symbols.map(symbol => copy symbol) }

// Returns the motifs in the labels of a sequence that has this alphabet and size.
//
// A symbol that the sequence lacks gets a label that none of its own have. So does the whole of a
// motif that's too long, which could otherwise go round a ring twice.
pub fn Named.in_labels_of(self, alphabet: [T], size: Size) -> List<List<u32>> {
  lacking = u32(alphabet.size)
  var relabeled = List.filled(@symbols.size, lacking)
  for label, symbol in alphabet {
    if @symbols.position(symbol) is some(own) { relabeled[own] = u32(label) }
  }

  @motifs.map(motif => if motif.size > size { [lacking] } else { motif.map(own => relabeled[own]) })
}
