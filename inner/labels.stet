// Gives equal things the same small number, so that the rest of the package compares numbers and
// not symbols or fragments.

// A label for each position. Labels count up from 0 in the order that they first appear.
pub data Labels { at: List<u32>, count: Size }

// Labels each symbol. Also returns the distinct symbols, in the order of their labels.
pub fn of_symbols<T: Key + Copy + Owned>(symbols: [T]) -> (Labels, List<T>) {
  var seen = Map<T, Bool>()
  at = symbols.map(symbol => u32(seen.position_or_insert(symbol, true)))
  (Labels { at, count: seen.size }, seen.keys())
}

// Labels the fragment of `length` symbols that starts at each position where one fits. Each round
// doubles the length, so a long fragment costs little more than a short one.
pub fn of_fragments(symbols: [u32], length: Size) -> Labels {
  require length <= symbols.size

  if length == 0 {
    return Labels { at: List.filled(symbols.size + 1, u32(0)), count: 1 }
  }

  var labels = of_symbols(symbols).0, covered = 1
  while covered < length {
    decreases length - covered

    // The fragments at i and at i + shift touch or overlap, so together they make a longer one.
    shift = min(covered, length - covered)
    labels = of_pairs(labels.at[..labels.at.size - shift], labels.at[shift..])
    covered += shift
  }

  labels
}

// Labels each pair of `firsts[i]` and `seconds[i]`.
pub fn of_pairs(firsts: [u32], seconds: [u32]) -> Labels {
  require firsts.size == seconds.size

  var seen = Map<(u32, u32), Bool>()
  at = List.filled_by(firsts.size, i => u32(seen.position_or_insert((firsts[i], seconds[i]), true)))
  Labels { at, count: seen.size }
}
