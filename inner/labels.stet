// Gives equal things the same small number, so that the rest of the package compares numbers and
// not symbols or fragments.

import ./makeup

// A label for each position. Labels count up from 0 in the order that they first appear.
pub data Labels { at: List<u32>, count: Size }

// Labels each symbol. Also returns the distinct symbols, in the order of their labels.
pub fn of_symbols<T: Key + Copy + Owned>(symbols: [T]) -> (Labels, List<T>) {
  claim result.0.at.size == symbols.size and makeup.is_alphabet(result.1)
  claim every i, label in result.0.at { label < result.1.size and result.1[label] == symbols[i] }
  claim every i in 0..symbols.size {
    every j in 0..symbols.size {
      (result.0.at[i] == result.0.at[j]) == (symbols[i] == symbols[j])
    }
  }

  var seen = Map<T, Bool>(), at = List<u32>()
  for done, symbol in symbols {
    invariant at.size == done
    invariant every i in 0..done { seen.position(symbols[i]) == Int(at[i]) }

    at.push(u32(seen.position_or_insert(symbol, true)))
  }

  (Labels { at, count: seen.size }, seen.keys())
}

// Labels the fragment of `length` symbols that starts at each position where one fits. Each round
// doubles the length, so a long fragment costs little more than a short one.
pub fn of_fragments(symbols: [u32], length: Size) -> Labels {
  require length <= symbols.size
  claim are_exact(result.at, symbols, length)

  if length == 0 {
    return Labels { at: List.filled(symbols.size + 1, u32(0)), count: 1 }
  }

  var labels = of_symbols(symbols).0, covered = 1
  while covered < length {
    invariant 1 <= covered <= length and are_exact(labels.at, symbols, covered)
    decreases length - covered

    // The fragments at i and at i + shift touch or overlap, so together they make a longer one.
    shift = min(covered, length - covered)
    longer = of_pairs(labels.at[..labels.at.size - shift], labels.at[shift..])
    prove every i in 0..longer.at.size {
      every j in 0..longer.at.size {
        (longer.at[i] == longer.at[j]) == is_same_fragment(symbols, i, j, covered + shift)
      }
    } by {
      fragments_join(symbols, i, j, covered, shift)
    }

    labels = longer
    covered += shift
  }

  labels
}

// Labels each pair of `firsts[i]` and `seconds[i]`.
pub fn of_pairs(firsts: [u32], seconds: [u32]) -> Labels {
  require firsts.size == seconds.size

  claim result.at.size == firsts.size
  claim every i in 0..firsts.size {
    every j in 0..firsts.size {
      (result.at[i] == result.at[j]) == (firsts[i] == firsts[j] and seconds[i] == seconds[j])
    }
  }

  var seen = Map<(u32, u32), Bool>(), at = List<u32>()
  for done in 0..firsts.size {
    invariant every i in 0..done { seen.position((firsts[i], seconds[i])) == Int(at[i]) }

    at.push(u32(seen.position_or_insert((firsts[done], seconds[done]), true)))
  }

  Labels { at, count: seen.size }
}

// Each fragment has a label, and two have the same one exactly when they're equal.
pub spec fn are_exact(labels: [u32], symbols: [u32], length: Int) -> Bool {
  labels.size == symbols.size - length + 1 and every i in 0..labels.size {
    every j in 0..labels.size {
      (labels[i] == labels[j]) == is_same_fragment(symbols, i, j, length)
    }
  }
}

pub spec fn is_same_fragment(symbols: [u32], i: Int, j: Int, length: Int) -> Bool {
  0 <= length
    and 0 <= i <= symbols.size - length
    and 0 <= j <= symbols.size - length
    and symbols[i..i + length] == symbols[j..j + length]
}

proof fn fragments_join(symbols: [u32], i: Int, j: Int, length: Int, shift: Int) {
  require 0 <= shift <= length
  require 0 <= i <= symbols.size - length - shift, 0 <= j <= symbols.size - length - shift
  claim is_same_fragment(symbols, i, j, length + shift)
    == (is_same_fragment(symbols, i, j, length)
      and is_same_fragment(symbols, i + shift, j + shift, length))
}
