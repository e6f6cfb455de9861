// What it means to keep a sequence's fragments. This module is only for proofs.

// A sequence in a proof can have any size, but a List has room for only this many items. A claim
// about every List, or every Size, says nothing past that, so the lemmas that use one need the
// sequence to fit. It's no limit on a caller, since `fragments.max_symbols` is far lower.
pub const list_limit = 1 << 48

// Counts the places where a fragment ends, including those that overlap.
pub spec fn occurrences<T: Exact>(symbols: [T], fragment: [T]) -> Int {
  claim result >= 0

  if symbols.size == 0 { return 0 }
  occurrences(symbols[..symbols.size - 1], fragment) + Int(ends_in(symbols, fragment))
}

pub spec fn ends_in<T: Exact>(symbols: [T], fragment: [T]) -> Bool {
  fragment.size <= symbols.size and identical(symbols[symbols.size - fragment.size..], fragment)
}

// Every fragment of up to `length` symbols occurs as often in one as in the other.
pub spec fn is_same<T: Owned>(a: [T], b: [T], length: Int) -> Bool {
  a.size == b.size and every fragment: List<T> {
    if fragment.size <= length { occurrences(a, fragment) == occurrences(b, fragment) }
  }
}

// No other sequence has the same fragments.
pub spec fn is_unique(symbols: [u32], length: Int) -> Bool {
  every other: List<u32> {
    if is_same(other, symbols, length) { other == symbols }
  }
}

// The two also start and end alike, so that one can take the other's place in a longer sequence.
pub spec fn can_replace(a: [u32], b: [u32], length: Int) -> Bool {
  is_same(a, b, length)
    and 1 <= length <= a.size + 1
    and a[..length - 1] == b[..length - 1]
    and a[a.size - length + 1..] == b[b.size - length + 1..]
}

pub proof fn empty_fragment(symbols: [u32]) { claim occurrences(symbols, []) == symbols.size }

pub proof fn single_symbol<T: Exact>(symbols: [T], symbol: T) {
  claim occurrences(symbols, [symbol]) == symbols.count_of(symbol)
  decreases symbols.size

  if symbols.size > 0 { single_symbol(symbols[..symbols.size - 1], symbol) }
}

pub proof fn occurring<T: Exact>(symbols: [T], at: Int, length: Int) {
  require length >= 1, 0 <= at <= symbols.size - length
  claim occurrences(symbols, symbols[at..at + length]) > 0
  decreases symbols.size

  if at + length < symbols.size { occurring(symbols[..symbols.size - 1], at, length) }
}

// Returns where a fragment last starts, if it occurs.
pub spec fn place_of(symbols: [u32], fragment: [u32]) -> Int {
  claim if occurrences(symbols, fragment) > 0 {
    0 <= result <= symbols.size - fragment.size
      and symbols[result..result + fragment.size] == fragment
  }

  if symbols.size == 0 or ends_in(symbols, fragment) { return symbols.size - fragment.size }
  place_of(symbols[..symbols.size - 1], fragment)
}

// A fragment of one sequence is somewhere in each of its shuffles.
pub proof fn finding(a: [u32], b: [u32], at: Int, length: Int) {
  require is_same(a, b, length) or is_same(b, a, length),
    1 <= length < list_limit,
    0 <= at <= a.size - length

  spec found = place_of(b, a[at..at + length])
  claim 0 <= found <= b.size - length and b[found..found + length] == a[at..at + length]

  occurring(a, at, length)
}

pub proof fn replacing(before: [u32], a: [u32], b: [u32], after: [u32], length: Int) {
  require can_replace(a, b, length)
  claim is_same(before + a + after, before + b + after, length)

  prove every fragment: List<u32> {
    if fragment.size <= length {
      occurrences(before + a + after, fragment) == occurrences(before + b + after, fragment)
    }
  } by {
    if fragment.size <= length {
      with_before(before, a, length - 1, fragment)
      with_before(before, b, length - 1, fragment)
      with_after(before + a, before + b, after, length, fragment)
    }
  }
}

pub proof fn dropping_first(a: [u32], b: [u32], overlap: Int) {
  require 0 <= overlap < a.size, is_same(a, b, overlap + 1), a[..overlap + 1] == b[..overlap + 1]
  claim is_same(a[1..], b[1..], overlap + 1)

  prove every fragment: List<u32> {
    if fragment.size <= overlap + 1 {
      occurrences(a[1..], fragment) == occurrences(b[1..], fragment)
    }
  } by {
    with_before(a[..1], a[1..], overlap, fragment)
    with_before(b[..1], b[1..], overlap, fragment)
  }
}

// A fragment that reaches back into `before` ends in the first `head` symbols.
pub proof fn with_before(before: [u32], symbols: [u32], head: Int, fragment: [u32]) {
  require 0 <= head <= symbols.size, fragment.size <= head + 1
  claim occurrences(before + symbols, fragment) - occurrences(symbols, fragment)
    == occurrences(before + symbols[..head], fragment) - occurrences(symbols[..head], fragment)
  decreases symbols.size

  if symbols.size > head {
    with_before(before, symbols[..symbols.size - 1], head, fragment)
  }
}

proof fn with_after(a: [u32], b: [u32], after: [u32], length: Int, fragment: [u32]) {
  require 1 <= length <= a.size + 1, a.size == b.size, fragment.size <= length
  require a[a.size - length + 1..] == b[b.size - length + 1..]
  claim occurrences(a + after, fragment) - occurrences(a, fragment)
    == occurrences(b + after, fragment) - occurrences(b, fragment)
  decreases after.size

  if after.size > 0 { with_after(a, b, after[..after.size - 1], length, fragment) }
}

// No symbol is listed twice, and each position fits in a label.
pub spec fn is_alphabet<T: Exact>(alphabet: [T]) -> Bool {
  alphabet.size <= 1 << 32 and every j in 0..alphabet.size {
    every i in 0..j { not identical(alphabet[i], alphabet[j]) }
  }
}

pub spec fn spells<T: Exact>(labels: [u32], alphabet: [T], symbols: [T]) -> Bool {
  labels.size == symbols.size and every at, label in labels {
    label < alphabet.size and identical(alphabet[label], symbols[at])
  }
}

// What's kept of the labels is kept of the symbols, and the other way round.
pub proof fn spelling_same<T: Owned>(
  alphabet: [T],
  a: [u32],
  b: [u32],
  a_symbols: [T],
  b_symbols: [T],
  length: Int,
) {
  require is_alphabet(alphabet), spells(a, alphabet, a_symbols), spells(b, alphabet, b_symbols)
  claim is_same(a, b, length) == is_same(a_symbols, b_symbols, length)

  if is_same(a, b, length) {
    prove every fragment: List<T> {
      if fragment.size <= length {
        occurrences(a_symbols, fragment) == occurrences(b_symbols, fragment)
      }
    } by {
      in_symbols(alphabet, a, a_symbols, fragment)
    }
  }

  if is_same(a_symbols, b_symbols, length) {
    prove every fragment: List<u32> {
      if fragment.size <= length { occurrences(a, fragment) == occurrences(b, fragment) }
    } by {
      in_labels(alphabet, a, a_symbols, fragment)
    }
  }
}

// Counts a fragment of symbols by its labels.
pub proof fn in_symbols<T: Exact>(alphabet: [T], labels: [u32], symbols: [T], fragment: [T]) {
  require is_alphabet(alphabet), spells(labels, alphabet, symbols)
  claim occurrences(symbols, fragment)
    == if is_known(alphabet, fragment) {
      occurrences(labels, labels_of(alphabet, fragment))
    } else {
      0
    }
}

// Counts a fragment of labels by its symbols.
pub proof fn in_labels<T: Exact>(alphabet: [T], labels: [u32], symbols: [T], fragment: [u32]) {
  require is_alphabet(alphabet), spells(labels, alphabet, symbols)
  claim occurrences(labels, fragment)
    == if fragment.all(label => label < alphabet.size) {
      occurrences(symbols, symbols_of(alphabet, fragment))
    } else {
      0
    }
}

pub spec fn is_known<T: Exact>(alphabet: [T], symbols: [T]) -> Bool {
  symbols.all(symbol => label_of(alphabet, symbol) is not none)
}

pub spec fn labels_of<T: Exact>(alphabet: [T], symbols: [T]) -> [u32] {
  claim result.size == symbols.size
  claim if is_known(alphabet, symbols) { spells(result, alphabet, symbols) }

  symbols.map(symbol => label_of(alphabet, symbol) else 0)
}

pub spec fn symbols_of<T: Exact>(alphabet: [T], labels: [u32]) -> [T] {
  claim result.size <= labels.size
  claim if labels.all(label => label < alphabet.size) { spells(labels, alphabet, result) }

  if alphabet.size == 0 { return [] }
  labels.map(label => alphabet.get(label) else alphabet[0])
}

spec fn label_of<T: Exact>(alphabet: [T], symbol: T) -> u32? {
  u32.of(try alphabet.find_where(other => identical(other, symbol)))
}
