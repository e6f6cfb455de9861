// The counts of a sequence's fragments force its first and last `length - 1` symbols. This module
// is only for proofs.

import ./makeup { can_replace, ends_in, is_same, list_limit, occurrences }

const all_symbols = 1 << 32

pub proof fn same_ends(a: [u32], b: [u32], length: Int) {
  require is_same(a, b, length), 1 <= length <= a.size + 1, a.size < list_limit
  claim can_replace(a, b, length)

  if length > 1 {
    spec head = a[..length - 1]
    same_extensions(a, b, length, head, all_symbols)
    first_is_not_preceded(a, head)

    spec tail = a[a.size - length + 1..]
    same_extensions(a, b, length, tail, all_symbols)
    last_is_not_followed(a, tail)
  }
}

// Counts the places where `word` comes after a symbol that's below `limit`.
spec fn preceded(symbols: [u32], word: [u32], limit: Int) -> Int {
  decreases limit

  if not (0 < limit <= all_symbols) { return 0 }
  preceded(symbols, word, limit - 1) + occurrences(symbols, [u32(limit - 1)] + word)
}

// Counts the places where it comes before one.
spec fn followed(symbols: [u32], word: [u32], limit: Int) -> Int {
  decreases limit

  if not (0 < limit <= all_symbols) { return 0 }
  followed(symbols, word, limit - 1) + occurrences(symbols, word + [u32(limit - 1)])
}

proof fn same_extensions(a: [u32], b: [u32], length: Int, word: [u32], limit: Int) {
  require is_same(a, b, length), word.size < length, word.size < list_limit
  claim preceded(a, word, limit) == preceded(b, word, limit)
  claim followed(a, word, limit) == followed(b, word, limit)
  decreases limit

  if 0 < limit <= all_symbols { same_extensions(a, b, length, word, limit - 1) }
}

proof fn first_is_not_preceded(symbols: [u32], word: [u32]) {
  require word.size > 0
  claim occurrences(symbols, word)
    == preceded(symbols, word, all_symbols)
      + Int(word.size <= symbols.size and symbols[..word.size] == word)
  decreases symbols.size

  one_more_symbol(symbols, word, all_symbols)
  if symbols.size > 0 { first_is_not_preceded(symbols[..symbols.size - 1], word) }
}

proof fn last_is_not_followed(symbols: [u32], word: [u32]) {
  require word.size > 0
  claim occurrences(symbols, word)
    == followed(symbols, word, all_symbols) + Int(ends_in(symbols, word))
  decreases symbols.size

  one_more_symbol(symbols, word, all_symbols)
  if symbols.size > 0 { last_is_not_followed(symbols[..symbols.size - 1], word) }
}

// What a sequence's last symbol adds to the two counts.
proof fn one_more_symbol(symbols: [u32], word: [u32], limit: Int) {
  require 0 <= limit <= all_symbols

  spec last = symbols.size - 1
  claim if last < 0 {
    preceded(symbols, word, limit) == 0 and followed(symbols, word, limit) == 0
  } else {
    preceded(symbols, word, limit)
        == preceded(symbols[..last], word, limit)
          + Int(word.size <= last and ends_in(symbols, word) and symbols[last - word.size] < limit)
      and followed(symbols, word, limit)
        == followed(symbols[..last], word, limit)
          + Int(ends_in(symbols[..last], word) and symbols[last] < limit)
  }

  decreases limit

  if limit > 0 { one_more_symbol(symbols, word, limit - 1) }
}
