// What qualifies as a shuffle, from the spec's words alone. Nothing here calls the package.

// Returns every word of `size` symbols from an alphabet.
pub fn all_words(alphabet: Str, size: Size) -> List<List<u8>> {
  var words: List<List<u8>> = [[]]
  for _ in 0..size {
    words = words.flat_map(word => alphabet.bytes.map(symbol => concat([word, [symbol]])))
  }

  words
}

// Returns all of a word's fragments of up to `length` symbols, sorted. Two words are shuffles of
// each other when these are equal.
pub fn makeup(word: [u8], length: Size) -> List<List<u8>> {
  var found = List<List<u8>>()
  for size in 1..=min(length, word.size) {
    for at in 0..=word.size - size { found.push(copy word[at..at + size]) }
  }

  found.sorted()
}

// Divides all the words of one size into groups that are shuffles of each other.
pub fn groups(alphabet: Str, size: Size, length: Size) -> List<List<List<u8>>> {
  all_words(alphabet, size).group_by(word => makeup(word, length)).values()
}

// With `|` as a separator, each stretch has to keep its own makeup, and so its size and its place.
pub fn separated_groups(alphabet: Str, size: Size, length: Size) -> List<List<List<u8>>> {
  all_words(alphabet, size)
    .group_by(word => word.split('|').map(part => makeup(part, length)))
    .values()
}
