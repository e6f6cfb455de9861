// What qualifies as a shuffle, from the spec's words alone. Nothing here calls the package.

// Returns every word of `size` symbols from an alphabet.
pub fn all_words(alphabet: Str, size: Size) -> List<List<u8>> {
  var words: List<List<u8>> = [[]]
  for _ in 0..size {
    words = words.flat_map(word => alphabet.bytes.map(symbol => concat([word, [symbol]])))
  }

  words
}

// Returns all of a word's fragments of up to `length` symbols, sorted. Two words are shuffles of
// each other when these are equal.
pub fn makeup(word: [u8], length: Size) -> List<List<u8>> {
  var found = List<List<u8>>()
  for size in 1..=min(length, word.size) {
    for at in 0..=word.size - size { found.push(copy word[at..at + size]) }
  }

  found.sorted()
}

// Divides all the words of one size into groups that are shuffles of each other.
pub fn groups(alphabet: Str, size: Size, length: Size) -> List<List<List<u8>>> {
  all_words(alphabet, size).group_by(word => makeup(word, length)).values()
}

// With `|` as a separator, each stretch has to keep its own makeup, and so its size and its place.
pub fn separated_groups(alphabet: Str, size: Size, length: Size) -> List<List<List<u8>>> {
  all_words(alphabet, size)
    .group_by(word => word.split('|').map(part => makeup(part, length)))
    .values()
}

pub fn rotated(word: [u8], turn: Size) -> List<u8> { concat([word[turn..], word[..turn]]) }

// Returns a ring's different rotations, sorted.
pub fn rotations(word: [u8]) -> List<List<u8>> {
  Set.of(List.filled_by(word.size, turn => rotated(word, turn))).into_list().sorted()
}

// Like `makeup`, but a fragment starts at every position, and may run on past the end.
pub fn ring_makeup(word: [u8], length: Size) -> List<List<u8>> {
  var found = List<List<u8>>()
  for size in 1..=length {
    for at in 0..word.size {
      found.push(List.filled_by(size, i => word[(at + i) % word.size]))
    }
  }

  found.sorted()
}

// Like `groups`, for rings. Each is given as its first rotation.
pub fn ring_groups(alphabet: Str, size: Size, length: Size) -> List<List<List<u8>>> {
  rings = all_words(alphabet, size).filter(word => rotations(word)[0] == word)
  rings.group_by(word => ring_makeup(word, length)).values()
}

// Like `separated_groups`, for the rings that have a separator. Their first and last stretches are
// one.
pub fn pinned_ring_groups(alphabet: Str, size: Size, length: Size) -> List<List<List<u8>>> {
  all_words(alphabet, size)
    .filter(word => word.has('|'))
    .group_by(word => {
      parts = word.split('|').list()
      around = makeup(concat([parts[parts.size - 1], parts[0]]), length)
      (parts[0].size, around, parts[1..parts.size - 1].map(part => makeup(part, length)))
    })
    .values()
}

// Counts a word's shuffles by growing every possible one from its start, a symbol at a time. This
// reaches longer words and larger alphabets than `groups` can.
pub fn count_by_search(word: [u8], length: Size) -> Int {
  var unused = Map<List<u8>, Int>(), start = copy word[..length - 1]
  for at in 0..=word.size - length { unused.increment(word[at..at + length]) }
  completions(edit start, edit unused, word.size)
}

fn completions(edit word: List<u8>, edit unused: Map<List<u8>, Int>, size: Size) -> Int {
  if word.size == size { return 1 }
  var total = 0
  for fragment in unused.keys() {
    if unused[fragment] == 0 or not word.ends_with(fragment[..fragment.size - 1]) { continue }
    unused[fragment] -= 1
    word.push(fragment[fragment.size - 1])
    total += completions(edit word, edit unused, size)
    _ = word.pop()
    unused[fragment] += 1
  }

  total
}
