// Counts shuffles by growing words a symbol at a time, and remembering what's been counted. This
// reaches far longer words than model.tests can list. Nothing here calls the package, or uses
// trees, determinants or Burnside's lemma as it does.

// The distinct fragments of one length, and how often each has to be used.
pub type Walks {
  fragments: List<List<u8>>,
  copies: List<Int>,
  known: Map<(List<u8>, List<Int>), i128> = Map(),
}

pub fn Walks.of_line(word: [u8], length: Size) -> Walks {
  var copies = Map<List<u8>, Int>()
  for at in 0..=word.size - length { copies.increment(word[at..at + length]) }
  Walks { fragments: copies.keys(), copies: copies.values() }
}

pub fn Walks.of_ring(word: [u8], length: Size) -> Walks {
  Walks.of_line(word.repeat(length)[..word.size + length - 1], length)
}

// Counts the ways to go on from `overlap`, the last `length - 1` symbols, and use all that's left.
fn Walks.completions(edit self, overlap: [u8], left: [Int]) -> i128 {
  if left.all(copies => copies == 0) { return 1 }
  key = (overlap.list(), left.list())
  if @known.get(key) is some(total) { return total }

  var total: i128 = 0
  for kind in 0..left.size { total += @completions_by(kind, overlap, left) }
  @known[key] = total
  total
}

// The same, for just those whose next fragment is of this kind.
fn Walks.completions_by(edit self, kind: Size, overlap: [u8], left: [Int]) -> i128 {
  if left[kind] == 0 or not @fragments[kind].starts_with(overlap) { return 0 }
  var rest = copy left
  rest[kind] -= 1
  @completions(@fragments[kind][1..].list(), rest)
}

// Puts all the words that start as this one does in a row. Returns how many come before it, and
// how many there are.
pub fn Walks.rank(edit self, word: [u8]) -> (i128, i128) {
  length = @fragments[0].size
  var left = copy @copies, before: i128 = 0
  total = @completions(word[..length - 1], left)
  for at in 0..=word.size - length {
    kind = @fragments.find(word[at..at + length].list()) else panic("the word has a new fragment")
    for earlier in 0..kind {
      before += @completions_by(earlier, word[at..at + length - 1], left)
    }

    if left[kind] == 0 { panic("the word has a fragment too often") }
    left[kind] -= 1
  }

  (before, total)
}

// Counts the words that have the ring's fragments and are made of `laps` equal laps. Each rotation
// is a different word.
pub fn Walks.words_of_laps(edit self, laps: Int) -> i128 {
  if @copies.any(copies => copies % laps != 0) { return 0 }
  lap = @copies.map(copies => copies / laps)
  starts = Set.of(@fragments.map(fragment => fragment[1..].list()))
  var total: i128 = 0
  for start in starts { total += @completions(start, lap) }
  total
}

// A ring that repeats itself exactly `laps` times has `size / laps` different rotations.
pub fn Walks.rings(edit self) -> i128 {
  size = @copies.sum()
  var exactly = List.filled(size + 1, i128(0)), total: i128 = 0
  for laps in reverse 1..=size {
    exactly[laps] = @words_of_laps(laps)
    for more in 2 * laps..=size by laps { exactly[laps] -= exactly[more] }
    total += exactly[laps] / (size / laps)
  }

  total
}
