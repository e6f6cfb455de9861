// Lemmas about which sequences qualify.

part of rules

import ./ends

pub proof fn whole_is_same<T: Owned>(other: [T], original: [T], length: Int, fixed: [Bool]) {
  require is_line_shuffle(other, original, length, fixed)
  claim is_same(other, original, length)

  prove is_break(fixed, -1) and is_break(fixed, fixed.size)
}

// Shuffling a part that has no separator leaves a shuffle a shuffle.
pub proof fn replacing_part(
  before: [u32],
  after: [u32],
  original: [u32],
  length: Int,
  fixed: [Bool],
  from: Int,
  to: Int,
) {
  require is_line_shuffle(before, original, length, fixed), after.size == before.size
  require 0 <= from <= to <= before.size, every at in from..to { not fixed[at] }
  require after[..from] == before[..from], after[to..] == before[to..]
  require makeup.can_replace(after[from..to], before[from..to], length)
  claim is_line_shuffle(after, original, length, fixed)

  prove every start in 0..fixed.size + 1 {
    every end in start..fixed.size + 1 {
      if is_break(fixed, start - 1) and is_break(fixed, end) {
        is_same(after[start..end], original[start..end], length)
      }
    }
  } by {
    if start <= from and to <= end {
      makeup.replacing(
        before[start..from],
        after[from..to],
        before[from..to],
        before[to..end],
        length,
      )
    }
  }
}

// What's kept of the labels is kept of the symbols, and the other way round.
pub proof fn spelling<T: Owned>(
  labeled: Request<u32>,
  alphabet: [T],
  request: Request<T>,
  labels: [u32],
  symbols: [T],
) {
  require is_spelling(labeled, alphabet, request), makeup.spells(labels, alphabet, symbols)
  claim labeled.allows(labels) == request.allows(symbols)

  spec turn = request.turn()
  around.spelling(alphabet, labels, labeled.symbols, symbols, request.symbols, request.length)
  spelling_line(
    alphabet,
    turned(labels, turn),
    turned(labeled.symbols, turn),
    turned(symbols, turn),
    turned(request.symbols, turn),
    request.length,
    turned(request.fixed, turn),
  )
}

// A shuffle of the turned sequence is a shuffle of the sequence, once it's turned back.
pub proof fn turning_back(request: Request<u32>, other: [u32]) {
  spec turn = request.turn()

  require request.is_valid()
  require is_line_shuffle(
    turned(other, turn),
    turned(request.symbols, turn),
    request.length,
    turned(request.fixed, turn),
  )

  claim request.allows(other)

  whole_is_same(
    turned(other, turn),
    turned(request.symbols, turn),
    request.length,
    turned(request.fixed, turn),
  )
  around.closing(turned(other, turn), turned(request.symbols, turn), request.length)
  around.turning(other, turn, request.length)
  around.turning(request.symbols, turn, request.length)
}

proof fn spelling_line<T: Owned>(
  alphabet: [T],
  a: [u32],
  b: [u32],
  a_symbols: [T],
  b_symbols: [T],
  length: Int,
  fixed: [Bool],
) {
  require makeup.is_alphabet(alphabet)
  require makeup.spells(a, alphabet, a_symbols), makeup.spells(b, alphabet, b_symbols)
  claim is_line_shuffle(a, b, length, fixed) == is_line_shuffle(a_symbols, b_symbols, length, fixed)

  if keeps_separators(a, b, fixed) {
    prove every start in 0..fixed.size + 1 {
      every end in start..fixed.size + 1 {
        is_same(a[start..end], b[start..end], length)
          == is_same(a_symbols[start..end], b_symbols[start..end], length)
      }
    } by {
      makeup.spelling_same(
        alphabet,
        a[start..end],
        b[start..end],
        a_symbols[start..end],
        b_symbols[start..end],
        length,
      )
    }
  }
}

// When the original is the only shuffle.

// A line has another shuffle exactly when one of its stretches does.
pub proof fn one_more_part(original: [u32], length: Int, fixed: [Bool], start: Int, end: Int) {
  require length >= 1, 0 <= start <= end <= original.size < list_limit, fixed.size == original.size
  require is_break(fixed, start - 1), is_break(fixed, end), every at in start..end { not fixed[at] }

  spec stretch = original[start..end]
  claim if makeup.is_unique(stretch, length) and is_settled(original, length, fixed, start) {
    is_settled(original, length, fixed, end + 1)
  }

  claim if is_settled(original, length, fixed, original.size) { makeup.is_unique(stretch, length) }

  if is_settled(original, length, fixed, original.size) {
    if stretch.size > length {
      prove every other: List<u32> {
        if is_same(other, stretch, length) { other == stretch }
      } by {
        spec whole = original[..start] + other + original[end..]
        ends.same_ends(other, stretch, length)
        replacing_part(original, whole, original, length, fixed, start, end)
      }
    }
  }
}

// Turning a pinned ring doesn't change whether it has another shuffle.
pub proof fn only_when_settled(request: Request<u32>) {
  require request.is_valid(), not request.is_free_ring()

  spec turn = request.turn()
  spec line = turned(request.symbols, turn)
  spec fixed = turned(request.fixed, turn)
  claim request.allows_only_original() == is_settled(line, request.length, fixed, line.size)

  if request.allows_only_original() {
    prove every other: List<u32> {
      if is_line_shuffle(other, line, request.length, fixed) { other == line }
    } by {
      spec back = turned(other, line.size - turn)
      turning_back(request, back)
    }
  }
}

// A shuffle has no new symbols, so labels can spell every one.
pub proof fn spelling_only<T: Owned>(labeled: Request<u32>, alphabet: [T], request: Request<T>) {
  require is_spelling(labeled, alphabet, request), labeled.is_valid()
  claim labeled.allows_only_original() == request.allows_only_original()

  if labeled.allows_only_original() {
    prove every other: List<T> {
      if request.allows(other) { request.is_original(other) }
    } by {
      spec labels = makeup.labels_of(alphabet, other)
      nothing_is_lost(request, other)
      prove every symbol in other { request.symbols.count_of(symbol) > 0 }
      spelling(labeled, alphabet, request, labels, other)
      spelling_original(labeled, alphabet, request, labels, other)
    }
  }

  if request.allows_only_original() {
    prove every other: List<u32> {
      if labeled.allows(other) { labeled.is_original(other) }
    } by {
      spec symbols = makeup.symbols_of(alphabet, other)
      nothing_is_lost(labeled, other)
      prove every label in other { labeled.symbols.count_of(label) > 0 }
      prove other.all(label => label < alphabet.size)
      spelling(labeled, alphabet, request, other, symbols)
    }
  }
}

proof fn spelling_original<T: Owned>(
  labeled: Request<u32>,
  alphabet: [T],
  request: Request<T>,
  labels: [u32],
  symbols: [T],
) {
  require is_spelling(labeled, alphabet, request), makeup.spells(labels, alphabet, symbols)
  claim labeled.is_original(labels) == request.is_original(symbols)
}

// What follows for single symbols.

pub proof fn nothing_is_lost<T: Owned>(request: Request<T>, other: [T]) {
  require request.is_valid(), request.allows(other)
  claim every symbol: T { other.count_of(symbol) == request.symbols.count_of(symbol) }

  spec symbols = request.symbols
  if not request.circular { whole_is_same(other, symbols, request.length, request.fixed) }
  prove every symbol: T { other.count_of(symbol) == symbols.count_of(symbol) } by {
    makeup.single_symbol(other + other, symbol)
    makeup.single_symbol(symbols + symbols, symbol)
  }
}

pub proof fn nothing_crosses<T: Owned>(
  request: Request<T>,
  other: [T],
  start: Int,
  end: Int,
  symbol: T,
) {
  require request.is_valid(), request.allows(other), request.encloses(start, end)
  claim other[start..end].count_of(symbol) == request.symbols[start..end].count_of(symbol)

  // The part still lies between two breaks once a ring is turned into a line.
  spec turn = request.turn()
  spec fixed = turned(request.fixed, turn)
  prove is_break(fixed, start - turn - 1) and is_break(fixed, end - turn)
  prove is_same(other[start..end], request.symbols[start..end], request.length)
  makeup.single_symbol(other[start..end], symbol)
}
