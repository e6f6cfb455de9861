type Bit = u32 where it <= 1

test "symbols are labeled in the order that they first appear" {
  (labels, alphabet) = of_symbols("banana".char_list())
  expect labels == Labels { at: [0, 1, 2, 1, 2, 1], count: 3 }
  expect alphabet == ['b', 'a', 'n']
}

test "two fragments share a label exactly when they're equal" (bits: List<Bit>) {
  symbols = bits.map(bit => u32(bit))
  for length in 0..=min(symbols.size, 11) {
    labels = of_fragments(symbols, length)
    var distinct = List<List<u32>>()
    expect labels.at.size == symbols.size - length + 1
    for at, label in labels.at {
      fragment = copy symbols[at..at + length]
      distinct.push_unique(fragment)
      expect distinct.find(fragment) == Int(label)
    }

    expect labels.count == distinct.size
  }
}
