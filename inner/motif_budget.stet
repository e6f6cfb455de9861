// The memory that one motif test may still use. It's all worked out from sizes, and never measured,
// so the same test is refused on every machine. The prices are in motif_prices.stet.

// The test would need more memory than it's allowed.
pub data TooLarge {}

TooLarge is Shown {
  fn text(self) -> Text {
    "the motif test would need over 2 GB of memory; try fewer rounds, a smaller survey size, a "
      + "few named motifs, or a shorter sequence"
  }
}

pub unique type MotifBudget { left: Size }

// Tests pass fewer `bytes`, to reach the end of the memory without using gigabytes.
pub fn MotifBudget.new(bytes: Size = 2_000_000_000) -> MotifBudget { MotifBudget { left: bytes } }

// Fails if there's no room for so many more bytes.
pub fn MotifBudget.check_room(self, bytes: i128) fails TooLarge {
  if bytes > @left { fail TooLarge {} }
}

// Sets bytes aside for the rest of the test.
pub fn MotifBudget.spend(edit self, bytes: i128) fails TooLarge {
  @check_room(bytes)
  @left -= Int(bytes)
}
