// Is "search, item, cart" a real habit in this shop's log, or is it only common because its two
// pairs are? Compare the log with shuffles that have the same pairs.

import fragments { CountOutOfReach, Shuffler }
import random

// A full stop ends each visit.
const log = """
  home search item cart home deals item home search item cart home deals item home pay .
  home deals item home search item cart home deals item home search item cart pay .
  home search item cart home deals item home deals item home search item cart home exit .
  home deals item home search item cart home search item cart home deals item exit .
  """

const rounds = 999

fn occurrences(events: [Text], motif: [Text]) -> Int {
  var found = 0
  for at in 0..events.size { found += Int(events[at..].starts_with(motif)) }
  found
}

fn events_in(text: Str) -> List<Text> { text.words().map(word => "{word}") }

// A long log may have too many different pairs to count, and can be tested all the same.
fn how_many(shuffler: Shuffler<Text>) -> Text {
  count = shuffler.count() catch CountOutOfReach(_) { return "An uncounted number of" }
  "{count}"
}

fn main() {
  events = events_in(log)
  shuffler = Shuffler<Text>.new(events, 2, separators: ["."])
  Console.print("{how_many(shuffler)} logs have the same pairs in each visit.")

  var rng = random.new(2027)
  for name in ["search item cart", "home search item", "cart home deals"] {
    motif = events_in(name)
    observed = occurrences(events, motif)

    // The log itself counts as one more shuffle, so p is never 0.
    var as_often = 1
    for _ in 0..rounds {
      if occurrences(shuffler.draw(edit rng), motif) >= observed { as_often += 1 }
    }

    p = F64(as_often) / F64(rounds + 1)
    verdict = if p < 0.01 { "more than its pairs explain" } else { "its pairs explain it" }
    Console.print("{name}: {observed} times, p = {p.to_fixed(3)}, {verdict}")
  }
}
