// Is "search, item, cart" a real habit in this shop's log, or is it only common because its two
// pairs are? Compare the log with shuffles that have the same pairs.

import fragments { CountOutOfReach, MotifRow, Shuffler }
import random
import ./shop { events_in }

const rounds = 999

// A long log may have too many different pairs to count, and can be tested all the same.
fn how_many(shuffler: Shuffler<Text>) -> Text {
  count = shuffler.count() catch CountOutOfReach(_) { return "An uncounted number of" }
  "{count}"
}

// Several motifs are tried, so only the adjusted p can be trusted.
fn stands_out(row: MotifRow<Text>) -> Bool { row.adjusted_p <= 0.01 }

fn describe(row: MotifRow<Text>) -> Text {
  verdict = if not row.has_varied {
    "no shuffle changed it"
  } else if not stands_out(row) {
    "its pairs explain it"
  } else if F64(row.count) > row.mean {
    "more than its pairs explain"
  } else {
    "less than its pairs explain"
  }

  "{row.motif.join(" ")}: {row.count} times, mean {row.mean.to_fixed(1)}, "
    + "adjusted p = {row.adjusted_p.to_fixed(3)}, {verdict}"
}

fn main() {
  shuffler = shop.shuffler()
  Console.print("{how_many(shuffler)} logs have the same pairs in each visit.")

  var rng = random.new(2027)
  motifs = ["search item cart", "home search item", "cart home deals"].map(name => events_in(name))
  named = shuffler.test_motifs(motifs, rounds, edit rng)
  Console.print("{named.frozen} of the {named.symbols} events are frozen.")
  for row in named.rows() { Console.print(describe(row)) }

  rng = random.new(2027)
  survey = shuffler.survey(3, rounds, edit rng)
  Console.print("Of all {survey.row_count()} triples, these stand out:")
  for row in survey.rows().filter(stands_out) { Console.print(describe(row)) }
}
