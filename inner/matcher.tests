import random
import ./motif_budget { MotifBudget, TooLarge }

fn plain_count(symbols: [u32], motif: [u32], circular: Bool) -> Int {
  starts = List.filled_by(symbols.size - if circular { 0 } else { motif.size - 1 }, at => at)
  starts.count(at => List.filled_by(motif.size, i => symbols[(at + i) % symbols.size]) == motif)
}

test "motifs that overlap, repeat and end in each other are all counted" (seed: u64) {
  var rng = random.new(seed), tally = Tally.new(), budget = MotifBudget.new()
  kinds = rng.between(1, 3)
  motifs = List.filled_by(rng.between(1, 30), _ => {
    List.filled_by(rng.between(1, 7), _ => u32(rng.below(kinds)))
  })

  matcher = Matcher.new(motifs, kinds, edit budget, table_size: each(0, 7, 1_000))
  expect matcher.motif_count() == Set.of(motifs).size
  for circular in [false, true, false, true] {
    symbols = List.filled_by(rng.between(7, 40), _ => u32(rng.below(kinds)))
    tally.clear()
    matcher.count(symbols, circular, edit tally)
    expect tally.hits.all(hit => hit.count > 0)
    for at, motif in motifs {
      counted = tally.hits.filter(hit => hit.motif == matcher.numbers[at]).sum(hit => hit.count)
      expect counted == plain_count(symbols, motif, circular)
    }
  }
}

test "long motifs are refused for their memory, but pay only once for what they share" {
  var budget = MotifBudget.new(bytes: 100_000)
  _ = Matcher.new(List.filled(10, List.filled(1_000, u32(0))), 10, edit budget)
  expect Matcher.new(
    List.filled_by(10, at => List.filled(1_000, u32(at))),
    10,
    edit budget,
  ) fails TooLarge {}
}
