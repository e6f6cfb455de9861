// Checks that the default limit still gives two slow counts. The second takes 110 s in README.md's
// table. Build it with `stet build slow/long_counts.stet -o tmp/long_counts`, and run that.

import /bench/sequences { prepared }
import /test/helpers/checks { check_count }

fn main() {
  check_count("100,000 words", prepared(:words, 100_000, 2).count(), 479_690, 179706472)
  check_count("dna at 7", prepared(:dna, 100_000, 7).count(), 163_288, 259062414)
}
