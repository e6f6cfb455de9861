// Checks a motif test's memory with numbers and with arrays as its symbols. The arrays themselves
// take 4 GB. Build it with `stet build slow/larger_symbols.stet -o tmp/larger_symbols`, and run
// that.

import /test/helpers/symbol_memory { check_memory }

fn main() {
  check_memory("whole numbers", number => number)
  check_memory("arrays", number => [number; 16])
}
