// Checks that a test of 300,000 named motifs keeps to its memory limit. slow/larger_symbols.stet
// does the same with other kinds of symbol.

import ./helpers/symbol_memory { check_memory }

fn main() { check_memory("short words", number => "w{number}") }
