// The bytes that a motif test reckons for everything that it keeps, in the order of README.md's
// table. A change to any of them changes which tests are refused.

// An entry in a Map or a Set, just after its table has doubled.
const table_entry = 32

// What a motif's figures take while they're worked out.
const figures = 64

// A round has an offset in the sample, and a hit for each different tested motif that it has. The
// original has hits too.
pub const round = 4
pub const hit = 8

// A survey makes its motifs from fragments of 2, 4, 8 and so on symbols, and has an entry for each
// different one.
pub const surveyed_motif = table_entry + figures
pub const surveyed_fragment = table_entry

// A named motif has two lists of labels: the report's, and the one that's matched. Each different
// symbol has an entry in a Set, and each different start of a motif is a node of the matcher.
pub const named_motif = 80 + figures
pub const named_symbol = 12
pub const different_named_symbol = table_entry
pub const matcher_node = 12 + table_entry

// A line is drawn into a copy of its labels, a stretch at a time. A stretch or a ring has an exit
// and a label for each step of its route, and a last exit and a position for each node.
pub const line_symbol = 4
pub const route_step = 8
pub const graph_node = 12
