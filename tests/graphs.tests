// Makes graphs for the tests in inner/.

import /inner/labels
import /inner/overlaps { Overlaps }

pub fn of_line(symbols: [u32], length: Size) -> Overlaps {
  Overlaps.of_nodes(symbols, labels.of_fragments(symbols, length - 1), length)
}
