// The large sequences that the benchmark times, and that the scripts check.

import fragments { Shuffler }
import random

pub type Kind = dna | doubled_dna | words | sessions | there_and_back

pub const separator = -1

pub fn sequence(kind: Kind, size: Size, edit rng: random.Rng) -> List<Int> {
  match kind {
    :dna => List.filled_by(size, _ => rng.below(4))
    :doubled_dna => List.filled_by(size / 2, _ => rng.below(4)).repeat(2)
    // Zipf's law, with a vocabulary of a tenth of the size.
    :words => List.filled_by(size, _ => F64(size / 10).pow(rng.float()).to_int_clamped(0, size))
    :sessions =>
      List.filled_by(size, _ => if rng.below(30) == 0 { separator } else { rng.below(6) })
    // The worst case for a draw: once around a loop of distinct symbols, and then back again.
    :there_and_back => List.filled_by(size, at => min(at, size - at) % (size / 2))
  }
}

// The sequence that the benchmark has for this kind and size.
pub fn seeded(kind: Kind, size: Size) -> List<Int> {
  var rng = random.new(1)
  sequence(kind, size, edit rng)
}

pub fn prepared(kind: Kind, size: Size, length: Int, circular: Bool = false) -> Shuffler<Int> {
  Shuffler<Int>.new(seeded(kind, size), length, [separator], circular)
}
