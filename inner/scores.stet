// One motif's counts in a sample, and how far a count stands out from them. It's all whole numbers,
// so that equal scores are equal exactly.

import big { Integer }

// A score's square, as a fraction that isn't in its lowest terms. So compare two by `is_above`.
pub data Score { numerator: i128, denominator: i128 }

pub const zero = Score { numerator: 0, denominator: 1 }

pub fn Score.is_above(self, other: Score) -> Bool {
  claim result == (@numerator * other.denominator > other.numerator * @denominator)

  if @numerator.checked_mul(other.denominator) is some(left)
      and other.numerator.checked_mul(@denominator) is some(right) {
    return left > right
  }

  product(@numerator, other.denominator).compare(product(other.numerator, @denominator)) > 0
}

fn product(a: i128, b: i128) -> Integer { Integer.from_i128(a).mul(Integer.from_i128(b)) }

// The fraction is rounded only once, so equal scores give the same float.
pub fn Score.to_float(self) -> F64 {
  square = Integer.from_i128(@numerator).divide_to_float(Integer.from_i128(@denominator))
  (square else panic("a score's denominator isn't 0")).sqrt()
}

// `observed` is the count in the original. `members` is how many sequences have been added, of
// which `as_many` have at least that count, and `as_few` at most.
pub type Summary {
  pub readonly observed: u32,
  pub readonly lowest: u32,
  pub readonly highest: u32,
  pub readonly members: u32 = 0,
  pub readonly as_many: u32 = 0,
  pub readonly as_few: u32 = 0,
  total: Int = 0,
  squares: i128 = 0,
}

// The original still has to be added, like any other member of the sample.
pub fn Summary.new(observed: u32) -> Summary {
  Summary { observed, lowest: observed, highest: observed }
}

// Adds `members` sequences that each have the motif `count` times.
pub fn Summary.add(edit self, count: u32, members: u32) {
  if members == 0 { return }
  @lowest = min(@lowest, count)
  @highest = max(@highest, count)
  @members += members
  if count >= @observed { @as_many += members }
  if count <= @observed { @as_few += members }
  @total += Int(count) * members
  @squares += i128(count) * count * members
}

pub fn Summary.mean(self) -> F64 { F64(@total) / F64(@members) }

// This is (count - mean)² / (variance + 1), with both parts multiplied by `members` squared.
pub fn Summary.score_of(self, count: u32) -> Score {
  distance = i128(count) * @members - @total
  spread = @squares * @members - i128(@total) * @total
  Score { numerator: distance * distance, denominator: spread + i128(@members) * @members }
}

// The score in the original.
pub fn Summary.score(self) -> Score { @score_of(@observed) }
