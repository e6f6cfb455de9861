import fragments { Shuffler }
import random

fn has_shuffles(kind: Kind, size: Size) -> Bool {
  var rng = random.new(1)
  not Shuffler<Int>.new(sequence(kind, size, edit rng), 2, [separator]).has_only_original()
}

test "the worst case can be timed at a round size" { expect has_shuffles(:there_and_back, 100_000) }

test "every kind of sequence has shuffles to time, at odd and even sizes" {
  expect has_shuffles(each(Kind.all), each(200..=211))
}

test "a refusal is reported, and a count with no limit is given" {
  var rng = random.new(1)
  shuffler = Shuffler<Int>.new(sequence(:dna, 1_000, edit rng), 6)
  expect count_verdict(shuffler, 0) == "refused the count as out of reach"
  expect count_verdict(shuffler, none) == "counted {shuffler.count().bit_length()} bits"
}
