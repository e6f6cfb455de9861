import fragments { Shuffler }
import random

fn has_shuffles(kind: Kind, size: Size) -> Bool {
  var rng = random.new(1)
  not Shuffler<Int>.new(sequence(kind, size, edit rng), 2, [separator]).has_only_original()
}

test "the worst case can be timed at a round size" { expect has_shuffles(:there_and_back, 100_000) }

test "every kind of sequence has shuffles to time, at odd and even sizes" {
  expect has_shuffles(each(Kind.all), each(200..=211))
}
