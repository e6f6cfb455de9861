import ./sequences { prepared }

fn has_shuffles(kind: Kind, size: Size) -> Bool { not prepared(kind, size, 2).has_only_original() }

test "the worst case can be timed at a round size" { expect has_shuffles(:there_and_back, 100_000) }

test "every kind of sequence has shuffles to time, at odd and even sizes" {
  expect has_shuffles(each(Kind.all), each(200..=211))
}

test "a refusal is reported, and a count with no limit is given" {
  shuffler = prepared(:dna, 1_000, 6)
  expect count_verdict(shuffler, 0) == "refused the count as out of reach"
  expect count_verdict(shuffler, none) == "counted {shuffler.count().bit_length()} bits"
}
