// Worked examples of a survey's least count, and how it fails.

import fragments { InvalidInput, MotifReport, OnlyOriginal, Shuffler, TestTooLarge }
import random
import /demo/shop
import ./reports { event_rows, letter_rows, surveyed }

fn shop_survey(least_count: Int) -> MotifReport<Text> {
  var rng = random.new(2027)
  shop.shuffler().survey(3, 999, edit rng, least_count)
}

test "a least count of 0 leaves nothing out, and 1 leaves out what only the rounds have" {
  var rng = random.new(2027)
  whole = shop.shuffler().survey(3, 999, edit rng).rows().list()
  expect whole.size == 18 and shop_survey(0).rows().list() == whole

  present = shop_survey(1).rows().list()
  expect present.size == 13 and present == whole.filter(row => row.count > 0)
  expect not present.any(row => row.motif.join(" ") == "deals item cart")
}

test "the rows that are left keep their order, and are numbered among themselves" {
  rows = event_rows(shop_survey(7))
  expect rows == [
    "search item cart: 8, 4.002, 0, 8, 0.001, 1, 0.004",
    "deals item home: 7, 3.52, 0, 7, 0.003, 1, 0.009",
    "home search item: 8, 8, 8, 8, 1, 1, 1",
    "item cart home: 7, 7, 7, 7, 1, 1, 1",
    "home deals item: 8, 8, 8, 8, 1, 1, 1",
  ]

  report = shop_survey(8)
  expect event_rows(report) == [rows[0], rows[2], rows[4]]
  expect report.row_count() == 3 and report.row(2).motif.join(" ") == "home deals item"
}

test "a survey that leaves out every motif has no rows, and still draws its rounds" {
  var rng = random.new(2027), by_hand = random.new(2027)
  shuffler = shop.shuffler()
  report = shuffler.survey(3, 999, edit rng, least_count: each(9, 1 << 32, Int.max_value()))
  expect report.row_count() == 0 and (report.frozen, report.symbols) == (0, 62)
  for _ in 0..999 { _ = shuffler.draw(edit by_hand) }
  expect shuffler.draw(edit rng) == shuffler.draw(edit by_hand)
}

test "an occurrence that runs on around a ring counts toward the least count" {
  ring = surveyed(Shuffler<u8>.new("aaabbab", 1, circular: true), 2, least_count: 2)
  expect letter_rows(ring) == [
    "aa: 2, 1.97, 1, 3, 0.76, 0.79, 1",
    "ab: 2, 2.03, 1, 3, 0.79, 0.76, 1",
    "ba: 2, 2.03, 1, 3, 0.79, 0.76, 1",
  ]

  pinned = surveyed(Shuffler<u8>.new("abab.aa", 1, ".", circular: true), 2, least_count: 2)
  expect pinned.rows().map(row => row.motif.utf8_lossy()) == ["ab", "aa"]

  line = surveyed(Shuffler<u8>.new("abab.aa", 1, "."), 2, least_count: 2)
  expect letter_rows(line) == ["ab: 2, 1.01, 0, 2, 0.18, 1, 0.49"]
}

test "a pinned ring's frozen stretch keeps its rows" {
  report = surveyed(Shuffler<u8>.new("ca.abc.aba", 2, ".", circular: true), 3, 19, least_count: 1)
  expect (report.frozen, report.symbols) == (3, 8)
  expect letter_rows(report) == [
    "bac: 1, 0.65, 0, 1, 0.65, 1, 1",
    "abc: 1, 1, 1, 1, 1, 1, 1",
    "aba: 1, 1, 1, 1, 1, 1, 1",
    "aca: 1, 1, 1, 1, 1, 1, 1",
  ]
}

test "a negative least count is refused after the rounds and the size, and before the rest" {
  banana = Shuffler<u8>.new("banana", 2)
  expect surveyed(banana, 3, 99, least_count: -1) fails :negative_least_count(-1)
  expect surveyed(banana, 3, 0, least_count: -1) fails :no_rounds(0)
  expect surveyed(banana, 2, 99, least_count: -1) fails :survey_too_short(2, 2)
  expect surveyed(banana, 3, 99, least_count: 5) fails OnlyOriginal {}
  expect "{InvalidInput.negative_least_count(-1)}" == "the least count is -1, but can't be negative"

  rounds = each(99, 500_000_000)
  expect shop.shuffler()
    .survey_with(3, rounds, _ => panic("it drew"), least_count: -7) fails :negative_least_count(-7)
}

test "a least count doesn't lift the memory limit" {
  var rng = random.new(1)
  expect shop.shuffler()
    .survey(3, each(100_000_000, 500_000_000), edit rng, least_count: 9) fails TestTooLarge {}
}

// Adjusting for only the motifs that are left would give 270 alarms at a least count of 3.
test "a least count doesn't make false alarms more common" {
  (least_count, expected) = each((0, 43), (1, 43), (2, 43), (3, 43), (4, 35))
  var rng = random.new(7), alarms = 0
  shuffler = Shuffler<u8>.new("she sells sea shells by the sea shore", 1)
  for _ in 0..1_000 {
    report = Shuffler<u8>.new(shuffler.draw(edit rng), 1).survey(2, 19, edit rng, least_count)
    alarms += Int(report.rows().any(row => row.adjusted_p <= 0.05))
  }

  expect alarms == expected  // About 50 are allowed, and these are what the seed gives.
}
