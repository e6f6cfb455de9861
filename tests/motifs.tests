// Worked examples of the motif test, and how it fails.

import fragments { InvalidInput, OnlyOriginal, Shuffler, TestTooLarge }
import random
import /demo/shop { events_in }
import ./reports { event_rows, figures, letter_rows, surveyed, tested }
import ./stubs { Numbers, seeded }

test "the shop's log has one habit among three named motifs" {
  var rng = random.new(2027), by_hand = random.new(2027)
  motifs = ["search item cart", "home search item", "cart home deals"].map(name => events_in(name))
  report = shop.shuffler().test_motifs(motifs, 999, edit rng)
  expect (report.frozen, report.symbols) == (0, 62)
  expect report.rows().map(row => row.motif) == motifs
  expect report.rows().map(row => figures(row)) == [
    "8, 4.002, 0, 8, 0.001, 1, 0.003",
    "8, 8, 8, 8, 1, 1, 1",
    "5, 3.061, 0, 6, 0.103, 0.985, 0.345",
  ]

  expect report.rows().map(row => row.has_varied) == [true, false, true]
  expect report.row(0).score.to_fixed(3) == "2.551" and report.row(1).score == 0.0
  shuffler = shop.shuffler()
  for _ in 0..999 { _ = shuffler.draw(edit by_hand) }
  expect shuffler.draw(edit rng) == shuffler.draw(edit by_hand)
}

test "a survey of the shop's log has the highest scores first, and ties as they first occur" {
  var rng = random.new(2027)
  report = shop.shuffler().survey(3, 999, edit rng)
  rows = report.rows().list()
  expect rows.size == 18
  expect event_rows(report)[..4] == [
    "search item cart: 8, 4.002, 0, 8, 0.001, 1, 0.004",
    "deals item cart: 0, 3.998, 0, 8, 1, 0.001, 0.004",
    "deals item home: 7, 3.52, 0, 7, 0.003, 1, 0.009",
    "search item home: 0, 3.48, 0, 7, 1, 0.003, 0.009",
  ]

  expect rows[0].score == rows[1].score and rows[2].score == rows[3].score
  expect rows[14..].all(row => not row.has_varied)
  expect rows[14..].map(row => row.motif.join(" "))
    == ["home search item", "item cart home", "home deals item", "item cart pay"]
}

test "a survey that's longer than every stretch has no rows" {
  circular = each(false, true)
  expect surveyed(Shuffler<u8>.new("aabbab", 1, ".", circular), each(7, Int.max_value()))
      .row_count()
    == 0
  expect surveyed(Shuffler<u8>.new("aab.bab.", 1, ".", circular), 4).row_count() == 0
}

test "a ring's motifs run on past its end, but not round it twice" {
  report = tested(Shuffler<u8>.new("aabbab", 1, circular: true), "ba aba aaa aabbaba az")
  expect report.rows().map(row => figures(row)) == [
    "2, 1.9, 1, 3, 0.73, 0.83, 1",
    "1, 1.07, 0, 3, 0.73, 0.83, 1",
    "0, 0.27, 0, 1, 1, 0.73, 1",
    "0, 0, 0, 0, 1, 1, 1",
    "0, 0, 0, 0, 1, 1, 1",
  ]

  expect report.rows().map(row => row.has_varied) == [true, true, true, false, false]
}

test "a row has the motif that was named, even one that can't occur" {
  motifs = "axy ayx abc axy ababcacbcz"
  rows = tested(Shuffler<u8>.new("ababcacbc", 2), motifs, rounds: 19).rows().list()
  expect rows.map(row => row.motif.utf8_lossy()).join(" ") == motifs
  expect rows.map(row => row.count) == [0, 0, 1, 0, 0]
}

test "a ring's rows are in the order that they were named, each time that they're read" {
  report = tested(Shuffler<u8>.new("aabbab", 1, circular: true), "zb ba yb ababab abababa", 19)
  for _ in 0..2 {
    expect letter_rows(report) == [
      "zb: 0, 0, 0, 0, 1, 1, 1",
      "ba: 2, 1.6, 1, 3, 0.55, 0.95, 1",
      "yb: 0, 0, 0, 0, 1, 1, 1",
      "ababab: 0, 0.15, 0, 3, 1, 0.95, 1",
      "abababa: 0, 0, 0, 0, 1, 1, 1",
    ]
  }
}

test "a pinned ring's motifs run on past its end, and a line's don't" {
  ring = tested(Shuffler<u8>.new("abab.aa", 1, ".", circular: true), "aaa bb")
  expect figures(ring.row(0)) == "1, 0.72, 0, 2, 0.59, 0.87, 1"

  line = tested(Shuffler<u8>.new("abab.aa", 1, "."), "aaa bb")
  expect line.row(0).count == 0 and not line.row(0).has_varied
  expect figures(line.row(1)) == "0, 0.46, 0, 1, 1, 0.54, 1"
}

test "the symbols of a stretch that has no other shuffle are frozen" {
  ring = tested(Shuffler<u8>.new("abab.aa", 1, ".", circular: true), "aaa bb")
  line = tested(Shuffler<u8>.new("abab.aa", 1, "."), "aaa bb")
  expect (ring.frozen, ring.symbols) == (0, 6) and (line.frozen, line.symbols) == (2, 6)

  visits = tested(Shuffler<u8>.new("abc.abc.abc.abaca", 2, "."), "abc")
  expect (visits.frozen, visits.symbols) == (9, 14)
}

test "an invalid request is refused" {
  shuffler = Shuffler<u8>.new("abc.abc.abc.abaca", 2, separators: ".;")
  row = tested(shuffler, "abc").row(0)
  expect row.count == 3 and not row.has_varied
  expect tested(shuffler, "abc", rounds: 0) fails :no_rounds(0)
  expect tested(shuffler, "abc", rounds: -5) fails :no_rounds(-5)
  expect tested(shuffler, "") fails :no_motifs
  expect tested(shuffler, "ab") fails :motif_too_short(0, 2, 2)
  expect tested(shuffler, "bc.") fails :separator_in_motif(0)
  expect tested(shuffler, "abc zz; ab") fails :separator_in_motif(1)
  expect surveyed(shuffler, 2) fails :survey_too_short(2, 2)
  expect surveyed(shuffler, -1) fails :survey_too_short(-1, 2)
  expect surveyed(shuffler, 3, rounds: 0) fails :no_rounds(0)
}

test "of several faults, the rounds come first, and then the first motif's separator or size" {
  shuffler = Shuffler<u8>.new("abcab.cba", 2, separators: ".")
  expect tested(shuffler, "", rounds: 0) fails :no_rounds(0)
  expect tested(shuffler, "a.", rounds: 19) fails :separator_in_motif(0)

  var rng = random.new(1)
  motifs = ["abc", "", "ab."].map(motif => copy motif.bytes)
  expect shuffler.test_motifs(motifs, 19, edit rng) fails :motif_too_short(1, 0, 2)
}

test "a test fails if there's only the original, unless it's invalid too" {
  banana = Shuffler<u8>.new("banana", 2)
  expect tested(banana, "ana") fails OnlyOriginal {}
  expect tested(banana, "ana", rounds: 0) fails :no_rounds(0)
  expect tested(banana, "ana an") fails :motif_too_short(1, 2, 2)
  expect surveyed(banana, each(3, 7)) fails OnlyOriginal {}
  expect surveyed(banana, 2) fails :survey_too_short(2, 2)
  expect tested(Shuffler<u8>.new("", 1, circular: each(false, true)), "ab") fails OnlyOriginal {}
}

test "too many rounds are refused for their memory before any is drawn, but after other faults" {
  rounds = each(500_000_000, Int.max_value())
  shuffler = Shuffler<u8>.new("aabbab", 1, circular: each(false, true))
  motifs = [copy "ab".bytes]
  expect shuffler.test_motifs_with(motifs, rounds, _ => panic("it drew")) fails TestTooLarge {}
  expect shuffler.survey_with(2, rounds, _ => panic("it drew")) fails TestTooLarge {}
  expect surveyed(shuffler, 1, rounds) fails :survey_too_short(1, 1)
  expect tested(shuffler, "a", rounds) fails :motif_too_short(0, 1, 1)
  expect surveyed(Shuffler<u8>.new("banana", 2), 3, rounds) fails OnlyOriginal {}
  expect tested(Shuffler<u8>.new("banana", 2), "ana", rounds) fails OnlyOriginal {}
}

test "a survey whose counts won't fit is refused in its first few thousand rounds" {
  var numbers = Numbers { answers: seeded(1) }
  expect shop.shuffler().survey_with(3, 100_000_000, n => numbers.below(n)) fails TestTooLarge {}
  expect numbers.asked < 1_000_000
  expect "{TestTooLarge {}}".contains("over 2 GB of memory; try fewer rounds")
}

test "a refusal says what's invalid" {
  expect "{InvalidInput.no_rounds(0)}" == "the number of rounds is 0, but has to be at least 1"
  expect "{InvalidInput.no_motifs}" == "there are no motifs to test"
  expect "{InvalidInput.separator_in_motif(1)}" == "the motif at index 1 holds a separator"
  expect "{InvalidInput.motif_too_short(0, 2, 3)}"
    == "the motif at index 0 has size 2, but has to be longer than the fragment length, 3"
  expect "{InvalidInput.survey_too_short(2, 3)}"
    == "the survey's size is 2, but has to be longer than the fragment length, 3"
}

test "few shuffles of the shop's log seem to have a habit" {
  var rng = random.new(7), alarms = 0
  shuffler = shop.shuffler()
  for _ in 0..1_000 {
    report = Shuffler<Text>.new(shuffler.draw(edit rng), 2, ["."]).survey(3, 19, edit rng)
    alarms += Int(report.rows().any(row => row.adjusted_p <= 0.05))
  }

  expect alarms == 49  // About 50 are allowed, and these are what the seed gives.
}
