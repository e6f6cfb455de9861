import random
import system { FakeLog, FakeStdout }

test "only the planted habit stands out" {
  var stdout = FakeStdout.new()
  code = with Console = edit stdout, Log = FakeLog.new() { main() }
  expect code == 0
  expect stdout.out.utf8_lossy().lines() == [
    "419904 logs have the same pairs in each visit.",
    "0 of the 62 events are frozen.",
    "search item cart: 8 times, mean 4.0, adjusted p = 0.003, more than its pairs explain",
    "home search item: 8 times, mean 8.0, adjusted p = 1.000, no shuffle changed it",
    "cart home deals: 5 times, mean 3.1, adjusted p = 0.345, its pairs explain it",
    "Of all 18 triples, these stand out:",
    "search item cart: 8 times, mean 4.0, adjusted p = 0.004, more than its pairs explain",
    "deals item cart: 0 times, mean 4.0, adjusted p = 0.004, less than its pairs explain",
    "deals item home: 7 times, mean 3.5, adjusted p = 0.009, more than its pairs explain",
    "search item home: 0 times, mean 3.5, adjusted p = 0.009, less than its pairs explain",
  ]
}

test "a log that can't be counted doesn't stop the demo" {
  var rng = random.new(1)
  events = List.filled_by(300_000, _ => "{rng.below(4)}")
  expect how_many(Shuffler<Text>.new(events, 10)) == "An uncounted number of"
}
