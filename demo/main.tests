import random
import system { FakeLog, FakeStdout }

test "only the planted habit stands out" {
  var stdout = FakeStdout.new()
  code = with Console = edit stdout, Log = FakeLog.new() { main() }
  expect code == 0
  expect stdout.out.utf8_lossy().lines() == [
    "419904 logs have the same pairs in each visit.",
    "search item cart: 8 times, p = 0.001, more than its pairs explain",
    "home search item: 8 times, p = 1.000, its pairs explain it",
    "cart home deals: 5 times, p = 0.075, its pairs explain it",
  ]
}

test "a log that can't be counted doesn't stop the demo" {
  var rng = random.new(1)
  events = List.filled_by(300_000, _ => "{rng.below(4)}")
  expect how_many(Shuffler<Text>.new(events, 10)) == "An uncounted number of"
}
