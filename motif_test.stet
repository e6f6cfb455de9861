// Tests whether motifs are more or less common in a sequence than in its shuffles.

part of fragments

pub type MotifReport<T: Copy + Owned> = report.Report<T>
pub type MotifRow<T: Owned> = report.Row<T>
pub type MotifRows<T: Copy + Owned> = report.Rows<T>

// The test would need over about 2 GB. README.md says what takes the memory.
pub type TestTooLarge = motif_budget.TooLarge

// Compares each motif's count with its counts in the next `rounds` draws. The report has a row for
// each, in the same order. A motif has to be longer than the fragment length, and hold no
// separator.
pub fn Shuffler.test_motifs(
  self,
  motifs: [List<T>],
  rounds: Int,
  edit rng: random.Rng,
) -> MotifReport<T> fails InvalidInput | OnlyOriginal | TestTooLarge uses nothing {
  claim (fails InvalidInput) == not @is_valid_test(motifs, rounds)
  claim (fails OnlyOriginal) == (@is_valid_test(motifs, rounds) and @has_only_original())

  @test_motifs_with(motifs, rounds, n => rng.below(n))
}

// Like `test_motifs`, with your own random numbers, as in `draw_with`.
pub fn Shuffler.test_motifs_with<T, E>(
  self,
  motifs: [List<T>],
  rounds: Int,
  below: fn(Int) -> Int fails E,
) -> MotifReport<T> fails InvalidInput | OnlyOriginal | TestTooLarge | E uses nothing {
  claim (fails InvalidInput) == not @is_valid_test(motifs, rounds)
  claim (fails OnlyOriginal) == (@is_valid_test(motifs, rounds) and @has_only_original())

  @check_test(motifs, rounds)
  shape = @shape else fail OnlyOriginal {}

  var budget = MotifBudget.new()
  budget.spend(shape.draw_bytes())
  named = Named<T>.new(motifs, edit budget)
  matcher = Matcher.new(named.in_labels_of(@alphabet, @size), @alphabet.size + 1, edit budget)
  sample = shape.sample(rounds, below, budget, (take member, edit tally, edit _) => {
    matcher.count(member, @circular, edit tally)
  })

  figures = sample.figures(matcher.motif_count())
  (symbols, frozen) = shape.count_symbols(@is_separator_label)
  report.of(symbols, frozen, named.alphabet(), :named(named.motifs, matcher.numbers), figures)
}

fn Shuffler.check_test(self, motifs: [List<T>], rounds: Int) fails InvalidInput {
  if rounds < 1 { fail :no_rounds(rounds) }
  if motifs.is_empty() { fail :no_motifs }
  for at, motif in motifs {
    if motif.any(symbol => @separators.has(symbol)) { fail :separator_in_motif(at) }
    if motif.size <= @length { fail :motif_too_short(at, motif.size, @length) }
  }
}

// Tests every motif of `size` symbols that occurs in the original or in any of the next `rounds`
// draws. The report has the highest score first, and ties in the order that they first occur.
//
// It leaves out the motifs that the original has fewer than `least_count` times. The other rows
// are the same as without that, so their adjusted p still allows for every motif.
pub fn Shuffler.survey(
  self,
  size: Int,
  rounds: Int,
  edit rng: random.Rng,
  least_count: Int = 0,
) -> MotifReport<T> fails InvalidInput | OnlyOriginal | TestTooLarge uses nothing {
  spec is_valid = @is_valid_survey_request(size, rounds, least_count)
  claim (fails InvalidInput) == not is_valid
  claim (fails OnlyOriginal) == (is_valid and @has_only_original())
  claim if succeeds {
    every at in 0..result.row_count() {
      if result.row(at) returns row { row.count >= least_count }
    }
  }

  @survey_with(size, rounds, n => rng.below(n), least_count)
}

// Like `survey`, with your own random numbers, as in `draw_with`.
pub fn Shuffler.survey_with<T, E>(
  self,
  size: Int,
  rounds: Int,
  below: fn(Int) -> Int fails E,
  least_count: Int = 0,
) -> MotifReport<T> fails InvalidInput | OnlyOriginal | TestTooLarge | E uses nothing {
  spec is_valid = @is_valid_survey_request(size, rounds, least_count)
  claim (fails InvalidInput) == not is_valid
  claim (fails OnlyOriginal) == (is_valid and @has_only_original())
  claim if succeeds {
    every at in 0..result.row_count() {
      if result.row(at) returns row { row.count >= least_count }
    }
  }

  @check_survey(size, rounds, least_count)
  shape = @shape else fail OnlyOriginal {}

  var survey = Survey.new(size), budget = MotifBudget.new()
  budget.spend(shape.draw_bytes())
  sample = shape.sample(rounds, below, budget, (take member, edit tally, edit left) => {
    survey.count(member, @is_separator_label, @circular, edit tally, edit left)
  })

  var figures = sample.figures(survey.motif_count())
  figures.leave_out_rare(least_count)
  (symbols, frozen) = shape.count_symbols(@is_separator_label)
  report.of(symbols, frozen, @alphabet, :surveyed(survey), figures)
}

fn Shuffler.check_survey(self, size: Int, rounds: Int, least_count: Int) fails InvalidInput {
  if rounds < 1 { fail :no_rounds(rounds) }
  if size <= @length { fail :survey_too_short(size, @length) }
  if least_count < 0 { fail :negative_least_count(least_count) }
}

// The most memory that one draw takes.
fn Shape.draw_bytes(self) -> Int {
  match self {
    :ring(ring) => ring.draw_bytes()
    :line(line, _) => line.draw_bytes()
  }
}

// Counts the motifs of the original, and then of each round.
fn Shape.sample<E>(
  self,
  rounds: Int,
  below: fn(Int) -> Int fails E,
  take budget: MotifBudget,
  count: fn(take List<u32>, edit Tally, edit MotifBudget) fails TestTooLarge,
) -> Sample fails TestTooLarge | E {
  var sample = Sample.new(rounds, edit budget), tally = Tally.new()
  for round in 0..=rounds {
    tally.clear()
    member = if round == 0 { @original() } else { @draw(below) }
    count(member, edit tally, edit budget)
    sample.add(tally.hits, edit budget)
  }

  sample
}

fn Shape.original(self) -> List<u32> {
  claim every request: Request<u32> {
    if @serves(request) { result == request.symbols }
  }

  match self {
    :ring(ring) => ring.original
    :line(line, turn) => {
      var turned = copy line.original
      turned.rotate_right(turn)
      turned
    }
  }
}

// Returns how many symbols aren't separators, and how many of those are frozen.
fn Shape.count_symbols(self, is_separator: [Bool]) -> (Int, Int) {
  match self {
    // A ring has no separator, so it's all one stretch, and that has several shuffles.
    :ring(ring) => (ring.original.size, 0)
    :line(line, _) => {
      symbols = line.original.count(label => not is_separator[label])
      (symbols, symbols - line.movable())
    }
  }
}

// The rest is for proofs.

pub spec fn Shuffler.is_valid_test(self, motifs: [List<T>], rounds: Int) -> Bool {
  rounds >= 1 and motifs.size >= 1 and every motif in motifs {
    motif.size > @request.length and every symbol in motif { not @is_separator(symbol) }
  }
}

pub spec fn Shuffler.is_valid_survey_request(
  self,
  size: Int,
  rounds: Int,
  least_count: Int,
) -> Bool {
  rounds >= 1 and size > @request.length and least_count >= 0
}

// The same, for a survey that gives no least count. Callers' own claims use this.
pub spec fn Shuffler.is_valid_survey(self, size: Int, rounds: Int) -> Bool {
  @is_valid_survey_request(size, rounds, 0)
}
