// Measures a version's errors against the slow series in reference/.
part of listmath

// How many inputs are tried, at least, before the survey ranks its findings again.
const min_batch_size = 256

// One input, with its result, its true answer rounded to an F64, and the relative error.
pub data Finding<T: Real> { function: Function<T>, input: T, result: T, expected: F64, error: F64 }

// A survey lists an input once. In a survey of pairs, the exponent is part of the input. Floats are
// compared by their bits, so 0 and -0 are two inputs, and NaN is one.
pub Finding<T> is Judged {
  noun = "input"
  drops_repeats = true

  fn input_bits(self) -> (u64, u64) { (T.bits_of(@input), T.bits_of(@exponent())) }

  spec fn has_same_input(self, other: Finding<T>) -> Bool {
    identical(@input, other.input) and identical(@exponent(), other.exponent())
  }

  fn error_size(self) -> F64 { @error }
}

// Nothing else about a survey's function varies.
fn Finding.exponent(self) -> T {
  if @function is :power(exponent) { exponent } else { 0.0 }
}

// How many inputs were `tried`, the `worst` findings among them, and their `max_error()`.
pub type Survey<T: Real> = Report<Finding<T>>

// How many findings a survey reports. A negative count is the caller's bug.
pub type KeepCount = report.KeepCount

// Tries the edge cases, and then as many inputs as `samples` says. Three quarters of those come
// from all over the range, and the rest from near the worst ones so far. A seed repeats a survey
// exactly.
pub fn Version.survey(
  self,
  samples: Size = 20_000,
  seed: Int = 0,
  keep: KeepCount = 5,
) -> Survey<T> {
  claim result.tried == inputs.landmarks<T>().size + samples and result.keep == keep
  claim is_by_input(result) and every finding in result.judged { @is_own(finding) }

  var survey = @survey_of(inputs.landmarks<T>(), keep), rng = random.new(seed)
  try_in_batches(edit survey, samples, (so_far, size) => {
    invariant every finding in survey.judged { @is_own(finding) }

    @judge_all(List.filled_by(size, i => {
      if i % 4 < 3 { return draw_input(edit rng, @function) }
      inputs.near(edit rng, draw_finding(edit rng, so_far).input)
    }))
  })

  survey
}

// Measures the errors on your own inputs.
pub fn Version.survey_of(self, xs: [T], keep: KeepCount = 5) -> Survey<T> {
  claim result.tried == xs.size and result.keep == keep
  claim is_by_input(result) and every finding in result.judged { @is_own(finding) }
  claim every i, x in xs { identical(result.judged[i], @finding_for(x)) }
  claim every x in xs { @finding_for(x).error <= result.max_error() }

  var survey = Survey<T>.new(keep)
  try_in_batches(edit survey, xs.size, (so_far, size) => {
    invariant every finding in survey.judged { @is_own(finding) }
    invariant every i in 0..survey.tried { identical(survey.judged[i], @finding_for(xs[i])) }

    @judge_all(xs[so_far.tried..so_far.tried + size])
  })

  survey
}

// Surveys as Version.survey does. Each finding's function is a :power with the pair's exponent.
pub fn PairVersion.survey(
  self,
  samples: Size = 20_000,
  seed: Int = 0,
  keep: KeepCount = 5,
) -> Survey<T> {
  spec landmark_count = inputs.landmarks<T>().size
  claim result.tried == landmark_count * landmark_count + samples and result.keep == keep
  claim is_by_input(result) and every finding in result.judged { @is_own(finding) }

  var survey = Survey<T>.new(keep), rng = random.new(seed)
  landmarks = inputs.landmarks<T>()
  for done, exponent in landmarks {
    invariant survey.tried == done * landmark_count
      and survey.judged.size == survey.tried
      and survey.keep == keep
    invariant every finding in survey.judged { @is_own(finding) }

    survey.record(landmarks.size, @judge_all(landmarks.map(base => (base, exponent))))
  }

  try_in_batches(edit survey, samples, (so_far, size) => {
    invariant every finding in survey.judged { @is_own(finding) }

    @judge_all(List.filled_by(size, i => {
      bad = draw_finding(edit rng, so_far)
      if i % 4 == 3 and bad.function is :power(exponent) {
        return (inputs.near(edit rng, bad.input), inputs.near(edit rng, exponent))
      }

      exponent = inputs.any_number<T>(edit rng)
      (draw_input<T>(edit rng, :power(exponent)), exponent)
    }))
  })

  survey
}

// Tries this many more inputs. judge_batch is given the survey so far and a batch's size, and
// returns a finding for each of that many inputs.
inline fn try_in_batches<T: Real>(
  edit survey: Survey<T>,
  count: Size,
  judge_batch: fn(Survey<T>, Size) -> List<Finding<T>>,
) {
  total = survey.tried + count
  while survey.tried < total {
    decreases total - survey.tried
    invariant (old survey).tried <= survey.tried <= total and survey.keep == (old survey).keep
    invariant survey.judged.size - survey.tried == (old survey).judged.size - (old survey).tried

    size = min(max(min_batch_size, survey.worst.size), total - survey.tried)
    findings = judge_batch(survey, size)
    survey.record(size, findings)
  }
}

// Draws a finding to try inputs near. A survey that keeps none draws as one that keeps 1 does.
fn draw_finding<T: Real>(edit rng: Rng, survey: Survey<T>) -> Finding<T> {
  at = rng.below(max(survey.worst.size, 1))
  survey.worst.get(at) else survey.very_worst else panic("nothing has been tried")
}

// Whether a survey judged each input that it tried, and reports the worst of them once each.
spec fn is_by_input<T: Real>(survey: Survey<T>) -> Bool {
  survey.judged.size == survey.tried
    and has_worst_inputs(survey.worst, survey.judged, survey.keep)
    and every finding in survey.judged { finding.error <= survey.max_error() }
}

// What a survey should find for an input: the version's own result, judged against the series.
spec fn Version.finding_for(self, x: T) -> Finding<T> { judge(@function, x, @result_for(x)) }

spec fn PairVersion.finding_for(self, base: T, exponent: T) -> Finding<T> {
  judge<T>(:power(exponent), base, @result_for(base, exponent))
}

// Whether a finding is the one that this version should get for its input.
spec fn Version.is_own(self, finding: Finding<T>) -> Bool {
  opaque
  identical(finding, @finding_for(finding.input))
}

spec fn PairVersion.is_own(self, finding: Finding<T>) -> Bool {
  opaque
  finding.function is :power(exponent) and identical(finding, @finding_for(finding.input, exponent))
}

fn Version.judge_all(self, xs: [T]) -> List<Finding<T>> {
  claim result.size == xs.size
    and every finding in result { @is_own(finding) and finding.error >= 0.0 }
  claim every i, x in xs { identical(result[i], @finding_for(x)) }

  results = @map(xs)
  List.filled_by(xs.size, i => judge(@function, xs[i], results[i]))
}

fn PairVersion.judge_all(self, pairs: [(T, T)]) -> List<Finding<T>> {
  claim result.size == pairs.size
    and every finding in result { @is_own(finding) and finding.error >= 0.0 }

  results = @map(pairs.map(pair => pair.0), pairs.map(pair => pair.1))
  List.filled_by(pairs.size, i => judge(:power(pairs[i].1), pairs[i].0, results[i]))
}

fn judge<T: Real>(function: Function<T>, input: T, output: T) -> Finding<T> {
  claim identical(result.function, function) and identical(result.input, input)
  claim identical(result.result, output) and result.error >= 0.0

  answer = true_answer(function, F64(input))
  Finding {
    function,
    input,
    result: output,
    expected: answer.rounded(),
    error: answer.error_of(output),
  }
}

// Draws any number, or half the time one from the range where this function's parameters matter.
fn draw_input<T: Real>(edit rng: Rng, function: Function<T>) -> T {
  if rng.chance(0.5) { return inputs.any_number<T>(edit rng) }

  match function {
    :power(exponent) => inputs.base_for(edit rng, exponent)
    :smoothstep(start, end) | :smootherstep(start, end) => inputs.between(edit rng, start, end)
    else => inputs.any_number<T>(edit rng)
  }
}

fn true_answer<T: Real>(function: Function<T>, x: F64) -> Exact {
  match function {
    :exp => series.exp(x)
    :exp2 => series.exp2(x)
    :expm1 => series.expm1(x)
    :ln => series.ln(x)
    :log2 => series.log2(x)
    :log10 => series.log10(x)
    :log1p => series.log1p(x)
    :power(exponent) => series.power(x, F64(exponent))
    :logistic => series.logistic(x)
    :tanh => series.tanh(x)
    :smoothstep(start, end) => series.smoothstep(x, F64(start), F64(end))
    :smootherstep(start, end) => series.smootherstep(x, F64(start), F64(end))
  }
}

pub Finding<T> is Shown {
  fn text(self) -> Text {
    "{@function} of {@input} gave {@result} for {@expected}, an error of {three_digits(@error)}"
  }
}
