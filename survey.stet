// Measures a version's errors against the slow series in reference/.
part of listmath

// How many inputs are drawn before the survey looks at its findings again.
const batch_size = 256

// One input, with its result, its true answer rounded to an F64, and the relative error.
pub data Finding<T: Real> { function: Function<T>, input: T, result: T, expected: F64, error: F64 }

// The worst findings among the inputs that were tried, starting with the very worst.
pub type Survey<T: Real> {
  pub readonly tried: Int = 0,
  pub readonly worst: List<Finding<T>> = [],
  keep: KeepCount,
}

// How many findings a survey reports.
pub type KeepCount = Int where it >= 1

// The largest error that was found.
pub fn Survey.max_error(self) -> F64 { @worst.first()?.error else 0.0 }

// Tries the edge cases, and then as many inputs as `samples` says. Three quarters of those come
// from all over the range, and the rest from near the worst ones so far. A seed repeats a survey
// exactly.
pub fn Version.survey(
  self,
  samples: Size = 20_000,
  seed: Int = 0,
  keep: KeepCount = 5,
) -> Survey<T> {
  var survey = @survey_of(inputs.landmarks<T>(), keep), rng = random.new(seed)
  for done in 0..samples by batch_size {
    xs = List.filled_by(min(batch_size, samples - done), i => {
      if i % 4 < 3 { return draw_input(edit rng, @function) }
      inputs.near(edit rng, survey.worst[rng.below(survey.worst.size)].input)
    })

    survey.judge_list(self, xs)
  }

  survey
}

// Measures the errors on your own inputs.
pub fn Version.survey_of(self, xs: [T], keep: KeepCount = 5) -> Survey<T> {
  var survey = Survey<T> { keep }
  survey.judge_list(self, xs)
  survey
}

// Surveys as Version.survey does. Each finding's function is a :power with the pair's exponent.
pub fn PairVersion.survey(
  self,
  samples: Size = 20_000,
  seed: Int = 0,
  keep: KeepCount = 5,
) -> Survey<T> {
  var survey = Survey<T> { keep }, rng = random.new(seed)
  landmarks = inputs.landmarks<T>()
  for exponent in landmarks {
    survey.judge_pairs(self, landmarks.map(base => (base, exponent)))
  }

  for done in 0..samples by batch_size {
    pairs = List.filled_by(min(batch_size, samples - done), i => {
      bad = survey.worst[rng.below(survey.worst.size)]
      if i % 4 == 3 and bad.function is :power(exponent) {
        return (inputs.near(edit rng, bad.input), inputs.near(edit rng, exponent))
      }

      exponent = inputs.any_number<T>(edit rng)
      (draw_input<T>(edit rng, :power(exponent)), exponent)
    })

    survey.judge_pairs(self, pairs)
  }

  survey
}

fn Survey.judge_pairs(edit self, version: PairVersion<T>, pairs: [(T, T)]) {
  results = version.map(pairs.map(pair => pair.0), pairs.map(pair => pair.1))
  for i, (base, exponent) in pairs { @record(judge(:power(exponent), base, results[i])) }
}

fn Survey.judge_list(edit self, version: Version<T>, xs: [T]) {
  for i, result in version.map(xs) { @record(judge(version.function, xs[i], result)) }
}

fn judge<T: Real>(function: Function<T>, input: T, result: T) -> Finding<T> {
  answer = true_answer(function, F64(input))
  Finding { function, input, result, expected: answer.rounded(), error: answer.error_of(result) }
}

// Counts a finding, and keeps it if it's among the worst. Of equal errors, the earlier comes first.
fn Survey.record(edit self, finding: Finding<T>) {
  @tried += 1
  at = @worst.find_where(kept => kept.error < finding.error) else @worst.size
  if at >= @keep or @worst[..at].any(kept => kept.has_same_input(finding)) { return }
  @worst.insert(at, finding)
  @worst.truncate(@keep)
}

fn Finding.has_same_input(self, other: Finding<T>) -> Bool {
  is_same_function = match (@function, other.function) {
    (:power(a), :power(b)) => T.has_same_bits(a, b)  // == would tell NaN from itself.
    else => @function == other.function
  }

  is_same_function and T.has_same_bits(@input, other.input)
}

// Draws any number, or half the time one from the range where this function's parameters matter.
fn draw_input<T: Real>(edit rng: Rng, function: Function<T>) -> T {
  if rng.chance(0.5) { return inputs.any_number<T>(edit rng) }

  match function {
    :power(exponent) => inputs.base_for(edit rng, exponent)
    :smoothstep(start, end) | :smootherstep(start, end) => inputs.between(edit rng, start, end)
    else => inputs.any_number<T>(edit rng)
  }
}

fn true_answer<T: Real>(function: Function<T>, x: F64) -> Exact {
  match function {
    :exp => series.exp(x)
    :exp2 => series.exp2(x)
    :expm1 => series.expm1(x)
    :ln => series.ln(x)
    :log2 => series.log2(x)
    :log10 => series.log10(x)
    :log1p => series.log1p(x)
    :power(exponent) => series.power(x, F64(exponent))
    :logistic => series.logistic(x)
    :tanh => series.tanh(x)
    :smoothstep(start, end) => series.smoothstep(x, F64(start), F64(end))
    :smootherstep(start, end) => series.smootherstep(x, F64(start), F64(end))
  }
}

pub Survey<T> is Shown {
  fn text(self) -> Text {
    var text = "the worst of {@tried.with_noun("input", "inputs")}:"
    for finding in @worst { text.add("\n  {finding}") }
    text
  }
}

pub Finding<T> is Shown {
  fn text(self) -> Text {
    "{@function} of {@input} gave {@result} for {@expected}, an error of {three_digits(@error)}"
  }
}

// Writes an error with three digits. It rounds up, so that a report never understates one.
fn three_digits(error: F64) -> Text {
  (digits, exponent) = error.decimal_digits() else return "{error}"
  if digits == 0 { return "0" }
  extra = max("{digits}".size - 3, 0)
  kept = "{digits.ceil_div(10.pow(extra))}"
  "{kept[..1]}.{kept[1..].pad_end(2, '0')[..2]}e{exponent + extra + kept.size - 1}"
}
