// Measures a version's errors against the slow series in reference/.
part of listmath

// How many inputs are tried, at least, before the survey ranks its findings again.
const min_batch_size = 256

// One input, with its result, its true answer rounded to an F64, and the relative error.
pub data Finding<T: Real> { function: Function<T>, input: T, result: T, expected: F64, error: F64 }

// The worst findings among the inputs that were tried, starting with the very worst.
pub type Survey<T: Real> {
  pub readonly tried: Int = 0,
  pub readonly worst: List<Finding<T>> = [],
  keep: KeepCount,
  largest_error: F64 = 0.0,
  // The finding for each input that was tried.
  pub readonly judged: ProofOnly<List<Finding<T>>> = proof_only([]),
}
  claim @tried == @judged.size and @worst.size <= @keep
  claim is_ranked(@worst) and has_no_repeats(@worst)
  // No finding is made up.
  claim every kept in @worst {
    any finding in @judged { identical(finding, kept) }
  }

  // None is left out in favor of a better one.
  claim every finding in @judged { is_covered(finding, @worst, @keep) }
  // The largest error counts those that are left out too.
  claim every finding in @judged { finding.error <= @largest_error }
  claim if @tried == 0 {
    @largest_error == 0.0
  } else {
    @judged.any(finding => finding.error == @largest_error)
  }

spec fn is_ranked<T: Real>(worst: [Finding<T>]) -> Bool {
  every i in 0..worst.size {
    worst[i].error >= 0.0 and every j in 0..i { worst[j].error >= worst[i].error }
  }
}

spec fn has_no_repeats<T: Real>(worst: [Finding<T>]) -> Bool {
  every i in 0..worst.size {
    every j in 0..i { not worst[j].has_same_input(worst[i]) }
  }
}

// Whether a finding's input is reported with no smaller an error, or the report is full of others
// that are at least as bad.
spec fn is_covered<T: Real>(finding: Finding<T>, worst: [Finding<T>], keep: KeepCount) -> Bool {
  (worst.size == keep and (keep == 0 or worst[keep - 1].error >= finding.error))
    or any kept in worst { kept.has_same_input(finding) and kept.error >= finding.error }
}

// Floats are compared by their bits, so 0 and -0 are two inputs, and NaN is one.
spec fn Finding.has_same_input(self, other: Finding<T>) -> Bool {
  identical(@input, other.input) and identical(@exponent(), other.exponent())
}

// How many findings a survey reports. A negative count is the caller's bug.
pub type KeepCount = Int where it >= 0

// The largest error that was found, even if no findings are kept.
pub fn Survey.max_error(self) -> F64 {
  claim every finding in @judged { finding.error <= result }
  claim if @tried == 0 { result == 0.0 } else { @judged.any(finding => finding.error == result) }

  @largest_error
}

// Tries the edge cases, and then as many inputs as `samples` says. Three quarters of those come
// from all over the range, and the rest from near the worst ones so far. A seed repeats a survey
// exactly.
pub fn Version.survey(
  self,
  samples: Size = 20_000,
  seed: Int = 0,
  keep: KeepCount = 5,
) -> Survey<T> {
  claim result.tried == inputs.landmarks<T>().size + samples and result.keep == keep
  claim every finding in result.judged { @is_own(finding) }

  var survey = @survey_of(inputs.landmarks<T>(), max(keep, 1)), rng = random.new(seed)
  total = survey.tried + samples
  while survey.tried < total {
    decreases total - survey.tried
    invariant survey.tried <= total and survey.keep == max(keep, 1)
    invariant every finding in survey.judged { @is_own(finding) }

    xs = List.filled_by(survey.batch_size(total), i => {
      if i % 4 < 3 { return draw_input(edit rng, @function) }
      inputs.near(edit rng, survey.worst[rng.below(survey.worst.size)].input)
    })

    survey.judge_list(self, xs)
  }

  if keep == 0 { survey.without_findings() } else { survey }
}

// Measures the errors on your own inputs.
pub fn Version.survey_of(self, xs: [T], keep: KeepCount = 5) -> Survey<T> {
  claim result.tried == xs.size and result.keep == keep
  claim every finding in result.judged { @is_own(finding) }
  claim every i, x in xs { identical(result.judged[i], @finding_for(x)) }
  claim every x in xs { @finding_for(x).error <= result.max_error() }

  var survey = Survey<T> { keep }
  while survey.tried < xs.size {
    decreases xs.size - survey.tried
    invariant survey.tried <= xs.size and survey.keep == keep
    invariant every finding in survey.judged { @is_own(finding) }
    invariant every i in 0..survey.tried { identical(survey.judged[i], @finding_for(xs[i])) }

    start = survey.tried
    survey.judge_list(self, xs[start..start + survey.batch_size(xs.size)])
  }

  survey
}

// Surveys as Version.survey does. Each finding's function is a :power with the pair's exponent.
pub fn PairVersion.survey(
  self,
  samples: Size = 20_000,
  seed: Int = 0,
  keep: KeepCount = 5,
) -> Survey<T> {
  spec landmark_count = inputs.landmarks<T>().size
  claim result.tried == landmark_count * landmark_count + samples and result.keep == keep
  claim every finding in result.judged { @is_own(finding) }

  var survey = Survey<T> { keep: max(keep, 1) }, rng = random.new(seed)
  landmarks = inputs.landmarks<T>()
  for done, exponent in landmarks {
    invariant survey.tried == done * landmark_count and survey.keep == max(keep, 1)
    invariant every finding in survey.judged { @is_own(finding) }

    survey.judge_pairs(self, landmarks.map(base => (base, exponent)))
  }

  total = survey.tried + samples
  while survey.tried < total {
    decreases total - survey.tried
    invariant survey.tried <= total and survey.keep == max(keep, 1)
    invariant every finding in survey.judged { @is_own(finding) }

    pairs = List.filled_by(survey.batch_size(total), i => {
      bad = survey.worst[rng.below(survey.worst.size)]
      if i % 4 == 3 and bad.function is :power(exponent) {
        return (inputs.near(edit rng, bad.input), inputs.near(edit rng, exponent))
      }

      exponent = inputs.any_number<T>(edit rng)
      (draw_input<T>(edit rng, :power(exponent)), exponent)
    })

    survey.judge_pairs(self, pairs)
  }

  if keep == 0 { survey.without_findings() } else { survey }
}

// A survey that draws inputs near its findings needs one while it runs, even if it reports none.
fn Survey.without_findings(take self) -> Survey<T> { Survey { ..self, worst: [], keep: 0 } }

// How many inputs to try next, on the way to a total. Each batch is sorted along with the findings
// that are kept, so it's at least as long as those, or a long report would take quadratic time.
fn Survey.batch_size(self, total: Int) -> Int {
  min(max(min_batch_size, @worst.size), total - @tried)
}

// What a survey should find for an input: the version's own result, judged against the series.
spec fn Version.finding_for(self, x: T) -> Finding<T> { judge(@function, x, @result_for(x)) }

spec fn PairVersion.finding_for(self, base: T, exponent: T) -> Finding<T> {
  judge<T>(:power(exponent), base, @result_for(base, exponent))
}

// Whether a finding is the one that this version should get for its input.
spec fn Version.is_own(self, finding: Finding<T>) -> Bool {
  opaque
  identical(finding, @finding_for(finding.input))
}

spec fn PairVersion.is_own(self, finding: Finding<T>) -> Bool {
  opaque
  finding.function is :power(exponent) and identical(finding, @finding_for(finding.input, exponent))
}

fn Survey.judge_pairs(edit self, version: PairVersion<T>, pairs: [(T, T)]) {
  claim @keep == old @keep and @tried == old @tried + pairs.size
  claim every i in 0..@tried {
    if i < old @tried {
      identical(@judged[i], (old @judged)[i])
    } else {
      version.is_own(@judged[i])
    }
  }

  results = version.map(pairs.map(pair => pair.0), pairs.map(pair => pair.1))
  findings = List.filled_by(pairs.size, i => judge(:power(pairs[i].1), pairs[i].0, results[i]))
  prove every finding in findings { version.is_own(finding) }
  @record(findings)
}

fn Survey.judge_list(edit self, version: Version<T>, xs: [T]) {
  claim @keep == old @keep and @tried == old @tried + xs.size
  claim every i in 0..@tried {
    if i < old @tried {
      identical(@judged[i], (old @judged)[i])
    } else {
      version.is_own(@judged[i])
    }
  }

  claim every i, x in xs { identical(@judged[old @tried + i], version.finding_for(x)) }

  results = version.map(xs)
  findings = List.filled_by(xs.size, i => judge(version.function, xs[i], results[i]))
  prove every finding in findings { version.is_own(finding) }
  @record(findings)
}

fn judge<T: Real>(function: Function<T>, input: T, output: T) -> Finding<T> {
  claim identical(result.function, function) and identical(result.input, input)
  claim identical(result.result, output) and result.error >= 0.0

  answer = true_answer(function, F64(input))
  Finding {
    function,
    input,
    result: output,
    expected: answer.rounded(),
    error: answer.error_of(output),
  }
}

// Counts findings, and keeps those that are among the worst. Of equal errors, the earlier comes
// first.
fn Survey.record(edit self, findings: [Finding<T>]) {
  proved require every finding in findings { finding.error >= 0.0 }

  claim identical(@judged, old @judged + findings) and @keep == old @keep

  var ranked = @worst + findings
  ranked.sort_with((a, b) => a.error > b.error)
  worst = first_of_each_input(ranked, @keep)
  prove every finding in @worst { is_covered(finding, worst, @keep) }
  prove every finding in findings { is_covered(finding, worst, @keep) }
  if 0 < @keep and @worst.size == @keep {
    proof full_report_stays_full(@worst, worst, @keep)
  }

  @worst = worst
  if ranked.first() is some(first) { @largest_error = max(@largest_error, first.error) }
  @tried += findings.size
  @judged = proof_only(@judged + findings)
}

// Returns the first finding for each input, until it has as many as it should keep.
fn first_of_each_input<T: Real>(ranked: [Finding<T>], keep: KeepCount) -> List<Finding<T>> {
  proved require is_ranked(ranked)

  claim result.size <= keep and is_ranked(result) and has_no_repeats(result)
  claim every kept in result {
    any finding in ranked { identical(finding, kept) }
  }

  claim every finding in ranked { is_covered(finding, result, keep) }

  var worst = List<Finding<T>>(), seen = Set<(u64, u64)>()
  for at, finding in ranked {
    invariant worst.size <= keep and is_ranked(worst) and has_no_repeats(worst)
    invariant every kept in worst { seen.has(kept.input_bits()) }
    invariant every bits in seen { worst.any(kept => kept.input_bits() == bits) }
    invariant every kept in worst {
      any i in 0..at { identical(ranked[i], kept) }
    }

    invariant every i in 0..at {
      any kept in worst {
        kept.has_same_input(ranked[i]) and kept.error >= ranked[i].error
      }
    }

    if worst.size == keep { break }
    if seen.add(finding.input_bits()) { worst.push(finding) }
  }

  worst
}

fn Finding.input_bits(self) -> (u64, u64) { (T.bits_of(@input), T.bits_of(@exponent())) }

// In a survey of pairs, the exponent is part of the input. Nothing else about a survey's function
// varies.
fn Finding.exponent(self) -> T {
  if @function is :power(exponent) { exponent } else { 0.0 }
}

// Draws any number, or half the time one from the range where this function's parameters matter.
fn draw_input<T: Real>(edit rng: Rng, function: Function<T>) -> T {
  if rng.chance(0.5) { return inputs.any_number<T>(edit rng) }

  match function {
    :power(exponent) => inputs.base_for(edit rng, exponent)
    :smoothstep(start, end) | :smootherstep(start, end) => inputs.between(edit rng, start, end)
    else => inputs.any_number<T>(edit rng)
  }
}

fn true_answer<T: Real>(function: Function<T>, x: F64) -> Exact {
  match function {
    :exp => series.exp(x)
    :exp2 => series.exp2(x)
    :expm1 => series.expm1(x)
    :ln => series.ln(x)
    :log2 => series.log2(x)
    :log10 => series.log10(x)
    :log1p => series.log1p(x)
    :power(exponent) => series.power(x, F64(exponent))
    :logistic => series.logistic(x)
    :tanh => series.tanh(x)
    :smoothstep(start, end) => series.smoothstep(x, F64(start), F64(end))
    :smootherstep(start, end) => series.smootherstep(x, F64(start), F64(end))
  }
}

pub Survey<T> is Shown {
  fn text(self) -> Text {
    var text = "the worst of {@tried.with_noun("input", "inputs")}:"
    if @keep == 0 and @tried > 0 { text.add(" an error of {three_digits(@largest_error)}") }
    for finding in @worst { text.add("\n  {finding}") }
    text
  }
}

pub Finding<T> is Shown {
  fn text(self) -> Text {
    "{@function} of {@input} gave {@result} for {@expected}, an error of {three_digits(@error)}"
  }
}

// Writes an error with three digits. It rounds up, so that a report never understates one.
fn three_digits(error: F64) -> Text {
  (digits, exponent) = error.decimal_digits() else return "{error}"
  if digits == 0 { return "0" }
  extra = max("{digits}".size - 3, 0)
  kept = "{digits.ceil_div(10.pow(extra))}"
  "{kept[..1]}.{kept[1..].pad_end(2, '0')[..2]}e{exponent + extra + kept.size - 1}"
}
