// Measures the errors of a version for rows against the slow series in reference/.
part of listmath

// A survey draws one long row in this many.
const rows_per_long_row = 500

// One result, with its true answer rounded to an F64, and its error as RowVersion defines it.
pub data RowFinding<T: Real> {
  function: RowFunction,
  row: Int,                 // Which of the rows that were tried, from 0.
  scores: Frozen<List<T>>,  // That row, which its findings share.
  position: Int?,           // A log-sum-exp has none, since it's for the whole row.
  result: T,
  expected: F64,
  error: F64,
  temperature: T = 1.0,
}

// How many rows were tried, and the worst findings in them, starting with the very worst.
pub type RowSurvey<T: Real> {
  pub readonly tried: Int,
  pub readonly worst: List<RowFinding<T>>,
  keep: KeepCount,
  largest_error: F64,
  // The finding for each result that was tried.
  pub readonly judged: ProofOnly<List<RowFinding<T>>>,
}
  claim is_worst_first(@worst)
  claim if @keep == 0 { @worst.is_empty() } else { stands_for(@worst, @judged) }
  claim every finding in @judged { finding.error <= @largest_error }
  claim if @judged.size == 0 {
    @largest_error == 0.0
  } else {
    @judged.any(finding => finding.error == @largest_error)
  }

spec fn is_worst_first<T: Real>(findings: [RowFinding<T>]) -> Bool {
  every i in 0..findings.size {
    every j in 0..i { findings[j].error >= findings[i].error }
  }
}

// Whether no kept finding is made up, and none that was judged is worse than all of them.
spec fn stands_for<T: Real>(kept: [RowFinding<T>], judged: [RowFinding<T>]) -> Bool {
  (every one in kept {
    one.error >= 0.0 and any finding in judged { identical(finding, one) }
  })
    and every finding in judged {
      any one in kept { one.error >= finding.error }
    }
}

// The largest error that was found, even if no findings are kept.
pub fn RowSurvey.max_error(self) -> F64 {
  claim every finding in @judged { finding.error <= result }
  claim if @judged.size == 0 {
    result == 0.0
  } else {
    @judged.any(finding => finding.error == result)
  }

  @largest_error
}

// Tries the edge cases, and then draws as many rows as `samples` says. A seed repeats a survey
// exactly.
pub fn RowVersion.survey(
  self,
  samples: Size = 2000,
  seed: Int = 0,
  keep: KeepCount = 5,
) -> RowSurvey<T> {
  var rng = random.new(seed)
  landmarks = inputs.landmark_rows(@temperature)
  @survey_rows(landmarks.size + samples, keep, row => {
    if row < landmarks.size { return landmarks[row] }
    if row % rows_per_long_row == 0 {
      inputs.long_row(edit rng, @temperature)
    } else if @function is :log_sum_exp and (row - landmarks.size) % 4 == 3 {
      inputs.small_row(edit rng, @temperature)
    } else {
      inputs.any_row(edit rng, @temperature)
    }
  })
}

// Measures the errors on your own rows.
pub fn RowVersion.survey_of(
  self,
  scores: [T],
  width: Int? = none,
  keep: KeepCount = 5,
) -> RowSurvey<T> {
  require makes_whole_rows(scores.size, width)

  shape = shape_of(scores.size, width)
  @survey_rows(shape.rows, keep, row => copy scores[row * shape.width..(row + 1) * shape.width])
}

fn RowVersion.survey_rows(
  self,
  count: Int,
  keep: KeepCount,
  scores_of: fn(Int) -> List<T>,
) -> RowSurvey<T> {
  // The very worst finding has the largest error, so it's held to the end, even if it isn't kept.
  held = max(keep, 1)
  var worst = List<RowFinding<T>>()
  spec var judged = List<RowFinding<T>>()
  for row in 0..count {
    invariant stands_for(worst, judged)

    findings = @judge_row(row, Frozen.of(scores_of(row)))
    spec judged = judged + findings
    worst.append(findings)

    // Ranking after every row would make a long report take quadratic time.
    if worst.size / 2 > held { keep_worst(edit worst, held) }
  }

  keep_worst(edit worst, held)
  largest_error = worst.first()?.error else 0.0
  if keep == 0 { worst.clear() }
  RowSurvey { tried: count, worst, keep, largest_error, judged: proof_only(judged) }
}

// Of equal errors, the earlier comes first.
fn keep_worst<T: Real>(edit findings: List<RowFinding<T>>, keep: KeepCount) {
  proved require keep > 0, every finding in findings { finding.error >= 0.0 }

  claim is_worst_first(findings) and stands_for(findings, old findings)

  findings.sort_with((a, b) => a.error > b.error)
  findings.truncate(min(keep, findings.size))
}

fn RowVersion.judge_row(self, row: Int, scores: Frozen<List<T>>) -> List<RowFinding<T>> {
  claim every finding in result { finding.error >= 0.0 }
  claim @has_results(scores.value, none, result.map(finding => finding.result))

  results = @map(scores.value)
  answers = true_row_answers(@function, F64(@temperature), scores.value.map(score => F64(score)))
  may_cancel = scores.value.all(score => score < 0.0)
  List.filled_by(results.size, i => RowFinding {
    function: @function,
    row,
    scores,
    position: if @function is :log_sum_exp { none } else { some(i) },
    result: results[i],
    expected: answers[i].rounded(),
    error: row_error(@function, may_cancel, answers[i], results[i]),
    temperature: @temperature,
  })
}

fn true_row_answers(function: RowFunction, temperature: F64, scores: [F64]) -> List<Exact> {
  match function {
    :softmax => series.softmax(scores, temperature)
    :log_softmax => series.log_softmax(scores, temperature)
    :log_sum_exp => [series.log_sum_exp(scores, temperature)]
  }
}

// A log-sum-exp may cancel if the row's highest score is negative.
fn row_error<T: Real>(function: RowFunction, may_cancel: Bool, answer: Exact, output: T) -> F64 {
  match function {
    :log_sum_exp if may_cancel => answer.mixed_error_of(output)
    // A lone -0 is its own log-sum-exp, which isn't counted as a wrong sign.
    :log_sum_exp if output == 0.0 and answer is :special(_) => answer.error_of(T(0))
    // A log-probability that's too small for a float is 0, which isn't counted as a wrong sign.
    :log_softmax if output == 0.0 and answer is :scaled(_, _) => answer.error_of(-T(0))
    else => answer.error_of(output)
  }
}

pub RowSurvey<T> is Shown {
  fn text(self) -> Text {
    var text = "the worst of {@tried.with_noun("row", "rows")}:"
    if @keep == 0 and @tried > 0 { text.add(" an error of {three_digits(@largest_error)}") }
    for finding in @worst { text.add("\n  {finding}") }
    text
  }
}

pub RowFinding<T> is Shown {
  fn text(self) -> Text {
    size = @scores.value.size
    row = if size <= 4 { "{@scores.value}" } else { "({size.with_commas()} scores)" }
    place = if @position is some(at) { " at position {at}" } else { "" }
    heat = if @temperature == 1.0 { "" } else { " at temperature {@temperature}" }
    "{@function}{heat} of row {@row} {row}{place} gave {@result} for {@expected}, "
      + "an error of {three_digits(@error)}"
  }
}
