// Measures the errors of a version for rows against the slow series in reference/.
part of listmath

// A survey draws one long row in this many.
const rows_per_long_row = 500

// One result, with its true answer rounded to an F64, and its error as RowVersion defines it.
pub data RowFinding<T: Real> {
  function: RowFunction,
  row: Int,                 // Which of the rows that were tried, from 0.
  scores: Frozen<List<T>>,  // That row, which its findings share.
  position: Int?,           // A log-sum-exp has none, since it's for the whole row.
  result: T,
  expected: F64,
  error: F64,
  temperature: T = 1.0,
}

// Two rows with the same scores are still two rows, so a survey drops none as a repeat.
pub RowFinding<T> is Judged {
  noun = "row"
  drops_repeats = false

  fn error_size(self) -> F64 { @error }
}

// How many rows were `tried`, the `worst` findings in them, and their `max_error()`.
pub type RowSurvey<T: Real> = Report<RowFinding<T>>

// Tries the edge cases, and then draws as many rows as `samples` says. A seed repeats a survey
// exactly.
pub fn RowVersion.survey(
  self,
  samples: Size = 2000,
  seed: Int = 0,
  keep: KeepCount = 5,
) -> RowSurvey<T> {
  var rng = random.new(seed)
  landmarks = inputs.landmark_rows(@temperature)
  @survey_rows(landmarks.size + samples, keep, row => {
    if row < landmarks.size { return landmarks[row] }
    if row % rows_per_long_row == 0 {
      inputs.long_row(edit rng, @temperature)
    } else if @function is :log_sum_exp and (row - landmarks.size) % 4 == 3 {
      inputs.small_row(edit rng, @temperature)
    } else {
      inputs.any_row(edit rng, @temperature)
    }
  })
}

// Measures the errors on your own rows.
pub fn RowVersion.survey_of(
  self,
  scores: [T],
  width: Int? = none,
  keep: KeepCount = 5,
) -> RowSurvey<T> {
  require makes_whole_rows(scores.size, width)

  shape = shape_of(scores.size, width)
  @survey_rows(shape.rows, keep, row => copy scores[row * shape.width..(row + 1) * shape.width])
}

fn RowVersion.survey_rows(
  self,
  count: Int,
  keep: KeepCount,
  scores_of: fn(Int) -> List<T>,
) -> RowSurvey<T> {
  claim every finding in result.judged { finding.error <= result.max_error() }

  var survey = RowSurvey<T>.new(keep), batch = List<RowFinding<T>>()
  for row in 0..count {
    batch.append(@judge_row(row, Frozen.of(scores_of(row))))

    // Ranking after every row would make a long report take quadratic time.
    if batch.size > keep or row == count - 1 {
      survey.record(row + 1 - survey.tried, replace(edit batch, []))
    }
  }

  survey
}

fn RowVersion.judge_row(self, row: Int, scores: Frozen<List<T>>) -> List<RowFinding<T>> {
  claim every finding in result { finding.error >= 0.0 }
  claim @has_results(scores.value, none, result.map(finding => finding.result))

  results = @map(scores.value)
  answers = true_row_answers(@function, F64(@temperature), scores.value.map(score => F64(score)))
  may_cancel = scores.value.all(score => score < 0.0)
  List.filled_by(results.size, i => RowFinding {
    function: @function,
    row,
    scores,
    position: if @function is :log_sum_exp { none } else { some(i) },
    result: results[i],
    expected: answers[i].rounded(),
    error: row_error(@function, may_cancel, answers[i], results[i]),
    temperature: @temperature,
  })
}

fn true_row_answers(function: RowFunction, temperature: F64, scores: [F64]) -> List<Exact> {
  match function {
    :softmax => series.softmax(scores, temperature)
    :log_softmax => series.log_softmax(scores, temperature)
    :log_sum_exp => [series.log_sum_exp(scores, temperature)]
  }
}

// A log-sum-exp may cancel if the row's highest score is negative.
fn row_error<T: Real>(function: RowFunction, may_cancel: Bool, answer: Exact, output: T) -> F64 {
  match function {
    :log_sum_exp if may_cancel => answer.mixed_error_of(output)
    // A lone -0 is its own log-sum-exp, which isn't counted as a wrong sign.
    :log_sum_exp if output == 0.0 and answer is :special(_) => answer.error_of(T(0))
    // A log-probability that's too small for a float is 0, which isn't counted as a wrong sign.
    :log_softmax if output == 0.0 and answer is :scaled(_, _) => answer.error_of(-T(0))
    else => answer.error_of(output)
  }
}

pub RowFinding<T> is Shown {
  fn text(self) -> Text {
    size = @scores.value.size
    row = if size <= 4 { "{@scores.value}" } else { "({size.with_commas()} scores)" }
    place = if @position is some(at) { " at position {at}" } else { "" }
    heat = if @temperature == 1.0 { "" } else { " at temperature {@temperature}" }
    "{@function}{heat} of row {@row} {row}{place} gave {@result} for {@expected}, "
      + "an error of {three_digits(@error)}"
  }
}
