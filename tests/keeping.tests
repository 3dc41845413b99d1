// A survey can keep any number of findings, down to none.
import listmath { choose }

fn keep_all(xs: [F64]) -> listmath.Survey<F64> {
  choose<F64>(:ln, 1e-6).survey_of(xs, keep: xs.size)
}

test "reporting on every input of an empty list gives a survey of 0 inputs" {
  survey = keep_all([])
  expect survey.tried == 0 and survey.worst.is_empty() and survey.max_error() == 0.0
}

test "a survey that keeps no findings still has its count and its largest error" {
  keep = each(0, 3)
  for ln in listmath.versions<F64>(:ln) {
    (survey, full) = (ln.survey_of([2.0, 3.0, 10.0], keep), ln.survey_of([2.0, 3.0, 10.0], 3))
    expect survey.tried == 3 and survey.worst.size == keep
    expect survey.max_error() == full.worst[0].error and survey.max_error() > 0.0
  }

  for softmax in listmath.row_versions<F64>(:softmax) {
    row = [1.0, 2.0, 3.0]
    (survey, full) = (softmax.survey_of(row, keep: keep), softmax.survey_of(row, keep: 3))
    expect survey.tried == 1 and survey.worst.size == keep
    expect survey.max_error() == full.worst[0].error and survey.max_error() > 0.0
  }
}
