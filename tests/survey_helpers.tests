// Checks a survey of a list or of pairs against std's answers.
import listmath { Function, Real, Survey }
import /reference/functions { answer_by_std }

// This is only right for an answer that's special, or well within the type's range.
pub fn error_by_std<T: Real>(function: Function<T>, x: T, found: T) -> F64 {
  answer = answer_by_std(function, F64(x))
  if F64(found) == answer or (found.is_nan() and answer.is_nan()) { return 0.0 }
  ((F64(found) - answer) / answer).abs()
}

// Expects a survey to have the three largest of these errors, each with the input that it's for.
pub fn expect_top_three<T: Real>(survey: Survey<T>, errors: [F64]) {
  std_error = 1e-15
  expected = errors.sorted_by(error => -error)
  expect survey.worst.size == min(errors.size, 3)
  for i, finding in survey.worst {
    expect (finding.error - expected[i]).abs() < std_error
    own_error = error_by_std(finding.function, finding.input, finding.result)
    expect (finding.error - own_error).abs() < std_error
    expect error_by_std(finding.function, finding.input, T(finding.expected))
      <= 4.0 * F64(T.epsilon())
  }
}
