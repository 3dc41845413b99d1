// The survey of rows, and the accuracy that it finds.
import listmath { Real, RowFunction, choose_rows, row_versions }
import random
import sim
import ./helpers { does_panic, infinity, is_same }
import ./row_helpers { all_row_versions, any_temperature, five_rows, is_close }

test "the best softmax is within its promise on rows with every edge" {
  survey = choose_rows<F64>(:softmax, 1e-14).survey_of(five_rows, width: 3)
  expect survey.tried == 5 and survey.max_error() <= 1e-14
}

test "the cheapest softmax has a larger error, which is within its promise" {
  cheapest = row_versions<F64>(:softmax)[0]
  expect 1e-5 < cheapest.survey(50).max_error() <= cheapest.max_error
}

test "a short survey finds every version within its error" (seed: Int, pick: u8) {
  (f64, f32) = (all_row_versions<F64>(), all_row_versions<F32>())
  (double, single) = (f64[Int(pick) % f64.size], f32[Int(pick) % f32.size])
  expect double.survey(5, seed).max_error() <= double.max_error
  expect single.survey(5, seed).max_error() <= single.max_error
}

test "so does one at any temperature" (seed: Int, pick: u8) {
  var rng = random.new(seed)
  f64 = all_row_versions(any_temperature<F64>(edit rng))
  f32 = all_row_versions(any_temperature<F32>(edit rng))
  (double, single) = (f64[Int(pick) % f64.size], f32[Int(pick) % f32.size])
  expect double.survey(5, seed).max_error() <= double.max_error
  expect single.survey(5, seed).max_error() <= single.max_error
}

test "a survey finds as large an error at an extreme temperature as at 1" {
  (function, temperature) = (each(RowFunction.all), each(1e-300, 1e300))
  usual = row_versions<F64>(function)[0].survey(50).max_error()
  expect row_versions(function, temperature)[0].survey(50).max_error() > 0.9 * usual
}

fn expect_hard_rows_are_accurate<T: Real>(temperature: T) {
  vanishing = (T.smallest_normal() * T.epsilon()).ln()
  rows: List<List<T>> = [
    // Each exponential underflows, but their sum doesn't.
    [T(0.1)].list() + List.filled(1000, vanishing - 1.0),
    // The probabilities run through the subnormal floats.
    [T(0.1)].list() + List.filled_by(400, i => vanishing + T(i - 20) / 10.0),
    // The log-sum-exp cancels.
    List.filled(4000, -T(4000).ln()),
  ]
  for version in all_row_versions(temperature) {
    for row in rows {
      expect version.survey_of(row.map(score => score * temperature)).max_error()
        <= version.max_error
    }
  }
}

test "rows that underflow or cancel are within every promise" {
  temperature = each(1.0, 0.7, 3e30, 3e-41)
  expect_hard_rows_are_accurate(temperature)
  expect_hard_rows_are_accurate(F32(temperature))
}

// A result's error, worked out with std's F64 functions.
fn error_from_std(function: RowFunction, row: [F32], position: Int?, result: F32) -> F64 {
  log = row.map(score => F64(score).exp()).sum().ln()
  floor = if row.any(score => score >= 0.0) { 0.0 } else { 1.0 }
  at = position else return (F64(result) - log).abs() / max(log.abs(), floor)
  answer = if function is :softmax { (F64(row[at]) - log).exp() } else { F64(row[at]) - log }
  (F64(result) / answer - 1.0).abs()
}

test "a survey reports the worst results, with their rows and positions" (
  function: RowFunction,
  rows: List<[i8; 3]>,
  keep: u8,
) {
  scores = rows.flat_map(row => row.map(pick => F32(pick) / 50.0))
  version = choose_rows<F32>(function, 1e-3)
  all = version.survey_of(scores, width: 3, keep: Int.max_value()).worst
  expect all.size == version.map(scores, width: 3).size
  expect Set.of(all.map(found => (found.row, found.position))).size == all.size
  expect all.map(found => -found.error).is_sorted()
  for found in all {
    row = scores[3 * found.row..][..3]
    expect is_same(found.scores.value, row)
    expect (found.position is none) == (function is :log_sum_exp)
    expect found.result == version.map(row)[found.position else 0]
    expect (found.error - error_from_std(function, row, found.position, found.result)).abs() < 1e-12
  }

  count = 1 + Int(keep) % 8
  kept = version.survey_of(scores, width: 3, keep: count).worst
  expect kept.map(found => "{found}") == all.first_items(count).map(found => "{found}")
}

test "a seed repeats a survey of rows, whose findings can be tried again" {
  version = choose_rows<F64>(:log_softmax, 1e-3)
  survey = version.survey(30, seed: 1)
  expect "{survey}" == "{version.survey(30, seed: 1)}"
  expect "{survey}" != "{version.survey(30, seed: 2)}"
  expect survey.tried == version.survey(0).tried + 30
  expect version.survey_of(survey.worst[0].scores.value).max_error() == survey.max_error()
}

test "a survey of rows prints its findings" {
  softmax = choose_rows<F32>(:softmax, 1e-3).survey_of([0.0, 0.0, 0.0, 1.0], width: 2, keep: 1)
  expect "{softmax}"
    == "the worst of 2 rows:\n  softmax of row 1 [0, 1] at position 0 "
      + "gave 0.2689385 for 0.2689414213699951, an error of 1.09e-5"

  sum = "{choose_rows<F32>(:log_sum_exp, 1e-3).survey_of([0.0; 5]).worst[0]}"
  expect sum.starts_with("log_sum_exp of row 0 (5 scores) gave 1.609")
  expect sum.contains(" for 1.6094379124341003, an error of ")
}

test "a survey measures a version at its temperature, and shows the scores as given" {
  survey = choose_rows<F64>(:softmax, 1e-14, temperature: 0.5).survey_of([1.0, 2.0, 3.0])
  chances = [0.015876239976466766, 0.11731042782619836, 0.86681333219733487]
  expect survey.worst.size == 3
  for finding in survey.worst {
    expect finding.scores.value == [1.0, 2.0, 3.0] and finding.temperature == 0.5
    expect finding.position is some(at) and is_close([finding.expected], chances[at..=at])
    expect finding.error <= 1e-14
    expect "{finding}".starts_with("softmax at temperature 0.5 of row 0 [1, 2, 3] at position ")
  }
}

test "a survey finds a small sum's relative error" {
  // The second part is what an F64 is too short to hold, from mpmath.
  (answer, answer_low) = (8.5330476257440654e-17, -3.7146206874097755e-33)
  for version in row_versions<F64>(:log_sum_exp) {
    [finding] = version.survey_of([0.0, -37.0]).worst else panic("there isn't one finding")
    expect finding.expected == answer
    error = ((finding.result - answer) - answer_low).abs() / answer
    expect (finding.error - error).abs() <= 1e-9 * error
  }
}

test "a survey's error is absolute only if the highest score is negative" {
  rough = row_versions<F64>(:log_sum_exp)[0]
  for (top, is_relative) in [(0.0, true), (-0.0, true), (5e-324, true), (-5e-324, false)] {
    finding = rough.survey_of([-1.5, top]).worst[0]
    distance = (finding.result - finding.expected).abs()
    error = if is_relative { distance / finding.expected } else { distance }
    expect error > 0.0 and (finding.error - error).abs() <= 1e-9 * error
  }

  expect rough.survey_of([each(0.0, -0.0), -F64.infinity()]).max_error() == 0.0
}

test "a survey draws rows with tiny sums" {
  survey = row_versions<F64>(:log_sum_exp)[0].survey(200, keep: Int.max_value())
  expect survey.worst.count(finding => 0.0 < finding.expected < 1e-100) >= 10
}

test "a survey lists equal rows apart, with ties in their order" {
  survey =
    row_versions<F32>(:softmax)[0].survey_of([0.0, 1.0, 1.0, 0.0, 0.0, 1.0], width: 2, keep: 3)
  expect survey.tried == 3
  expect survey.worst.map(finding => (finding.row, finding.position else -1))
    == [(0, 0), (1, 1), (2, 0)]
  expect survey.worst.all(finding => "{finding}".ends_with("an error of 1.09e-5"))
}

test "a survey takes an empty list as one empty row, or with a width as no rows" {
  (sum, softmax) = (row_versions<F64>(:log_sum_exp)[0], row_versions<F64>(:softmax)[0])
  [finding] = sum.survey_of([]).worst else panic("there isn't one finding")
  expect sum.survey_of([]).tried == 1
    and finding.scores.value.is_empty()
    and finding.position is none
  expect finding.result == -infinity and finding.expected == -infinity and finding.error == 0.0
  expect sum.survey_of([], width: 3).tried == 0 and sum.survey_of([], width: 3).worst.is_empty()

  expect softmax.survey_of([]).tried == 1 and softmax.survey_of([]).worst.is_empty()
  expect "{softmax.survey_of([], keep: 0)}" == "the worst of 1 row: an error of 0"
}

test "a seed always draws the same rows, whether 1 finding is kept or none" {
  rough = row_versions<F64>(:log_sum_exp)[0]
  (one, no_findings) = (rough.survey(300, seed: 1, keep: 1), rough.survey(300, seed: 1, keep: 0))
  expect one.tried == 433 and one.worst[0].row == 371 and one.worst[0].scores.value.size == 107
  expect "{one}".ends_with("an error of 1.53e-4")
  expect no_findings.tried == 433 and no_findings.max_error() == one.max_error()
}

test "a survey panics if the width doesn't make whole rows" {
  sim.allow_panics(1)
  (softmax, width) = (row_versions<F64>(:softmax)[0], each(3, 0))
  expect does_panic(() => { _ = softmax.survey_of([1.0; 7], width) })
}
