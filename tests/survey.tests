// Surveys of lists and pairs, and the accuracy that they find.
import listmath {
  Real, RowFunction, RowSurvey, Survey, choose, choose_pairs, choose_rows, pair_versions,
  row_versions, versions,
}
import sim
import tasks
import ./helpers { all_versions, is_same, nan }
import ./survey_helpers { error_by_std, expect_top_three }

fn expect_promises_kept<T: Real>(seed: Int) {
  for version in all_versions<T>() {
    expect version.survey(100, seed).worst.filter(found => found.error > version.max_error) == []
  }
}

test "a short survey finds every version within its error" (seed: Int) {
  expect_promises_kept<F64>(seed)
  expect_promises_kept<F32>(seed)
}

test "a survey of given inputs reports the worst of them, once each" (picks: List<i8>) {
  version = choose<F64>(:exp, 1e-3)
  xs = picks.map(pick => F64(pick) / 7.0)
  errors = Set.of(picks).keys().map(pick => {
    x = F64(pick) / 7.0
    (version.map([x])[0] / x.exp() - 1.0).abs()
  })

  expected = errors.sorted_by(error => -error)
  survey = version.survey_of(xs, keep: 3)
  expect survey.tried == xs.size and survey.worst.size == min(errors.size, 3)
  for i, finding in survey.worst {
    expect (finding.error - expected[i]).abs() < 1e-15
    expect xs.has(finding.input) and [finding.result] == version.map([finding.input])
  }
}

fn expect_every_version_ranked<T: Real>(picks: [i8]) {
  xs = picks.map(pick => T(pick) / 16.0 + T(pick % 3) / 49.0)
  different = Set.of(picks).keys().map(pick => T(pick) / 16.0 + T(pick % 3) / 49.0)
  for version in all_versions<T>() {
    errors = different.map(x => error_by_std(version.function, x, version.map([x])[0]))
    expect_top_three(version.survey_of(xs, keep: 3), errors)
  }
}

test "every version's survey ranks its inputs as std's answers do" (picks: [i8; 12], size: u8) {
  expect_every_version_ranked<F64>(picks[..Int(size) % 13])
  expect_every_version_ranked<F32>(picks[..Int(size) % 13])
}

test "a survey reports an input once, even if the exponent is NaN" {
  survey = choose<F64>(:power(nan), 1e-3).survey_of([2.0, 2.0, nan, nan])
  expect is_same(survey.worst.map(finding => finding.input), [2.0, nan])
}

test "a survey lists a repeated input once, and tells 0 from -0" {
  survey = versions<F32>(:exp)[0].survey_of([1.0, 0.0, 1.0, -0.0])
  expect survey.tried == 4
  expect is_same(survey.worst.map(finding => finding.input), [1.0, 0.0, -0.0])
}

test "a seed always draws the same inputs and pairs, whether 1 finding is kept or none" {
  (exp, pairs) = (versions<F32>(:exp)[0], pair_versions<F64>()[0])
  (of_exp, of_pairs) = (exp.survey(300, seed: 1, keep: 1), pairs.survey(300, seed: 1, keep: 1))
  expect of_exp.tried == 409 and of_exp.worst[0].input == -0.3465724
  expect "{of_exp}".ends_with("an error of 1.89e-4")
  expect of_pairs.tried == 12_181 and of_pairs.worst[0].input == 1.4142964300913041
  expect of_pairs.worst[0].function == :power(1973.3247444833628)
  expect "{of_pairs}".ends_with("an error of 5.82e-3")

  expect report_of(exp.survey(300, seed: 1, keep: 0)) == Report { ..report_of(of_exp), errors: [] }
  expect report_of(pairs.survey(300, seed: 1, keep: 0))
    == Report { ..report_of(of_pairs), errors: [] }
}

test "a survey of pairs finds the large exponents that magnify an error" {
  worst = choose_pairs<F64>(0.01).survey(1000).worst[0]
  expect 5e-3 < worst.error < 7e-3
  expect worst.function is :power(exponent) and exponent.abs() > 500.0
}

test "a seed repeats a survey, which tries as many samples as it's told to" {
  version = choose<F32>(:exp, 1e-6)
  expect version.survey(300, seed: 1).worst == version.survey(300, seed: 1).worst
  expect version.survey(300, seed: 1).worst != version.survey(300, seed: 2).worst
  expect version.survey(300).tried == version.survey(0).tried + 300
}

test "a survey prints its findings" {
  expect "{choose<F32>(:exp, 1e-3).survey_of([0.0, 1.0])}" == """
    the worst of 2 inputs:
      exp of 1 gave 2.7182083 for 2.718281828459045, an error of 2.71e-5
      exp of 0 gave 1 for 1, an error of 0
    """
}

// Any survey, even one of rows, can keep any number of findings, down to none.

fn keep_all(xs: [F64]) -> Survey<F64> { choose<F64>(:ln, 1e-6).survey_of(xs, keep: xs.size) }

test "reporting on every input of an empty list gives a survey of 0 inputs" {
  survey = keep_all([])
  expect survey.tried == 0 and survey.worst.is_empty() and survey.max_error() == 0.0
}

test "a survey that keeps no findings still has its count and its largest error" {
  keep = each(0, 3)
  for ln in versions<F64>(:ln) {
    (survey, full) = (ln.survey_of([2.0, 3.0, 10.0], keep), ln.survey_of([2.0, 3.0, 10.0], 3))
    expect survey.tried == 3 and survey.worst.size == keep
    expect survey.max_error() == full.worst[0].error and survey.max_error() > 0.0
  }

  for softmax in row_versions<F64>(:softmax) {
    row = [1.0, 2.0, 3.0]
    (survey, full) = (softmax.survey_of(row, keep: keep), softmax.survey_of(row, keep: 3))
    expect survey.tried == 1 and survey.worst.size == keep
    expect survey.max_error() == full.worst[0].error and survey.max_error() > 0.0
  }
}

test "a survey that keeps no findings prints its count and its largest error" {
  expect "{choose<F32>(:exp, 1e-3).survey_of([0.0, 1.0], keep: 0)}"
    == "the worst of 2 inputs: an error of 2.71e-5"
  expect "{choose_rows<F32>(:softmax, 1e-3).survey_of([0.0, 1.0], keep: 0)}"
    == "the worst of 1 row: an error of 1.09e-5"
  expect "{keep_all([])}" == "the worst of 0 inputs:"
}

// What a caller can read from any kind of survey.
data Report { tried: Int, errors: List<F64>, max_error: F64 }

fn report_of<T: Real>(survey: Survey<T>) -> Report {
  errors = survey.worst.map(finding => finding.error)
  Report { tried: survey.tried, errors, max_error: survey.max_error() }
}

fn row_report_of<T: Real>(survey: RowSurvey<T>) -> Report {
  errors = survey.worst.map(finding => finding.error)
  Report { tried: survey.tried, errors, max_error: survey.max_error() }
}

type Call = own_list | drawn_list | drawn_pairs | own_rows | drawn_rows
type Few = Int where 0 <= it <= 3

fn report<T: Real>(call: Call, xs: [T], seed: Int, keep: Int) -> Report {
  ln = choose<T>(:ln, 1e-3)
  rows = choose_rows<T>(RowFunction.all[seed.floor_mod(3)], 1e-3)
  match call {
    :own_list => report_of(ln.survey_of(xs, keep))
    :drawn_list => report_of(ln.survey(xs.size, seed, keep))
    :drawn_pairs => report_of(choose_pairs<T>(1e-2).survey(xs.size, seed, keep))
    :own_rows => row_report_of(rows.survey_of(xs + xs.reversed(), width: 2, keep: keep))
    :drawn_rows => row_report_of(rows.survey(min(xs.size, 3), seed, keep))
  }
}

fn expect_only_findings_are_cut<T: Real>(call: Call, xs: [T], seed: Int, keep: Int) {
  // These draw inputs near the findings that they keep, so keeping more would try others.
  more = if call is :drawn_list | :drawn_pairs { max(keep, 1) } else { Int.max_value() }
  full = report(call, xs, seed, more)
  expect report(call, xs, seed, keep) == Report { ..full, errors: full.errors.first_items(keep) }
  expect full.max_error == (full.errors.first() else 0.0)
}

test "however few findings any survey keeps, it has the same count and largest error" (
  call: Call,
  picks: List<i8>,
  seed: Int,
  keep: Few,
) {
  expect_only_findings_are_cut(call, picks.map(pick => F64(pick) / 7.0), seed, keep)
  expect_only_findings_are_cut(call, picks.map(pick => F32(pick) / 7.0), seed, keep)
}

test "a negative count of findings panics" {
  sim.allow_panics(1)
  (call, keep) = (each(Call.all), each(-1, Int.min_value()))
  expect tasks.isolated(() => report(call, [2.0], 0, keep)) fails tasks.StopReport { .. }
}
