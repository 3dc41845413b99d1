// A log-sum-exp near 0, which keeps its digits if the row's highest score is 0 or more.
import listmath { Real, row_versions }
import random { Rng }
import /reference/inputs
import ./helpers { infinity, is_same }
import ./row_helpers { any_temperature, results }

fn expect_sum<T: Real>(row: [T], answer: F64, temperature: T = 1.0) {
  for version in row_versions<T>(:log_sum_exp, temperature) {
    expect (F64(version.map(row)[0]) - answer).abs() <= version.max_error * answer
  }
}

test "ln(1 + e^x) keeps its digits at every level" {
  expect_sum([0.0, -30.0], 9.3576229688397368e-14)
  expect_sum([0.0, -37.0], 8.5330476257440654e-17)
  expect_sum([-0.0, -37.0], 8.5330476257440654e-17)
  expect_sum([0.0, -700.0], 9.8596765437597709e-305)
  expect_sum([1e-20, -46.0], 2.0530617357553812e-20)
  expect_sum<F32>([0.0, -40.0], 4.2483543e-18)
}

fn expect_same_wherever_it_is<T: Real>() {
  row: List<T> = [0.0, -20.0, -21.0]
  expect_sum<T>(row, 4.823306481720945e-18, temperature: 0.5)

  moved: List<T> = [-21.0, -T.infinity(), 0.0, -20.0]
  others = List.filled_by(4 * 20, i => T(i % 7) - 5.0)
  for version in row_versions<T>(:log_sum_exp, temperature: 0.5) {
    sum = version.map(row)
    expect is_same(version.map(moved), sum)
    expect is_same(version.map(row + List.filled(997, -T.infinity())), sum)
    expect is_same(version.map(moved + others, width: 4), sum + version.map(others, width: 4))
  }
}

test "so does a row at a temperature, in any order, padding or list" {
  expect_same_wherever_it_is<F64>()
  expect_same_wherever_it_is<F32>()
}

test "a sum that's too small for a float is 0, and not -0" {
  for version in row_versions<F64>(:log_sum_exp, each(1.0, 0.7)) {
    expect is_same(version.map([-0.0, each(-800.0, -1e300)]), [0.0])
  }
}

test "a row whose highest score is negative keeps its bits" {
  expect row_versions<F64>(:log_sum_exp).map(version => version.map([-1.0; 3])[0]) == [
    0.09856899485040765, 0.09860988957064859, 0.09861228655542237, 0.09861228866931998,
    0.09861228866810973,
  ]
  expect row_versions<F32>(:log_sum_exp).map(version => version.map([-1.0; 3])[0])
    == [0.098569, 0.09860989, 0.098612286]
}

fn expect_small_rows_are_accurate<T: Real>(edit rng: Rng) {
  for temperature in [T(1), T(0.05 + 3.0 * rng.float()), any_temperature<T>(edit rng)] {
    row = inputs.small_row(edit rng, temperature)
    for version in row_versions<T>(:log_sum_exp, temperature) {
      expect version.survey_of(row).max_error() <= version.max_error
    }
  }
}

test "a sum of any size is within every promise, at any temperature" (seed: Int) {
  var rng = random.new(seed)
  expect_small_rows_are_accurate<F64>(edit rng)
  expect_small_rows_are_accurate<F32>(edit rng)
}

test "a log-sum-exp that cancels to nearly 0 is within the request of it" {
  expect (results(:log_sum_exp, [-0.6931471805599453; 2])[0] - 2.3e-17).abs() <= 1e-14
}

test "small sums, others and a lone -0 can run side by side" {
  cases = [
    ([0.0, 0.0], 0.69314718055994531),
    ([0.0, -720.0], 2.0322308024e-313),
    ([0.5, -1.0], 0.70141327798275241),
    ([3.0, 2.0], 3.3132616875182228),
    ([-1.0, -1.0], -0.30685281944005469),
    ([-0.0, -infinity], -0.0),
    ([0.0, -37.0], 8.5330476257440654e-17),
    ([0.9, 0.0], 1.2411538747320878),
  ]
  for version in row_versions<F64>(:log_sum_exp) {
    sums = version.map(cases.flat_map(((row, _)) => row.list()), width: 2)
    expect is_same(sums, cases.map(((row, _)) => version.map(row)[0]))
    expect is_same(sums[5..6], [-0.0])
    for i, (row, answer) in cases {
      floor = if row[0] < 0.0 { 1.0 } else { F64.smallest_normal() }
      expect (sums[i] - answer).abs() <= version.max_error * max(answer.abs(), floor)
    }
  }
}
