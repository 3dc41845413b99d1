// Softmax, log-softmax and log-sum-exp, on rows whose answers are known.
import listmath { Real, RowFunction, choose_rows }
import sim
import ./helpers { does_panic, infinity, is_same, nan }
import ./row_helpers { all_row_versions, five_rows, is_close, results }

test "large scores, with one that's ruled out" {
  row = [1000.0, 1001.0, -infinity, 999.0]
  chances = [0.24472847105479765, 0.66524095577482189, 0.0, 0.090030573170380458]
  logs = [-1.4076059644443803, -0.4076059644443803, -infinity, -2.4076059644443803]
  expect is_close(results(:softmax, row), chances)
  expect is_close(results(:log_softmax, row), logs)
  expect is_close(results(:log_sum_exp, row), [1001.4076059644444])
}

test "log-probabilities keep their digits, near 0 and far from it" {
  expect is_close(results(:log_softmax, [0.0, -40.0, -800.0]), [
    -4.248354255291589e-18, -40.0, -800.0,
  ])
  expect is_close(results<F32>(:log_softmax, [0.0, -20.0, -120.0]), [-2.0611536e-9, -20.0, -120.0])
}

test "many small scores add up, wherever the large one is" {
  row = [F32(0)].list() + List.filled(127_999, F32(-17))
  chances = results(:softmax, row)
  expect is_close(chances[..1], [0.99472885])
  expect is_same(results(:softmax, row.reversed()), chances.reversed())
}

test "a gap that a float can't hold loses nothing" {
  expect is_close(results<F32>(:softmax, [0.1, -80.3]), [1.0, 1.2098244e-35])
}

test "each row of a list has its own edges" {
  chances = results(:softmax, five_rows, 3)
  expect is_close(chances[..3], [0.090030573170380458, 0.24472847105479765, 0.66524095577482189])
  expect is_same(chances[3..], [nan, nan, nan, nan, nan, nan, 1.0, 0.0, 0.0, nan, nan, nan])
  logs = results(:log_softmax, five_rows, 3)[3..]
  expect is_same(logs, [nan, nan, nan, nan, nan, nan, 0.0, -infinity, -infinity, nan, nan, nan])
  sums = results(:log_sum_exp, five_rows, 3)
  expect is_close(sums, [3.4076059644443803, nan, -infinity, infinity, infinity])
}

fn expect_certain<T: Real>(score: T, temperature: T) {
  for version in all_row_versions(temperature) {
    expected: List<T> = match version.function {
      :softmax => [0.0, 1.0]
      :log_softmax => [-T.infinity(), 0.0]
      :log_sum_exp => [score / temperature]
    }

    expect is_same(version.map([-T.infinity(), score]), expected)
    expect is_same(version.map([score]), expected.last_items(1))
  }
}

test "the only score that isn't ruled out is certain, and its log-sum-exp is its quotient" {
  score = each(7.5, 0.0, -0.0, 0.1, -1e-40, 3e38, -3e38, infinity)
  for temperature in [1.0, 0.7, 3.0, 5e-324, F64.max_value()] { expect_certain(score, temperature) }
  for temperature in [F32(1), 0.7, 3.0, 1e-45, F32.max_value()] {
    expect_certain(F32(score), temperature)
  }
}

test "the largest scores overflow only where the true answer does" {
  top = each(1e308, F64.max_value())
  expect is_same(results(:softmax, [top, -top]), [1.0, 0.0])
  expect is_same(results(:log_softmax, [top, -top]), [0.0, -infinity])
  expect is_same(results(:log_sum_exp, [top, -top]), [top])
  expect results(:log_softmax, [top, top, 0.0])[2] == -top
  expect results(:log_sum_exp, [top, top]) == [top]
}

test "an empty list is one empty row, or with a width no rows" {
  expect results<F64>(:softmax, []).is_empty() and results<F64>(:log_softmax, []).is_empty()
  expect results<F64>(:log_sum_exp, []) == [-infinity]
  expect results<F64>(each(RowFunction.all), [], each(3, Int.max_value())).is_empty()
}

test "a width that doesn't make whole rows panics" {
  sim.allow_panics(3)
  version = choose_rows<F64>(each(RowFunction.all), 1e-3)
  (size, width) = each((7, 3), (7, 8), (7, 0), (7, -7), (0, 0), (0, -1))
  scores = List.filled(size, 1.0)
  expect does_panic(() => { _ = version.map(scores, width) })
  for is_in_place in [false, true] {
    expect does_panic(() => {
      var out = copy scores
      if is_in_place {
        version.map_in_place(edit out, width)
      } else {
        version.map_into(scores, edit out, width)
      }
    })
  }
}

test "an output of the wrong length panics, and so does log-sum-exp in place" {
  sim.allow_panics(2)
  version = choose_rows<F64>(each(RowFunction.all), 1e-3)
  is_sum = version.function is :log_sum_exp
  size = each(1, 2, 3, 6, 9)
  expect does_panic(() => {
    var out = List.filled(size, 0.0)
    version.map_into([1.0; 6], edit out, width: 3)
  }) == (size != if is_sum { 2 } else { 6 })

  expect does_panic(() => {
    var scores = List.filled(size, 0.0)
    version.map_in_place(edit scores, width: 1)
  }) == is_sum
}
