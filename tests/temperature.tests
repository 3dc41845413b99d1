// Rows of scores at a temperature, whose answers are known.
import listmath { Real, RowFunction, choose_rows, row_versions }
import ./helpers { infinity, is_same, nan }
import ./row_helpers { is_close, results }

test "a low temperature sharpens the probabilities" {
  row = [1.0, 2.0, 3.0]
  chances = [0.015876239976466766, 0.11731042782619836, 0.86681333219733487]
  logs = [-4.1429316284998995, -2.1429316284998995, -0.14293162849989953]
  expect is_close(results(:softmax, row, temperature: 0.5), chances)
  expect is_close(results(:log_softmax, row, temperature: 0.5), logs)
  expect is_close(results(:log_sum_exp, row, temperature: 0.5), [6.1429316284998995])
}

test "a high one flattens them" {
  row: List<F32> = [1.0, -F32.infinity(), 2.0, 3.0]
  expect is_close(results<F32>(:softmax, row, temperature: 2.0), [
    0.18632372, 0.0, 0.30719589, 0.50648039,
  ])
  expect is_close(results<F32>(:log_softmax, row, temperature: 2.0), [
    -1.6802697,
    -infinity,
    -1.1802697,
    -0.68026967,
  ])
  expect is_close(results<F32>(:log_sum_exp, row, temperature: 2.0), [2.1802697])
}

test "a temperature needn't be a power of two" {
  row = [2.0, 0.0, -1.0]
  chances = [0.91928740250873589, 0.063875261391951672, 0.016837336099312435]
  expect is_close(results(:softmax, row, temperature: 0.75), chances)
  expect is_close(results(:log_sum_exp, row, temperature: 0.75), [2.7508231382247369])
}

test "every row of a list is at the version's temperature, however it's called" {
  scores = [0.0, 1.0, nan, 1.0, -infinity, 7.5, infinity, 3.0]
  softmax = choose_rows<F64>(:softmax, 1e-14, temperature: 0.5)
  expect softmax.temperature == 0.5
  chances = softmax.map(scores, width: 2)
  expect is_close(chances, [0.11920292202211756, 0.88079707797788244, nan, nan, 0.0, 1.0, 1.0, 0.0])

  var given = List.filled(8, 7.0), in_place = scores.list()
  softmax.map_into(scores, edit given, width: 2)
  softmax.map_in_place(edit in_place, width: 2)
  expect is_same(given, chances) and is_same(in_place, chances)

  sums = choose_rows<F64>(:log_sum_exp, 1e-14, temperature: 0.5).map(scores, width: 2)
  expect is_close(sums, [2.1269280110429725, nan, 15.0, infinity]) and sums[2] == 15.0
}

fn expect_one_is_none<T: Real>(function: RowFunction) {
  row: List<T> = [1000.0, 1001.0, -T.infinity(), 999.0]
  (without, at_one) = (row_versions<T>(function), row_versions<T>(function, temperature: 1.0))
  expect at_one.map(version => (version.level, version.max_error))
    == without.map(version => (version.level, version.max_error))
  for i, version in without {
    expect version.temperature == 1.0 and is_same(at_one[i].map(row), version.map(row))
  }
}

test "a temperature of 1 is the same as none" {
  function = each(RowFunction.all)
  expect_one_is_none<F64>(function)
  expect_one_is_none<F32>(function)
}

test "scores whose quotients overflow still get their probabilities" {
  row = [3e300, -1e300, 3e300, -infinity]
  expect is_same(results(:softmax, row, temperature: 1e-300), [0.5, 0.0, 0.5, 0.0])
  expect is_close(results(:log_softmax, row[..2], temperature: 1e-300), [0.0, -infinity])
  expect results(:log_sum_exp, row, temperature: 1e-300) == [infinity]
  expect is_same(results(:softmax, [-2e300, -1e300], temperature: 1e-300), [0.0, 1.0])
  expect results(:log_sum_exp, [-1e300, -1e300], temperature: 1e-300) == [-infinity]
}

test "the largest and smallest temperatures lose nothing" {
  (largest, smallest) = (F64.max_value(), 5e-324)
  chances = [0.11920292202211756, 0.88079707797788244, 0.0]
  expect is_close(results(:softmax, [-largest, largest, -infinity], temperature: largest), chances)
  expect is_close(
    results(:softmax, [-smallest, smallest, -infinity], temperature: smallest),
    chances,
  )
  expect is_close(results(:log_sum_exp, [0.0, 2.0 * smallest], temperature: smallest), [
    2.1269280110429725,
  ])
  expect is_close(results<F32>(:softmax, [-3e38, 3e38], temperature: 3e38), chances[..2])
  expect is_close(results<F32>(:softmax, [-1e-45, 1e-45], temperature: 1e-45), chances[..2])
}

test "a log-probability that's too small for a float is 0, and not -0" {
  for version in row_versions<F64>(:log_softmax, each(0.001, 3.0)) {
    expect is_same(version.map([-0.0, -3000.0])[..1], [0.0])
  }
}

test "a log-probability overflows only where the true answer does, at every level" {
  largest = F64.max_value()
  for version in row_versions<F64>(:log_softmax, 2.0) {
    expect version.map([largest, -largest]) == [0.0, -largest]
  }

  // The gap rounds to -3/4 of 2^1024, whose quotient overflows, though the true gap's doesn't.
  (top, score) = (F64(9).ldexp(967), -F64(3).ldexp(1022).nextafter(0.0))
  for version in row_versions<F64>(:log_softmax, 0.75) {
    expect version.map([top, score])[1] == -largest
    expect version.map([top, score.nextafter(-infinity)])[1] == -infinity
  }
}
