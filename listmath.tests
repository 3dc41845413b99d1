// The tests that need the module's private names. The rest are in tests/, by subject.
import ./tests/helpers { is_same }
import ./tests/survey_helpers { error_by_std, expect_top_three }

test "a new list is the same whether it's made whole, in pieces or in shares" {
  size = each(piece_size, piece_size + 1, 3 * piece_size - 1, long_power_list_size + 3)
  xs = List.filled_by(size, i => F32(i) / 9000.0)
  var expected = copy xs
  power = choose<F32>(:power(2.2), 1e-3)
  power.map_into(xs, edit expected)
  expect is_same(power.map(xs), expected)

  pairs = choose_pairs<F32>(1e-3)
  exponents = xs.reversed()
  pairs.map_into(xs, exponents, edit expected)
  expect is_same(pairs.map(xs, exponents), expected)
}

// tanh is odd, so x and -x tie, and the list has each of its inputs two or three times.
test "a survey of several batches has the worst inputs once each, with ties in their order" {
  version = choose<F32>(:tanh, 1e-3)
  xs = List.filled_by(3 * min_batch_size + 7, i => F32(i * 37 % 301 - 150) / 64.0)
  expected = xs[..301].map(x => version.survey_of([x]).worst[0]).sorted_by(found => -found.error)
  for keep in [1, 5, min_batch_size, min_batch_size + 1, 301, Int.max_value()] {
    survey = version.survey_of(xs, keep)
    expect survey.tried == xs.size and survey.worst[..] == expected.first_items(keep)
  }
}

fn pair_for<T: Real>(pick: (i8, i8)) -> (T, T) { (T(pick.0) / 23.0, T(pick.1) / 8.0) }

fn expect_pairs_ranked<T: Real>(picks: [(i8, i8)]) {
  for version in pair_versions<T>() {
    errors = Set.of(picks).keys().map(pick => {
      (base, exponent) = pair_for<T>(pick)
      error_by_std<T>(:power(exponent), base, version.map([base], [exponent])[0])
    })

    var survey = Survey<T>.new(3)
    survey.record(picks.size, version.judge_all(picks.map(pick => pair_for<T>(pick))))
    expect survey.tried == picks.size
    expect_top_three(survey, errors)
  }
}

test "a survey of pairs ranks them as std's answers do" (picks: List<(i8, i8)>) {
  expect_pairs_ranked<F64>(picks)
  expect_pairs_ranked<F32>(picks)
}

test "a survey tells the exponents 0 and -0 apart" {
  var survey = Survey<F64>.new(5)
  survey.record(3, choose_pairs<F64>(1e-3).judge_all([(2.0, 0.0), (2.0, -0.0), (2.0, 0.0)]))
  expect survey.tried == 3 and survey.worst.size == 2
}

test "a survey doesn't drop a worse result for an input that it has seen" {
  var survey = Survey<F64>.new(5)
  for result in [1.0, 1.5] { survey.record(1, [judge<F64>(:exp, 0.0, result)]) }
  expect survey.max_error() == 0.5
}

test "a survey catches a version that promises too much" {
  // Only a test can make this one, since it breaks Version's claim.
  boastful = Version<F64> { function: :exp, level: :fine, max_error: 1e-15 }
  expect 1e-12 < boastful.survey(500).max_error() < 3e-12
}
