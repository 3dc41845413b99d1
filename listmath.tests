// The tests that need the module's private names. The rest are in tests/, by subject.
import ./tests/helpers { infinity, is_same }
import ./tests/survey_helpers { error_by_std, expect_top_three }

test "a new list is the same whether it's made whole, in pieces or in shares" {
  size = each(piece_size, piece_size + 1, 3 * piece_size - 1, long_power_list_size + 3)
  xs = List.filled_by(size, i => F32(i) / 9000.0)
  var expected = copy xs
  power = choose<F32>(:power(2.2), 1e-3)
  power.map_into(xs, edit expected)
  expect is_same(power.map(xs), expected)

  pairs = choose_pairs<F32>(1e-3)
  exponents = xs.reversed()
  pairs.map_into(xs, exponents, edit expected)
  expect is_same(pairs.map(xs, exponents), expected)
}

// tanh is odd, so x and -x tie, and the list has each of its inputs two or three times.
test "a survey of several batches has the worst inputs once each, with ties in their order" {
  version = choose<F32>(:tanh, 1e-3)
  xs = List.filled_by(3 * min_batch_size + 7, i => F32(i * 37 % 301 - 150) / 64.0)
  expected = xs[..301].map(x => version.survey_of([x]).worst[0]).sorted_by(found => -found.error)
  for keep in [1, 5, min_batch_size, min_batch_size + 1, 301, Int.max_value()] {
    survey = version.survey_of(xs, keep)
    expect survey.tried == xs.size and survey.worst[..] == expected.first_items(keep)
  }
}

fn pair_for<T: Real>(pick: (i8, i8)) -> (T, T) { (T(pick.0) / 23.0, T(pick.1) / 8.0) }

fn expect_pairs_ranked<T: Real>(picks: [(i8, i8)]) {
  for version in pair_versions<T>() {
    errors = Set.of(picks).keys().map(pick => {
      (base, exponent) = pair_for<T>(pick)
      error_by_std<T>(:power(exponent), base, version.map([base], [exponent])[0])
    })

    var survey = Survey<T> { keep: 3 }
    survey.judge_pairs(version, picks.map(pick => pair_for<T>(pick)))
    expect survey.tried == picks.size
    expect_top_three(survey, errors)
  }
}

test "a survey of pairs ranks them as std's answers do" (picks: List<(i8, i8)>) {
  expect_pairs_ranked<F64>(picks)
  expect_pairs_ranked<F32>(picks)
}

test "a survey tells the exponents 0 and -0 apart" {
  var survey = Survey<F64> { keep: 5 }
  survey.judge_pairs(choose_pairs<F64>(1e-3), [(2.0, 0.0), (2.0, -0.0), (2.0, 0.0)])
  expect survey.tried == 3 and survey.worst.size == 2
}

test "a survey doesn't drop a worse result for an input that it has seen" {
  var survey = Survey<F64> { keep: 5 }
  for result in [1.0, 1.5] { survey.record([judge<F64>(:exp, 0.0, result)]) }
  expect survey.max_error() == 0.5
}

test "a survey catches a version that promises too much" {
  // Only a test can make this one, since it breaks Version's claim.
  boastful = Version<F64> { function: :exp, level: :fine, max_error: 1e-15 }
  expect 1e-12 < boastful.survey(500).max_error() < 3e-12
}

test "an error is printed with three digits" {
  expect [1.2301e-16, 0.5, 9.9901e-3, infinity].map(three_digits)
    == ["1.24e-16", "5.00e-1", "1.00e-2", "Infinity"]
}

test "a printed error is never too small, nor more than 1% too large" (bits: u64, digits: u16) {
  for error in [F64.from_bits(bits % F64(1e300).bits()), F64(digits) * 1e-18] {
    printed = try three_digits(error).to_float()
    expect error <= printed <= 1.01 * error
  }
}
