// Choosing a version, for lists, pairs and rows of scores.
import listmath { Real, Refusal, RowFunction, choose, choose_pairs, choose_rows, row_versions }
import ./helpers { all_versions, infinity, nan, refusal }
import ./row_helpers { request }

test "a looser request gets a cheaper version" {
  levels = [infinity, 1e-3, 1e-4, 1e-6, 1e-9, 1e-15].map(error => choose<F64>(:exp, error).level)
  expect levels == [:rough, :rough, :fair, :single, :fine, :double]
}

fn expect_each_is_chosen_for_its_own_error<T: Real>() {
  for version in all_versions<T>() {
    expect choose(version.function, version.max_error).level == version.level
  }
}

test "every version is the cheapest for some request" {
  expect_each_is_chosen_for_its_own_error<F64>()
  expect_each_is_chosen_for_its_own_error<F32>()
}

test "a request that no version meets is refused" {
  expect refusal(() => choose<F64>(:exp, each(2.9e-16, 0.0, -1.0, nan))) == :too_accurate(3e-16)
  expect refusal(() => choose<F32>(:exp, 1e-9)) == :too_accurate(2e-7)
  expect "{Refusal.too_accurate(2e-7)}"
    == "no version is that accurate: the best has an error of up to 2e-7"
}

fn expect_refusals_can_be_acted_on<T: Real>() {
  for version in all_versions<T>() {
    expect refusal(() => choose(version.function, 0.0)) is some(:too_accurate(best))
      and choose(version.function, best).max_error == best
      and refusal(() => choose(version.function, best.nextafter(0.0))) == :too_accurate(best)
  }
}

test "a refusal names the smallest error that can be asked for" {
  expect_refusals_can_be_acted_on<F64>()
  expect_refusals_can_be_acted_on<F32>()
}

test "pairs get the cheapest version too, or are refused" {
  expect choose_pairs<F32>(1e-3).level == :rough and choose_pairs<F64>(1e-3).level == :fair
  expect choose_pairs<F64>(1e-15).map([2.0, -2.0, 16.0], [10.0, -1.0, 0.5]) == [1024.0, -0.5, 4.0]
  expect choose_pairs<F32>(1e-15) fails :too_accurate(best) and best == 2e-7
  expect choose_pairs<F64>(each(3.9e-16, 0.0, -1.0, nan)) fails :too_accurate(least)
    and least == 4e-16
}

fn expect_cheapest_is_chosen<T: Real>(function: RowFunction) {
  expect choose_rows<T>(function, 1e-3).level == :rough
  best = choose_rows<T>(function, request<T>())
  expect Int(best.level) == row_versions<T>(function).size - 1
  for version in row_versions<T>(function) {
    expect choose_rows<T>(function, version.max_error).level == version.level
  }

  for error in [best.max_error.nextafter(0.0), 0.0, -1.0, nan] {
    expect refusal(() => choose_rows<T>(function, error)) == :too_accurate(best.max_error)
  }
}

test "a request for rows gets the cheapest version that meets it, or is refused" {
  function = each(RowFunction.all)
  expect_cheapest_is_chosen<F64>(function)
  expect_cheapest_is_chosen<F32>(function)
  expect refusal(() => choose_rows<F32>(:softmax, 1e-9)) == :too_accurate(4e-7)
}

test "a temperature that isn't finite and above 0 has no versions, and is refused" {
  (function, max_error) = (each(RowFunction.all), each(1e-3, 1e-30, nan))
  temperature = each(0.0, -0.0, -1.0, infinity, -infinity, nan)
  expect row_versions(function, temperature).is_empty()
  expect row_versions(function, F32(temperature)).is_empty()
  expect refusal(() => choose_rows(function, max_error, temperature)) == :bad_temperature
  expect refusal(() => choose_rows(function, max_error, F32(temperature))) == :bad_temperature
  expect "{Refusal.bad_temperature}" == "a temperature has to be finite and above 0"
}

test "at a good temperature, a request can still be too accurate" {
  expect refusal(() => choose_rows<F32>(:softmax, 1e-9, 2.0)) == :too_accurate(4e-7)
}

test "a function prints as it's written" {
  names = all_versions<F32>()
    .filter(version => version.level == :single)
    .map(version => "{version.function}")
  expect names.join(" ")
    == "exp exp2 expm1 ln log1p log2 log10 power(2.2) power(-3) logistic tanh "
      + "smoothstep(0.1, 2.3) smootherstep(0.1, 2.3) smoothstep(2, -0.5) smootherstep(2, -0.5)"
}
