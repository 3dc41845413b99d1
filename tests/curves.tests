// logistic, tanh and the two steps.
import listmath { Function, Real, Refusal, choose, versions }
import ./helpers { expect_exactly, infinity, is_same, nan, refusal }

test "logistic and tanh of special values" {
  xs = [0.0, -0.0, 1e-30, 40.0, 800.0, infinity, -800.0, -infinity, nan]
  expect_exactly(:logistic, :logistic, xs, [0.5, 0.5, 0.5, 1.0, 1.0, 1.0, 0.0, 0.0, nan])
  expect_exactly(:tanh, :tanh, xs, [0.0, -0.0, 1e-30, 1.0, 1.0, 1.0, -1.0, -1.0, nan])
}

test "logistic keeps its left tail where e^-x would overflow" {
  for version in versions<F64>(:logistic) { expect version.map([-745.0]) == [5e-324] }
}

fn expect_curves_in_range<T: Real>(xs: [T]) {
  for version in versions<T>(:logistic) { expect version.map(xs).all(y => 0.0 <= y <= 1.0) }
  for version in versions<T>(:tanh) {
    expect version.map(xs).all(y => -1.0 <= y <= 1.0)
    expect is_same(version.map(xs.map(x => -x)), version.map(xs).map(y => -y))
  }
}

test "no level takes logistic or tanh out of its range, and tanh is odd" (picks: List<i16>) {
  expect_curves_in_range(picks.map(pick => F64(pick) / 700.0))
  expect_curves_in_range(picks.map(pick => F32(pick) / 700.0))
}

test "a step is flat outside its edges, which can be in either order" {
  xs = [-infinity, -1e30, 2.0, 3.0, 4.0, 6.0, 1e30, infinity, nan]
  expect_exactly(:smoothstep(2.0, 6.0), :smoothstep(2.0, 6.0), xs, [
    0.0,
    0.0,
    0.0,
    0.15625,
    0.5,
    1.0,
    1.0,
    1.0,
    nan,
  ])
  expect_exactly(:smootherstep(6.0, 2.0), :smootherstep(6.0, 2.0), xs, [
    1.0,
    1.0,
    1.0,
    0.896484375,
    0.5,
    0.0,
    0.0,
    0.0,
    nan,
  ])
}

fn expect_sound_steps<T: Real>(start: T, end: T) {
  functions: List<Function<T>> = [:smoothstep(start, end), :smootherstep(start, end)]
  for function in functions {
    if start == end or not (start.is_finite() and end.is_finite()) {
      expect refusal(() => choose(function, 1.0)) == :bad_edges
      continue
    }

    version = choose(function, 1.0)
    expect is_same(version.map([start, end]), [0.0, 1.0])
    expect version.map([start.nextafter(end), end.nextafter(start)]).all(y => 0.0 <= y <= 1.0)
    expect version.survey(50).max_error() <= version.max_error
  }
}

test "a step works between any two finite edges, and others are refused" (start: F64, end: F64) {
  expect_sound_steps(start, end)
  expect_sound_steps(F32(start), F32(end))
}

fn expect_sound_extreme_steps<T: Real>() {
  tiny = T.smallest_normal() * T.epsilon()
  edges = [
    T(0),
    tiny,
    7.0 * tiny,
    1.0,
    1.0 + T.epsilon(),
    T.max_value(),
    -T.max_value(),
    T.infinity(),
    T.nan(),
  ]
  for start in edges {
    for end in edges { expect_sound_steps(start, end) }
  }
}

test "a step's edges can be as close or as far apart as floats get" {
  expect_sound_extreme_steps<F64>()
  expect_sound_extreme_steps<F32>()
  expect "{Refusal.bad_edges}" == "a step's edges have to be finite and different"
}
