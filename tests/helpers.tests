// What tests on any subject share.
import listmath { Function, Real, Refusal, Version, versions }
import tasks
import /reference/functions { every_function }

pub const infinity = F64.infinity()
pub const nan = F64.nan()

// Whether two lists are the same, counting NaN as itself and telling 0 from -0.
pub fn is_same<T: Real>(found: [T], expected: [T]) -> Bool {
  found.map(x => F64(x).bits()) == expected.map(x => F64(x).bits())
}

pub fn does_panic(work: fn()) -> Bool {
  tasks.isolated(() => work()) catch _ { return true }
  false
}

// Returns why a request for a version is refused, if it is.
pub fn refusal<V>(choose: fn() -> V fails Refusal) -> Refusal? {
  _ = choose() catch e { return e }
  none
}

pub fn all_versions<T: Real>() -> List<Version<T>> {
  functions = every_function<T>(exponents: [2.2, -3.0], edges: [(0.1, 2.3), (2.0, -0.5)])
  functions.flat_map(function => versions(function))
}

// Expects every version of a function, for both types, to give exactly these results.
pub fn expect_exactly(f64: Function<F64>, f32: Function<F32>, xs: [F64], expected: [F64]) {
  for version in versions(f64) { expect is_same(version.map(xs), expected) }
  for version in versions(f32) {
    expect is_same(version.map(xs.map(x => F32(x))), expected.map(y => F32(y)))
  }
}

// A pick below 200 is an everyday number, so that lists have vectors with no extreme one too.
pub fn number_for<T: Real>(pick: u8) -> T {
  extremes = [nan, infinity, -infinity, 0.0, -0.0, -1.0, 1e-310, 1e-40, -100.0, -720.0, 3e38, 1e308]
  T(if pick < 200 { F64(pick) / 77.0 + 0.01 } else { extremes[Int(pick) % extremes.size] })
}
