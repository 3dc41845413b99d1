// Laws that are only here for their proofs. The package's users can't import this file.
//
// No public law is generic. A generic one is only proved for F32 while something cites it, so it
// could stop being proved without a word. Instead, each law takes an F64 version and an F32 one.
must be proved

import ./listmath { Function, Real, Version, choose, choose_pairs }

// A number's result is the same at any position in any list, whatever else the list holds.
pub proof fn position_is_ignored(f64: Version<F64>, f32: Version<F32>) {
  claim every lists: (List<F64>, List<F64>) { ignores_position(f64, lists.0, lists.1) }
  claim every lists: (List<F32>, List<F32>) { ignores_position(f32, lists.0, lists.1) }
}

spec fn ignores_position<T: Real>(version: Version<T>, xs: [T], ys: [T]) -> Bool {
  every i in 0..xs.size {
    every j in 0..ys.size {
      if identical(xs[i], ys[j]) { identical(version.map(xs)[i], version.map(ys)[j]) }
    }
  }
}

// The logarithm of one is exactly zero, and not -0.
pub proof fn log_of_one_is_zero(f64: Version<F64>, f32: Version<F32>) {
  claim has_zero_log_of_one(f64) and has_zero_log_of_one(f32)
}

spec fn has_zero_log_of_one<T: Real>(version: Version<T>) -> Bool {
  if version.function is :ln | :log2 | :log10 { identical(version.result_for(1.0), T(0)) }
}

// A step never overshoots: its result is from 0 to 1, unless it's NaN.
pub proof fn steps_stay_in_range(f64: Version<F64>, f32: Version<F32>) {
  claim every x: F64 { stays_in_range(f64, x) }
  claim every x: F32 { stays_in_range(f32, x) }
}

spec fn stays_in_range<T: Real>(version: Version<T>, x: T) -> Bool {
  if version.function is :smoothstep(_, _) | :smootherstep(_, _) {
    not (version.result_for(x) < 0.0 or version.result_for(x) > 1.0)
  }
}

// A generic function is proved for the types that it's used with, so all are used with both.
fn use_all<T: Real>(function: Function<T>, max_error: F64, edit xs: [T]) -> List<T> {
  version = choose(function, max_error)
  version.map_in_place(edit xs)
  choose_pairs<T>(max_error).map(xs, version.map(xs))
}

pub fn use_f64(function: Function<F64>, max_error: F64, edit xs: [F64]) -> List<F64> {
  use_all(function, max_error, edit xs)
}

pub fn use_f32(function: Function<F32>, max_error: F64, edit xs: [F32]) -> List<F32> {
  use_all(function, max_error, edit xs)
}
