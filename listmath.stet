// Exponentials, logarithms, powers and smooth step curves for whole lists of F64 or F32.
//
//     exp = listmath.choose<F64>(:exp, 1e-6)
//     ys = exp.map(xs)
//
// Errors are relative. An invalid input gives NaN, and a number's result never depends on the rest
// of its list. Softmax, log-softmax and log-sum-exp work on whole rows: see `choose_rows`.

pub module

part bounds, new_lists, pairs, results, row_survey, scores, survey

import random { Rng }
import ./kernels/curves { Logistic, Ramp, Smootherstep, Smoothstep, Tanh }
import ./kernels/exponentials { Exp, Exp2, Expm1 }
import ./kernels/logarithms { Ln, Log10, Log1p, Log2 }
import ./kernels/power_vectors { fill_pairs, fill_powers }
import ./kernels/powers { Power }
import ./kernels/real
import ./kernels/score_rows {
  Shape, fill_rows, is_filled_to, result_in, row_behind, part_has_same_rows,
}
import ./kernels/softmax
import ./kernels/temperature { Temperature }
import ./kernels/vectors { Kernel, fill, result_of }
import ./reference/exact { Exact }
import ./reference/inputs
import ./reference/series
import ./report { Judged, Report, has_worst_inputs, three_digits }

// F64 or F32.
pub trait Real = real.Real

pub type Function<T: Real> =
  | exp
  | exp2
  | expm1  // e^x - 1, which stays accurate near 0.
  | ln
  | log2
  | log10
  | log1p     // ln(1 + x), which stays accurate near 0.
  | power(T)  // x to this exponent.
  | logistic  // 1 / (1 + e^-x), also known as the sigmoid.
  | tanh
  | smoothstep(T, T)  // A cubic from 0 at the first edge to 1 at the second, and flat outside them.
  | smootherstep(T, T)  // The same with a quintic, whose curvature is continuous too.

pub Function<T> is Shown {
  fn text(self) -> Text {
    match self {
      :exp => "exp"
      :exp2 => "exp2"
      :expm1 => "expm1"
      :ln => "ln"
      :log2 => "log2"
      :log10 => "log10"
      :log1p => "log1p"
      :power(exponent) => "power({exponent})"
      :logistic => "logistic"
      :tanh => "tanh"
      :smoothstep(start, end) => "smoothstep({start}, {end})"
      :smootherstep(start, end) => "smootherstep({start}, {end})"
    }
  }
}

// The accuracy levels, from the cheapest up. F32 has the first three.
pub type Level = rough | fair | single | fine | double

// One function at one level. Its relative error is at most max_error, for every input.
pub type Version<T: Real> {
  pub readonly function: Function<T>,
  pub readonly level: Level,
  pub readonly max_error: F64,
}
  claim Int(@level) <= T.best_level
  claim promised_error(@function, @level) == @max_error
  claim hits_its_edges(@function)

// :too_accurate has the smallest error that could have been asked for. :bad_edges is for a step
// whose edges are equal, or aren't finite. :bad_temperature is for one that isn't finite and
// above 0.
pub type Refusal = too_accurate(F64) | bad_edges | bad_temperature

Refusal is Shown {
  fn text(self) -> Text {
    match self {
      :too_accurate(best) => "no version is that accurate: the best has an error of up to {best}"
      :bad_edges => "a step's edges have to be finite and different"
      :bad_temperature => "a temperature has to be finite and above 0"
    }
  }
}

// Returns a function's versions, from the cheapest to the most accurate. A step has just one, or
// none if its edges are bad.
pub fn versions<T: Real>(function: Function<T>) -> List<Version<T>> {
  claim result.is_empty() == not has_usable_edges(function)
  claim every version in result { identical(version.function, function) }
  claim every level: Level {
    if promised_error(function, level) is not none { result.any(version => version.level == level) }
  }

  claim every i in 0..result.size {
    every j in 0..i {
      Int(result[j].level) < Int(result[i].level) and result[j].max_error > result[i].max_error
    }
  }

  if has_bad_edges(function) { return [] }
  if not hits_its_edges(function) { panic("a step isn't exactly 0 and 1 at its edges") }
  bounds = error_bounds(function)
  first_level = T.best_level + 1 - bounds.size
  List.filled_by(bounds.size, i => {
    Version { function, level: Level.all[first_level + i], max_error: bounds[i] }
  })
}

fn has_bad_edges<T: Real>(function: Function<T>) -> Bool {
  match function {
    :smoothstep(start, end) | :smootherstep(start, end) => {
      start == end or not start.is_finite() or not end.is_finite()
    }
    else => false
  }
}

// Whether a step is exactly 0 at its first edge and 1 at its second. That rests on some roundings
// being exact, which the prover can't follow, so it's checked once for each step that's asked for.
fn hits_its_edges<T: Real>(function: Function<T>) -> Bool {
  match function {
    :smoothstep(start, end) =>
      goes_from_zero_to_one(Smoothstep { ramp: Ramp(start, end) }, start, end)
    :smootherstep(start, end) =>
      goes_from_zero_to_one(Smootherstep { ramp: Ramp(start, end) }, start, end)
    else => true
  }
}

fn goes_from_zero_to_one<T: Real, K: Kernel<T>>(step: K, start: T, end: T) -> Bool {
  T.has_same_bits(step.quick(start).result, 0.0) and step.quick(end).result == 1.0
}

// Returns the cheapest version whose relative error is never more than max_error.
pub fn choose<T: Real>(function: Function<T>, max_error: F64) -> Version<T> fails Refusal {
  claim fails == not versions(function).any(version => version.max_error <= max_error)
  claim if succeeds {
    any version in versions(function) { identical(version, result) }
  }

  claim if succeeds {
    result.max_error <= max_error and identical(result.function, function)
  }

  claim if succeeds {
    every version in versions(function) {
      if version.max_error <= max_error { Int(result.level) <= Int(version.level) }
    }
  }

  claim (fails :bad_edges) == not has_usable_edges(function)
  claim never (fails :bad_temperature)
  claim if fails :too_accurate(best) { is_best_error(function, best) and not (best <= max_error) }

  offered = versions(function)
  for version in offered {
    if version.max_error <= max_error { return version }
  }

  best = offered.last() else fail :bad_edges
  fail :too_accurate(best.max_error)
}

// Whether a version promises this error, and none promises less.
spec fn is_best_error<T: Real>(function: Function<T>, error: F64) -> Bool {
  versions(function).any(version => version.max_error == error)
    and versions(function).all(version => version.max_error >= error)
}

// Returns the function of each number. A long list is shared among the idle cores.
pub fn Version.map(self, xs: [T]) -> List<T> {
  claim result.size == xs.size
  claim every i in 0..xs.size { identical(result[i], @result_for(xs[i])) }
  claim never panics

  long_size = if @function is :power(_) { long_power_list_size } else { long_list_size }
  new_list<T>(xs.size, long_size, (start, edit part) => {
    @map_into(xs[start..start + part.size], edit part)
  })
}

// Replaces each number with its function, and allocates nothing.
pub fn Version.map_in_place(self, edit xs: [T]) {
  claim every i in 0..xs.size { identical(xs[i], @result_for((old xs)[i])) }
  claim never panics
  claim never allocates

  @fill(none, edit xs)
}

// Writes the function of each number to the same position in out, and allocates nothing.
pub fn Version.map_into(self, xs: [T], edit out: [T]) {
  require out.size == xs.size

  claim every i in 0..xs.size { identical(out[i], @result_for(xs[i])) }
  claim never panics
  claim never allocates

  @fill(xs, edit out)
}

// With no xs, this maps out in place.
fn Version.fill(self, xs: [T]?, edit out: [T]) {
  require (xs?.size else out.size) == out.size

  claim every i in 0..out.size { identical(out[i], @result_for((xs else old out)[i])) }

  match @level {
    :rough => fill_at<T, real.rough>(@function, xs, edit out)
    :fair => fill_at<T, real.fair>(@function, xs, edit out)
    :single => fill_at<T, real.single>(@function, xs, edit out)
    :fine => fill_at<T, real.fine>(@function, xs, edit out)
    :double => fill_at<T, real.double>(@function, xs, edit out)
  }
}

fn fill_at<T: Real, level>(function: Function<T>, xs: [T]?, edit out: [T]) {
  require (xs?.size else out.size) == out.size

  claim every i in 0..out.size {
    identical(out[i], result_at<T, level>(function, (xs else old out)[i]))
  }

  // This also keeps the kernels of such a level out of the program.
  if level > T.best_level { panic("the type has no such level") }

  match function {
    :exp => fill(Exp<T, level> {}, xs, edit out)
    :exp2 => fill(Exp2<T, level> {}, xs, edit out)
    :expm1 => fill(Expm1<T, level> {}, xs, edit out)
    :ln => fill(Ln<T, level> {}, xs, edit out)
    :log2 => fill(Log2<T, level> {}, xs, edit out)
    :log10 => fill(Log10<T, level> {}, xs, edit out)
    :log1p => fill(Log1p<T, level> {}, xs, edit out)
    :power(exponent) => fill_powers(Power<T, level>(exponent), xs, edit out)
    :logistic => fill(Logistic<T, level> {}, xs, edit out)
    :tanh => fill(Tanh<T, level> {}, xs, edit out)
    :smoothstep(start, end) => fill(Smoothstep { ramp: Ramp(start, end) }, xs, edit out)
    :smootherstep(start, end) => fill(Smootherstep { ramp: Ramp(start, end) }, xs, edit out)
  }
}
