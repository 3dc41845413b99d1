// The formulas for softmax, log-softmax and log-sum-exp.
//
// A result depends on the rest of its row only through maximums, counts and exact totals. So the
// scores' order makes no difference, and nor do those that are ruled out. What's worked out once
// for a row is worked out in F64, for both types.
import ./exponentials { Reduced, expand, expand_carefully, reduce }
import ./logarithms { Log1p, plus_ln }
import ./real { Real, ln2 }
import ./totals { full_weight, weight_exponent }

pub type RowFunction =
  | softmax      // Each score's probability.
  | log_softmax  // Each score minus the log-sum-exp, which is the logarithm of its probability.
  | log_sum_exp  // One number for the row: the logarithm of the sum of its scores' exponentials.

// Reduces a full weight times e^(score - top). The exponential magnifies what the subtraction
// rounds off by up to hundreds of times, so the best level puts that back.
pub inline fn reduce_gap<T: Real, level>(score: T, top: T) -> Reduced<T> {
  gap = score - top
  var reduced = reduce(gap, false)
  if level == T.best_level {
    moved = gap - score
    lost = (score - (gap - moved)) - (top + moved)
    reduced.rest += (reduced.k_plus_rounder - T.rounder).mul_add(-T.ln2_low, lost)
  }

  reduced.k_plus_rounder += T(weight_exponent)
  reduced
}

// Returns a full weight times e^(score - top), for a score that's at most top.
pub inline fn weight_of<T: Real, level>(score: T, top: T) -> T {
  weight = expand<T, level>(reduce_gap<T, level>(score, top))
  if score - top > -(T.safe_exponent + T(weight_exponent)) * ln2 { weight } else { 0.0 }
}

// Rules out the top score, and any that tie with it.
pub inline fn below<T: Real>(score: T, top: T) -> T {
  if score < top { score } else { -T.infinity() }
}

// What turns a row's weights into probabilities.
pub inline fn scale_for<T: Real>(total: F64) -> T { T(1.0 / total) }

// Returns how far the log-sum-exp is above the top score, which `ties` other scores equal. It has
// to keep its digits even if it's tiny. So lower_total weighs the lower scores against the highest
// of them, the runner-up, and not against the top.
pub inline fn excess_of<T: Real, level>(top: T, ties: F64, runner_up: T, lower_total: F64) -> T {
  weight = expand_carefully<F64, level>(reduce_gap<F64, level>(F64(runner_up), F64(top)))
  others = (lower_total * weight).mul_add(1.0 / (full_weight * full_weight), ties)
  T(Log1p<F64, level> {}.quick(others).result)
}

// Neither part is positive, so no digits cancel.
pub inline fn log_probability<T: Real>(score: T, top: T, excess: T) -> T { (score - top) - excess }

pub inline fn log_of_total<T: Real, level>(top: T, total: F64) -> T {
  sum = T(plus_ln<F64, level>(F64(top), total / full_weight))
  if total == full_weight { top } else { sum }  // This keeps the sign of a lone -0.
}
