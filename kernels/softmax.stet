// The formulas for softmax, log-softmax and log-sum-exp.
//
// A result depends on the rest of its row only through maximums, counts and exact totals. So the
// scores' order makes no difference, and nor do those that are ruled out. What's worked out once
// for a row is worked out in F64, for both types.
import ./divisor { Gap }
import ./exponentials { Reduced, expand, expand_carefully, reduce }
import ./logarithms { Log1p, plus_ln }
import ./real { Real, double, ln2 }
import ./temperature { Temperature }
import ./totals { full_weight, weight_exponent }

pub type RowFunction =
  | softmax      // Each score's probability.
  | log_softmax  // Each score minus the log-sum-exp, which is the logarithm of its probability.
  | log_sum_exp  // One number for the row: the logarithm of the sum of its scores' exponentials.

// The exponential magnifies a gap's error by up to hundreds of times. Only the best two levels are
// accurate enough for a quick gap's roundings to matter.
pub inline fn exponent_of<T: Real, level>(temperature: Temperature<T>, score: T, top: T) -> Gap<T> {
  if level < T.best_level - 1 {
    Gap { nearest: temperature.quick_gap(score, top), lost: 0.0 }
  } else {
    temperature.gap(score, top)
  }
}

// Reduces a full weight times e^gap. The best level puts back what the gap rounded off.
pub inline fn reduce_gap<T: Real, level>(gap: Gap<T>) -> Reduced<T> {
  var reduced = reduce(gap.nearest, false)
  if level == T.best_level {
    reduced.rest += (reduced.k_plus_rounder - T.rounder).mul_add(-T.ln2_low, gap.lost)
  }

  reduced.k_plus_rounder += T(weight_exponent)
  reduced
}

// Returns a full weight times e^((score - top) / temperature), for a score that's at most top.
pub inline fn weight_of<T: Real, level>(temperature: Temperature<T>, score: T, top: T) -> T {
  gap = exponent_of<T, level>(temperature, score, top)
  weight = expand<T, level>(reduce_gap<T, level>(gap))
  if gap.nearest > -(T.safe_exponent + T(weight_exponent)) * ln2 { weight } else { 0.0 }
}

// Rules out the top score, and any that tie with it.
pub inline fn below<T: Real>(score: T, top: T) -> T {
  if score < top { score } else { -T.infinity() }
}

// What turns a row's weights into probabilities.
pub inline fn scale_for<T: Real>(total: F64) -> T { T(1.0 / total) }

// The rest of a row, apart from one top score, which `ties` of them equal. Their share has to keep
// its digits even if it's tiny. So lower_total weighs the lower scores against the highest of them,
// the runner-up, and not against the top.
pub data Rivals { ties: F64, runner_up: F64, lower_total: F64 }

// Returns minus the log-probability of the top score.
pub inline fn excess_of<T: Real, level>(temperature: Temperature<T>, top: T, rivals: Rivals) -> T {
  gap = exponent_of<F64, level>(temperature.as_f64(), rivals.runner_up, F64(top))
  weight = expand_carefully<F64, level>(reduce_gap<F64, level>(gap))
  others = (rivals.lower_total * weight).mul_add(1.0 / (full_weight * full_weight), rivals.ties)
  T(Log1p<F64, level> {}.quick(others).result)
}

// Neither part is positive, so no digits cancel. No level's gap is quick, as it could overflow
// early.
pub inline fn log_probability<T: Real>(
  temperature: Temperature<T>,
  score: T,
  top: T,
  excess: T,
) -> T {
  temperature.gap(score, top).nearest - excess
}

// The first try at a log-sum-exp, whose error is absolute between -1 and 1. It stands unless
// is_small_sum says otherwise.
pub inline fn first_sum<T: Real, level>(temperature: Temperature<T>, top: T, total: F64) -> T {
  alone = temperature.quotient(top)
  sum = if temperature.is_one {
    T(plus_ln<F64, level>(F64(top), total / full_weight))
  } else {
    // The logarithm may cancel most of the quotient, so what that rounded off is put back.
    start = temperature.as_f64().gap(F64(top), 0.0)
    corrected = T(plus_ln<F64, level>(start.nearest, total / full_weight) + start.lost)
    if alone.is_finite() { corrected } else { alone }
  }

  // If no other score adds any weight, the top's quotient is the answer, even if it's -0.
  if total == full_weight { alone } else { sum }
}

// Whether a first try has too few digits for its promise, and small_sum has to be used.
pub inline fn is_small_sum<T: Real>(top: T, first: T) -> Bool { (top >= 0.0) & (first < 1.0) }

// The second try, which has a relative error, for a top of 0 or more, where no digits cancel. A
// lone score keeps its first try, which is exact.
pub inline fn small_sum<T: Real, level>(
  temperature: Temperature<T>,
  top: T,
  rivals: Rivals,
  first: T,
) -> T {
  // The excess is from the level above, as a rough logarithm alone would break the promise. It's
  // worked out in F64, so even F32's best level has one above it. That's why this doesn't test
  // T.best_level.
  wide = temperature.as_f64()
  excess = if level < double {
    excess_of<F64, level + 1>(wide, F64(top), rivals)
  } else {
    excess_of<F64, level>(wide, F64(top), rivals)
  }

  sum = T(wide.quotient(F64(top)) + excess)
  has_rivals = (rivals.ties > 0.0) | (rivals.runner_up > -F64.infinity())
  if has_rivals { sum } else { first }
}
