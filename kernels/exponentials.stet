// Exponentials. The input is split into a power of two, which is built from its bits, and a small
// rest, which goes to a polynomial.
import ./coefficients
import ./real { Real, fair, fine, ln2, log2_e, polynomial, rough, single }
import ./vectors { Attempt, Kernel }

// The number 2^k * e^rest, where k is an integer and |rest| is at most about ln(2) / 2.
pub data Reduced<T: Real> { k_plus_rounder: T, rest: T }

// Reduces e^x. It's cheaper if it needn't be precise, and then rest is off by k * ln2_low.
pub inline fn reduce<T: Real>(x: T, is_precise: Bool) -> Reduced<T> {
  k_plus_rounder = x.mul_add(log2_e, T.rounder)
  k = k_plus_rounder - T.rounder
  rest = k.mul_add(-ln2, x)
  Reduced { k_plus_rounder, rest: if is_precise { k.mul_add(-T.ln2_low, rest) } else { rest } }
}

// Reduces 2^x.
inline fn reduce_base_two<T: Real>(x: T) -> Reduced<T> {
  k_plus_rounder = x + T.rounder
  Reduced { k_plus_rounder, rest: (x - (k_plus_rounder - T.rounder)) * ln2 }
}

// Returns (e^r - 1 - r) / r^2.
inline fn exp_tail<T: Real, level>(r: T) -> T {
  if level == rough {
    polynomial(r, coefficients.exp_rough)
  } else if level == fair {
    polynomial(r, coefficients.exp_fair)
  } else if level == single {
    polynomial(r, coefficients.exp_single)
  } else if level == fine {
    polynomial(r, coefficients.exp_fine)
  } else {
    polynomial(r, coefficients.exp_double)
  }
}

// The first two coefficients are exactly 1, so e^0 is exactly 1 and no level overflows early.
inline fn exp_near_zero<T: Real, level>(r: T) -> T {
  exp_tail<T, level>(r).mul_add(r, 1.0).mul_add(r, 1.0)
}

// Returns the number, provided that |k| is at most safe_exponent.
pub inline fn expand<T: Real, level>(reduced: Reduced<T>) -> T {
  exp_near_zero<T, level>(reduced.rest) * T.two_to(reduced.k_plus_rounder)
}

// Returns the number plus 1, provided that |k| is at most safe_exponent.
pub inline fn expand_plus_one<T: Real, level>(reduced: Reduced<T>) -> T {
  exp_near_zero<T, level>(reduced.rest).mul_add(T.two_to(reduced.k_plus_rounder), 1.0)
}

// Returns the number less 1, provided that |k| is at most safe_exponent. Near 0, no digits cancel.
pub inline fn expand_less_one<T: Real, level>(reduced: Reduced<T>) -> T {
  r = reduced.rest
  scale = T.two_to(reduced.k_plus_rounder)
  scale.mul_add((exp_tail<T, level>(r) * r).mul_add(r, r), scale - 1.0)
}

// Returns the number for any k. It scales in two halves, so that only the last step can overflow
// or lose digits.
pub inline fn expand_carefully<T: Real, level>(reduced: Reduced<T>) -> T {
  k = reduced.k_plus_rounder - T.rounder
  half = k.mul_add(0.5, T.rounder)
  other_half = reduced.k_plus_rounder - (half - T.rounder)
  result = exp_near_zero<T, level>(reduced.rest) * T.two_to(half) * T.two_to(other_half)
  limit = 1.5 * T.safe_exponent
  if k > limit { T.infinity() } else if k < -limit { 0.0 } else { result }
}

// Whether e^x and e^-x are both well within the normal floats.
pub inline fn is_moderate<T: Real>(x: T) -> Bool { x.abs() < T.safe_exponent * ln2 }

// Attempts a power of e or of 2, which is right if |x| is below the limit. Far enough to the left,
// the answer is just 0.
inline fn attempt_power<T: Real>(x: T, power: T, limit: T) -> Attempt<T> {
  vanishes = x < -2.0 * limit
  Attempt {
    result: if vanishes { 0.0 } else { power },
    is_right: (if vanishes { 0.0 } else { x.abs() }) < limit,
  }
}

pub data Exp<T: Real, level> {}

pub Exp<T, level> is Kernel<T> {
  inline fn quick(self, x: T) -> Attempt<T> {
    attempt_power(x, expand<T, level>(reduce(x, level == T.best_level)), T.safe_exponent * ln2)
  }

  inline fn careful(self, x: T) -> T { expand_carefully<T, level>(reduce(x, true)) }
}

pub data Exp2<T: Real, level> {}

pub Exp2<T, level> is Kernel<T> {
  inline fn quick(self, x: T) -> Attempt<T> {
    attempt_power(x, expand<T, level>(reduce_base_two(x)), T.safe_exponent)
  }

  inline fn careful(self, x: T) -> T { expand_carefully<T, level>(reduce_base_two(x)) }
}

pub data Expm1<T: Real, level> {}

pub Expm1<T, level> is Kernel<T> {
  inline fn quick(self, x: T) -> Attempt<T> {
    result = expand_less_one<T, level>(reduce(x, level == T.best_level))
    Attempt {
      result: if x == 0.0 { x } else { result },  // This keeps the sign of -0.
      is_right: is_moderate(x),
    }
  }

  inline fn careful(self, x: T) -> T { expand_carefully<T, level>(reduce(x, true)) - 1.0 }
}
