// The true answers, from Taylor series with about 28 good digits.
//
// The survey judges the fast code by these, so they share no code and no constant with it.
part row_series

import ./exact { Exact }
import ./wide { Wide, exact_sum }

const one = Wide(1.0)
const nan = Exact.special(F64.nan())
const infinity = Exact.special(F64.infinity())
const ln2 = ln_near_one(one)
const ln10 = wide_ln(Wide(10.0))

// A term this small doesn't change a sum that's near 1.
const negligible = 1e-33

// e to this power is far too large for any float, and e to minus this power far too small.
const out_of_range = 2000.0

// Returns (e^x - 1) / x, which is 1 + x/2! + x^2/3! + ..., for an x between -1 and 1.
fn exp_series(x: Wide) -> Wide {
  var sum = one, term = one
  for n in 2..32 {
    term = term.times(x).over(Wide(F64(n)))
    if term.high.abs() < negligible { break }
    sum = sum.plus(term)
  }

  sum
}

// Returns ln(1 + x) for an x between -0.5 and 1. With s = x / (2 + x), that's
// 2s(1 + s^2/3 + s^4/5 + ...). x is multiplied in last, so that a tiny one loses no digits.
fn ln_near_one(x: Wide) -> Wide {
  divisor = x.plus(Wide(2.0))
  s = x.over(divisor)
  square = s.times(s)
  var sum = one, s_power = one
  for n in 3..80 by 2 {
    s_power = s_power.times(square)
    if s_power.high < negligible { break }
    sum = sum.plus(s_power.over(Wide(F64(n))))
  }

  sum.scaled(1).over(divisor).times(x)
}

// Returns e^x as a number near 1 and a power of two, for an x that isn't out of range.
fn wide_exp(x: Wide) -> (Wide, Int) {
  twos = (x.high / ln2.high).round()
  rest = x.minus(ln2.times(Wide(twos)))
  (one.plus(rest.times(exp_series(rest))), Int(twos))
}

// Returns the logarithm of a number that's positive and finite.
fn wide_ln(x: Wide) -> Wide {
  (fraction, exponent) = x.high.frexp()
  twos = if fraction < 0.7 { exponent - 1 } else { exponent }
  ln_near_one(x.scaled(-twos).minus(one)).plus(ln2.times(Wide(F64(twos))))
}

// Returns e^(a * b).
fn exp_of_product(a: F64, b: Wide) -> Exact {
  estimate = a * b.high
  if estimate.is_nan() { return nan }
  if estimate > out_of_range { return infinity }
  if estimate < -out_of_range { return :special(0.0) }
  (value, exponent) = wide_exp(Wide(a).times(b))
  :scaled(value, exponent)
}

fn logarithm(x: F64, ln_of_base: Wide) -> Exact {
  if x.is_nan() or x < 0.0 { return nan }
  if x == 0.0 { return infinity.negated() }
  if not x.is_finite() { return infinity }
  Exact.of(wide_ln(Wide(x)).over(ln_of_base))
}

pub fn exp(x: F64) -> Exact { exp_of_product(x, one) }

pub fn exp2(x: F64) -> Exact { exp_of_product(x, ln2) }

pub fn expm1(x: F64) -> Exact {
  if x == 0.0 { return :special(x) }
  if x < -out_of_range { return Exact.of(one.negated()) }
  if x.abs() < 0.5 { return Exact.of(exp_series(Wide(x)).times(Wide(x))) }

  match exp(x) {
    :scaled(value, exponent) if exponent < 200 => Exact.of(value.scaled(exponent).minus(one))
    else => exp(x)  // It's NaN, or so large that the 1 is far below its last digit.
  }
}

pub fn ln(x: F64) -> Exact { logarithm(x, one) }

pub fn log2(x: F64) -> Exact { logarithm(x, ln2) }

pub fn log10(x: F64) -> Exact { logarithm(x, ln10) }

pub fn log1p(x: F64) -> Exact {
  if x == 0.0 { return :special(x) }
  if x.abs() < 0.5 { return Exact.of(ln_near_one(Wide(x))) }
  if x > -1.0 and x.is_finite() { Exact.of(wide_ln(exact_sum(1.0, x))) } else { ln(1.0 + x) }
}

// Returns x^y, with the special cases of C's pow.
pub fn power(x: F64, y: F64) -> Exact {
  if y == 0.0 or x == 1.0 { return Exact.of(one) }
  if x.is_nan() or y.is_nan() { return nan }
  is_fraction = y.is_finite() and y % 1.0 != 0.0
  if x < 0.0 and x.is_finite() and is_fraction { return nan }

  size = if x == -1.0 {
    Exact.of(one)
  } else if x == 0.0 or not x.is_finite() {
    if (x != 0.0) == (y > 0.0) { infinity } else { Exact.special(0.0) }
  } else {
    exp_of_product(y, wide_ln(Wide(x.abs())))
  }

  if F64(1).copysign(x) < 0.0 and (y % 2.0).abs() == 1.0 { size.negated() } else { size }
}

// Returns 1 / (1 + e^-x), which is also e^x / (1 + e^x).
pub fn logistic(x: F64) -> Exact {
  small = exp(-x.abs())
  :scaled(value, exponent) = small else return if x > 0.0 { Exact.of(one) } else { small }
  divisor = one.plus(value.scaled(exponent))
  if x > 0.0 { Exact.of(one.over(divisor)) } else { :scaled(value.over(divisor), exponent) }
}

// Returns (e^2x - 1) / (e^2x + 1).
pub fn tanh(x: F64) -> Exact {
  :scaled(value, exponent) = expm1(-2.0 * x.abs()) else return :special(x)
  less_one = value.scaled(exponent)

  // This is scaled up so that a tiny answer keeps its digits.
  left_side = Exact.scaled(less_one.scaled(100).over(less_one.plus(Wide(2.0))), -100)
  if x < 0.0 { left_side } else { left_side.negated() }
}

pub fn smoothstep(x: F64, start: F64, end: F64) -> Exact { step(x, start, end, 2, [3.0, -2.0]) }

pub fn smootherstep(x: F64, start: F64, end: F64) -> Exact {
  step(x, start, end, 3, [10.0, -15.0, 6.0])
}

// Returns a polynomial in how far x is from start to end, whose lowest term has this degree.
fn step(x: F64, start: F64, end: F64, degree: Int, coefficients: [F64]) -> Exact {
  if x.is_nan() { return nan }
  if x <= start < end or x >= start > end { return :special(0.0) }
  if start < end <= x or start > end >= x { return Exact.of(one) }

  (distance, distance_exponent) = difference(x, start)
  (width, width_exponent) = difference(end, start)
  fraction = distance.over(width)
  exponent = distance_exponent - width_exponent
  var sum = Wide(0.0)
  for c in reverse coefficients { sum = sum.times(fraction.scaled(exponent)).plus(Wide(c)) }
  for _ in 0..degree { sum = sum.times(fraction) }
  :scaled(sum, exponent * degree)
}

// Returns a - b as a number near 1 and a power of two, even if it's too large for a float.
fn difference(a: F64, b: F64) -> (Wide, Int) {
  halvings = Int(not (a - b).is_finite())
  value = exact_sum(a.ldexp(-halvings), -b.ldexp(-halvings))
  exponent = value.high.frexp().1
  (value.scaled(-exponent), exponent + halvings)
}
