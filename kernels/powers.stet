// Powers, as x^y = e^(y ln x).
//
// The exponential multiplies the logarithm's relative error by up to 745. So each level takes its
// logarithm from the level above, and the best level works out one that's longer than a float.
import ./coefficients
import ./exponentials { Reduced, expand, expand_carefully, reduce }
import ./logarithms { LnParts, ln_of_parts, ln_parts, or_special, split_carefully }
import ./real { Real, Split, double, ln2, polynomial, single, without_nan }
import ./vectors { Attempt, Kernel }

// A power this close to overflow, in relative terms, could be on the wrong side of it. It's over
// twice the largest error that any level promises.
const overflow_margin = 1.0 / 64.0

// The sum of two floats, where low is about the size of high's last digit.
pub data Long<T: Real> { high: T, low: T }

// Adds with no rounding, provided that large is 0 or no smaller than small.
inline fn long_sum<T: Real>(large: T, small: T) -> Long<T> {
  high = large + small
  Long { high, low: (large - high) + small }
}

inline fn long_product<T: Real>(a: Long<T>, b: T) -> Long<T> {
  high = a.high * b
  Long { high, low: a.low.mul_add(b, a.high.mul_add(b, -high)) }
}

// Returns a logarithm with about 11 bits more than T has. With s = f / (1 + f/2), ln(1 + f) is
// s + s^3 (1/12 + s^2/80 + ...), and only the terms from s^5 on are small enough to round.
inline fn long_ln<T: Real>(parts: LnParts<T>) -> Long<T> {
  high = parts.f.mul_add(0.5, 1.0)
  divisor = Long { high, low: parts.f.mul_add(0.5, 1.0 - high) }
  inverse = parts.quotient
  s = parts.f * inverse
  s_low = (-s).mul_add(divisor.low, (-s).mul_add(divisor.high, parts.f)) * inverse

  z = s * s
  cube = long_product(Long { high: z, low: s.mul_add(s, -z) }, s)
  tail = if T.float_bits() == 64 {
    polynomial(z, coefficients.long_ln_double)
  } else {
    polynomial(z, coefficients.long_ln_single)
  }

  twelfth = T(1) / 12.0
  twelfth_low = twelfth.mul_add(-12.0, 1.0) / 12.0
  factor = z.mul_add(tail, twelfth)
  factor_low = z.mul_add(tail, twelfth - factor) + twelfth_low
  cubic = long_product(cube, factor)

  // The exponent's multiple of ln2 is the largest term unless it's 0, and then comes s.
  twos = long_product(Long { high: T(ln2), low: T.ln2_low }, parts.exponent)
  first = long_sum(twos.high, s)
  second = long_sum(first.high, cubic.high)

  // s_low counts for the series' slope at s, which is 1 + z/4 + z^2/16 + ...
  slope = z.mul_add(0.0625, 0.25).mul_add(z, 1.0)
  lows = s_low.mul_add(slope, cube.high.mul_add(factor_low, cubic.low))
  Long { high: second.high, low: (twos.low + first.low) + (lows + second.low) }
}

inline fn parts_for_power<T: Real, level>(split: Split<T>) -> LnParts<T> {
  if level < T.best_level { return ln_parts<T, level + 1>(split) }
  LnParts { exponent: split.exponent, f: split.f, quotient: 1.0 / split.f.mul_add(0.5, 1.0) }
}

// The first of the quick formula's three stages.
pub inline fn base_parts<T: Real, level>(x: T) -> LnParts<T> {
  parts_for_power<T, level>(T.split(without_nan(x)))
}

// The second stage.
pub inline fn ln_for_power<T: Real, level>(parts: LnParts<T>) -> Long<T> {
  if level == T.best_level {
    long_ln(parts)
  } else {
    Long { high: ln_of_parts<T, level + 1>(parts), low: 0.0 }
  }
}

// The first two stages for |x|, which may be any float.
inline fn careful_ln<T: Real, level>(x: T) -> Long<T> {
  ln = ln_for_power<T, level>(parts_for_power<T, level>(split_carefully(x.abs())))
  Long { ..ln, high: or_special(x.abs(), ln.high) }
}

// Reduces e^(exponent * ln).
inline fn reduce_power<T: Real, level>(ln: Long<T>, exponent: T) -> Reduced<T> {
  if level < T.best_level { return reduce(ln.high * exponent, false) }
  product = long_product(ln, exponent)
  reduced = reduce(product.high, true)
  Reduced { ..reduced, rest: reduced.rest + product.low }
}

// The last two fields follow from the exponent, and are here so that a loop needn't work them out.
pub type Power<T: Real, level> {
  exponent: T,
  // The larger of 1 and |exponent|.
  stretch: T,
  // The base whose power is simply 0. That's 0 if the exponent is positive, and otherwise a number
  // that without_nan never gives.
  vanishing_base: T,
}

pub inline fn Power.new(exponent: T) -> Power<T, level> {
  Power {
    exponent,
    stretch: if exponent.abs() < 1.0 { 1.0 } else { exponent.abs() },
    vanishing_base: if exponent > 0.0 { 0.0 } else { -2.0 },
  }
}

// The third stage. Unless x is a positive normal float, its split has an exponent beyond
// safe_exponent. So one test of the logarithm covers both x and its power.
pub inline fn Power.raise(self, x: T, ln: Long<T>) -> Attempt<T> {
  result = expand<T, level>(reduce_power<T, level>(ln, @exponent))
  vanishes = T.has_same_bits(without_nan(x), @vanishing_base)
  Attempt {
    result: if vanishes { 0.0 } else { result },
    is_right: (if vanishes { 0.0 } else { ln.high.abs() * @stretch }) < T.safe_exponent * ln2,
  }
}

pub Power<T, level> is Kernel<T> {
  inline fn quick(self, x: T) -> Attempt<T> {
    @raise(x, ln_for_power<T, level>(base_parts<T, level>(x)))
  }

  // The special cases are those of C's pow.
  inline fn careful(self, x: T) -> T {
    y = @exponent
    expanded = expand_carefully<T, level>(reduce_power<T, level>(careful_ln<T, level>(x), y))
    size = if (y == 0.0) | (x == 1.0) | ((x == -1.0) & (not y.is_nan())) { T(1) } else { expanded }

    is_whole = y.trunc() == y
    is_odd = is_whole & ((0.5 * y).trunc() != 0.5 * y)
    is_complex = (x < 0.0) & (x > -T.infinity()) & (not is_whole)
    if is_complex { T.nan() } else if is_odd & T.has_minus_sign(x) { -size } else { size }
  }

  inline fn is_doubtful(self, x: T) -> Bool {
    if level >= T.best_level { return false }
    (careful_ln<T, level>(x).high * @exponent - T.overflow_exponent * ln2).abs() < overflow_margin
  }

  // The best level decides whether a power overflows. Where the two agree, this level's result
  // stands.
  inline fn last_word(self, x: T) -> T {
    own = @careful(x)
    best = if T.best_level == double {
      Power<T, double>(@exponent).careful(x)
    } else {
      Power<T, single>(@exponent).careful(x)
    }

    if own.is_finite() == best.is_finite() { own } else { best }
  }
}
