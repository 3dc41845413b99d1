// What each version gives for one number, written with branches and std's frexp and ldexp. Tests
// hold the kernels to these results, bit for bit, so share no code with them. Only the polynomials'
// coefficients are common, and the survey checks those.
part plain_rows

import /kernels/coefficients as fits
import /listmath { Function, Level, Real, RowVersion }

const ln2 = 0.6931471805599453
const log2_e = 1.4426950408889634

pub fn result<T: Real>(function: Function<T>, level: Level, x: T) -> T {
  if x.is_nan() and function is not :power(_) { return x }

  match function {
    :exp => exp(level, x)
    :exp2 => exp2(level, x)
    :expm1 => expm1(level, x)
    :ln => logarithm(x, (exponent, f) => ln_of(level, exponent, f))
    :log2 => logarithm(x, (exponent, f) => ln_near_one(level, f).mul_add(log2_e, exponent))
    :log10 => logarithm(x, (exponent, f) => {
      exponent.mul_add(0.3010299956639812, ln_near_one(level, f) * 0.4342944819032518)
    })
    :log1p => log1p(level, x)
    :power(exponent) => power(level, x, exponent)
    :logistic => logistic(level, x)
    :tanh => tanh(level, x)
    :smoothstep(start, end) => step(x, start, end, t => t.mul_add(-2.0, 3.0) * t * t)
    :smootherstep(start, end) =>
      step(x, start, end, t => { t.mul_add(6.0, -15.0).mul_add(t, 10.0) * t * t * t })
  }
}

fn for_type<T: Real>(f64: F64, f32: F64) -> T {
  T(if T.float_bits() == 64 { f64 } else { f32 })
}

fn ln2_low<T: Real>() -> T { for_type<T>(2.3190468138462996e-17, -1.9046542e-9) }
fn safe_exponent<T: Real>() -> T { for_type<T>(1020.0, 124.0) }
fn rounder<T: Real>() -> T { for_type<T>(F64((3 << 51) + 1023), F64((3 << 22) + 127)) }

fn is_best<T: Real>(level: Level) -> Bool {
  Int(level) == if T.float_bits() == 64 { 4 } else { 2 }
}

fn horner<T: Real>(x: T, coefficients: [F64]) -> T {
  var sum = T(coefficients[coefficients.size - 1])
  for i in reverse 0..coefficients.size - 1 { sum = sum.mul_add(x, T(coefficients[i])) }
  sum
}

// Exponentials

fn two_to<T: Real>(k: T) -> T { T(1).ldexp(F64(k).to_int_clamped(-2000, 2000)) }

fn exp_tail<T: Real>(level: Level, r: T) -> T {
  match level {
    :rough => horner(r, fits.exp_rough)
    :fair => horner(r, fits.exp_fair)
    :single => horner(r, fits.exp_single)
    :fine => horner(r, fits.exp_fine)
    :double => horner(r, fits.exp_double)
  }
}

// Returns k and r, where e^x is 2^k * e^r.
fn reduce<T: Real>(x: T, is_precise: Bool) -> (T, T) {
  k = x.mul_add(log2_e, rounder<T>()) - rounder<T>()
  r = k.mul_add(-ln2, x)
  (k, if is_precise { k.mul_add(-ln2_low<T>(), r) } else { r })
}

fn expand<T: Real>(level: Level, k: T, r: T) -> T {
  if k > 1.5 * safe_exponent<T>() { return T.infinity() }
  if k < -1.5 * safe_exponent<T>() { return 0.0 }
  exp_tail(level, r).mul_add(r, 1.0).mul_add(r, 1.0).ldexp(F64(k).to_int_clamped(-2000, 2000))
}

fn is_moderate<T: Real>(x: T) -> Bool { x.abs() < safe_exponent<T>() * ln2 }

fn exp<T: Real>(level: Level, x: T) -> T {
  (k, r) = reduce(x, is_best<T>(level) or not is_moderate(x))
  expand(level, k, r)
}

fn exp2<T: Real>(level: Level, x: T) -> T {
  k = (x + rounder<T>()) - rounder<T>()
  expand(level, k, (x - k) * ln2)
}

fn expm1<T: Real>(level: Level, x: T) -> T {
  if x == 0.0 { return x }
  if not is_moderate(x) { return exp(level, x) - 1.0 }
  (k, r) = reduce(x, is_best<T>(level))
  two_to(k).mul_add((exp_tail(level, r) * r).mul_add(r, r), two_to(k) - 1.0)
}

// Logarithms

// Returns e and f, where x is 2^e * (1 + f) and 1 + f is between sqrt(1/2) and sqrt(2).
fn split<T: Real>(x: T) -> (T, T) {
  (m, e) = x.frexp()
  if m < T(0.5).sqrt() { (T(e - 1), 2.0 * m - 1.0) } else { (T(e), m - 1.0) }
}

fn logarithm<T: Real>(x: T, of_split: pure fn(T, T) -> T) -> T {
  if x == 0.0 { return -T.infinity() }
  if x < 0.0 { return T.nan() }
  if not x.is_finite() { return x }
  (exponent, f) = split(x)
  of_split(exponent, f)
}

fn ln_near_one<T: Real>(level: Level, f: T) -> T {
  s = f / (2.0 + f)
  z = s * s
  match level {
    :rough => f.mul_add(f * horner(f, fits.ln_rough), f)
    :fair => f.mul_add(f * horner(f, fits.ln_fair), f)
    :single => f.mul_add(f * horner(f, fits.ln_single), f)
    :fine => s.mul_add(z.mul_add(horner(z, fits.atanh_fine), -f), f)
    :double => s.mul_add(z.mul_add(horner(z, fits.atanh_double), -f), f)
  }
}

fn ln_of<T: Real>(level: Level, exponent: T, f: T) -> T {
  small = ln_near_one(level, f)
  rest = if is_best<T>(level) { exponent.mul_add(ln2_low<T>(), small) } else { small }
  exponent.mul_add(ln2, rest)
}

fn log1p<T: Real>(level: Level, x: T) -> T {
  if x == 0.0 { return x }
  logarithm(1.0 + x, (exponent, f) => {
    scale = two_to(-exponent)
    ln_of(level, exponent, if x < 1e30 { x.mul_add(scale, scale - 1.0) } else { f })
  })
}

// Powers

fn exact_sum<T: Real>(large: T, small: T) -> (T, T) {
  (large + small, (large - (large + small)) + small)
}

fn long_product<T: Real>(high: T, low: T, by: T) -> (T, T) {
  (high * by, low.mul_add(by, high.mul_add(by, -(high * by))))
}

// Returns two floats whose sum is the logarithm.
fn long_ln<T: Real>(exponent: T, f: T) -> (T, T) {
  (divisor, divisor_low) = exact_sum(T(1), 0.5 * f)
  s = f * (1.0 / divisor)
  s_low = (-s).mul_add(divisor_low, (-s).mul_add(divisor, f)) * (1.0 / divisor)
  z = s * s
  (cube, cube_low) = long_product(z, s.mul_add(s, -z), s)
  tail =
    horner(z, if T.float_bits() == 64 { fits.long_ln_double[..] } else { fits.long_ln_single[..] })

  twelfth = T(1) / 12.0
  factor = z.mul_add(tail, twelfth)
  factor_low = z.mul_add(tail, twelfth - factor) + twelfth.mul_add(-12.0, 1.0) / 12.0
  (cubic, cubic_low) = long_product(cube, cube_low, factor)
  (twos, twos_low) = long_product(T(ln2), ln2_low<T>(), exponent)
  (first, first_low) = exact_sum(twos, s)
  (second, second_low) = exact_sum(first, cubic)
  slope = z.mul_add(0.0625, 0.25).mul_add(z, 1.0)
  lows = s_low.mul_add(slope, cube.mul_add(factor_low, cubic_low))
  (second, (twos_low + first_low) + (lows + second_low))
}

fn positive_power<T: Real>(level: Level, x: T, y: T) -> T {
  if x == 1.0 { return 1.0 }
  if x == 0.0 or x == T.infinity() {
    return if (x == 0.0) == (y > 0.0) { 0.0 } else { T.infinity() }
  }

  (exponent, f) = split(x)
  if not is_best<T>(level) {
    (k, r) = reduce(ln_of(Level.all[Int(level) + 1], exponent, f) * y, false)
    return expand(level, k, r)
  }

  (ln, ln_low) = long_ln(exponent, f)
  (product, product_low) = long_product(ln, ln_low, y)
  (k, r) = reduce(product, true)
  expand(level, k, r + product_low)
}

fn power<T: Real>(level: Level, x: T, y: T) -> T {
  if y == 0.0 or x == 1.0 { return 1.0 }
  if x.is_nan() or y.is_nan() { return T.nan() }
  is_whole = y.trunc() == y
  if x < 0.0 and x.is_finite() and not is_whole { return T.nan() }
  own = positive_power(level, x.abs(), y)
  best = positive_power(if T.float_bits() == 64 { :double } else { :single }, x.abs(), y)
  size = if own == T.infinity() or best == T.infinity() { best } else { own }
  if is_whole and (0.5 * y).trunc() != 0.5 * y { size.copysign(x) } else { size }
}

// Curves

fn logistic<T: Real>(level: Level, x: T) -> T {
  if is_moderate(x) { 1.0 / (1.0 + exp(level, -x)) } else if x > 0.0 { 1.0 } else { exp(level, x) }
}

fn tanh<T: Real>(level: Level, x: T) -> T {
  if x.abs() >= 32.0 { return T(1).copysign(x) }
  grown = expm1(level, 2.0 * x.abs())
  (grown / (grown + 2.0)).copysign(x)
}

fn step<T: Real>(x: T, start: T, end: T, lower_half: pure fn(T) -> T) -> T {
  scale = if (end - start).abs() < 1.0 { T(1 << 60) } else { 0.0625 }
  t = x.mul_add(scale, -(start * scale)) * (1.0 / (end * scale - start * scale))
  if t <= 0.0 { return 0.0 }
  if t >= 1.0 { return 1.0 }
  if t > 0.5 { 1.0 - lower_half(1.0 - t) } else { lower_half(t) }
}
