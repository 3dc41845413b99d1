// Logarithms. The input's bits give a power of two and a factor near 1, which goes to a polynomial.
import ./coefficients
import ./real { Real, Split, fair, fine, ln2, log2_e, polynomial, rough, single }
import ./vectors { Attempt, Kernel }

const log10_2 = 0.3010299956639812
const log10_e = 0.4342944819032518

// Like clamp, but NaN becomes low, and so the result's bits cost nothing.
inline fn confine<T: Real>(x: T, low: T, high: T) -> T {
  raised = if x > low { x } else { low }
  if raised < high { raised } else { high }
}

// Attempts a logarithm, which is right for 0 and for the positive normal floats.
inline fn attempt_log<T: Real>(x: T, log_of: pure fn(Split<T>) -> T) -> Attempt<T> {
  normal = confine(x, T.smallest_normal(), T.max_value())
  result = log_of(T.split(normal))
  Attempt {
    result: if x == 0.0 { -T.infinity() } else { result },
    is_right: x == if x == 0.0 { 0.0 } else { normal },
  }
}

// Splits a number that's positive and finite, even if it's subnormal.
pub inline fn split_carefully<T: Real>(x: T) -> Split<T> {
  is_tiny = x < T.smallest_normal()
  split = T.split(x * if is_tiny { T(1 << 60) } else { 1.0 })
  Split { ..split, exponent: split.exponent - if is_tiny { T(60) } else { 0.0 } }
}

// Returns the logarithm that was computed if x is positive and finite, and otherwise the right one.
pub inline fn or_special<T: Real>(x: T, computed: T) -> T {
  if x > 0.0 {
    if x < T.infinity() { computed } else { x }
  } else {
    if x == 0.0 { -T.infinity() } else { T.nan() }
  }
}

// A Split with the quotient that its logarithm needs, if any. Dividing is slow, so it's a step of
// its own.
pub data LnParts<T: Real> { exponent: T, f: T, quotient: T }

pub inline fn ln_parts<T: Real, level>(split: Split<T>) -> LnParts<T> {
  quotient = if level > single { split.f / (2.0 + split.f) } else { 0.0 }
  LnParts { exponent: split.exponent, f: split.f, quotient }
}

// Returns ln(1 + f). It's f plus a multiple of f, so it's exactly 0 at 0.
inline fn ln_near_one<T: Real, level>(parts: LnParts<T>) -> T {
  f = parts.f
  if level == rough {
    f.mul_add(f * polynomial(f, coefficients.ln_rough), f)
  } else if level == fair {
    f.mul_add(f * polynomial(f, coefficients.ln_fair), f)
  } else if level == single {
    f.mul_add(f * polynomial(f, coefficients.ln_single), f)
  } else {
    // A division is cheaper than the 10 to 14 terms that it saves here.
    s = parts.quotient
    z = s * s
    tail = if level == fine {
      polynomial(z, coefficients.atanh_fine)
    } else {
      polynomial(z, coefficients.atanh_double)
    }

    s.mul_add(z.mul_add(tail, -f), f)  // 2s is f - sf, where the error in s matters less.
  }
}

pub inline fn ln_of_parts<T: Real, level>(parts: LnParts<T>) -> T {
  small = ln_near_one<T, level>(parts)
  rest = if level == T.best_level { parts.exponent.mul_add(T.ln2_low, small) } else { small }
  parts.exponent.mul_add(ln2, rest)
}

inline fn ln_of<T: Real, level>(split: Split<T>) -> T {
  ln_of_parts<T, level>(ln_parts<T, level>(split))
}

// Returns start + ln(x), for a positive normal x. The logarithm's large part is added before it's
// rounded, so the sum keeps its digits if the two nearly cancel.
pub inline fn plus_ln<T: Real, level>(start: T, x: T) -> T {
  split = T.split(x)
  small = ln_near_one<T, level>(ln_parts<T, level>(split))
  split.exponent.mul_add(ln2, start) + split.exponent.mul_add(T.ln2_low, small)
}

inline fn log2_of<T: Real, level>(split: Split<T>) -> T {
  ln_near_one<T, level>(ln_parts<T, level>(split)).mul_add(log2_e, split.exponent)
}

inline fn log10_of<T: Real, level>(split: Split<T>) -> T {
  split.exponent.mul_add(log10_2, ln_near_one<T, level>(ln_parts<T, level>(split)) * log10_e)
}

pub data Ln<T: Real, level> {}

pub Ln<T, level> is Kernel<T> {
  inline fn quick(self, x: T) -> Attempt<T> { attempt_log(x, split => ln_of<T, level>(split)) }
  inline fn careful(self, x: T) -> T { or_special(x, ln_of<T, level>(split_carefully(x))) }
}

pub data Log2<T: Real, level> {}

pub Log2<T, level> is Kernel<T> {
  inline fn quick(self, x: T) -> Attempt<T> { attempt_log(x, split => log2_of<T, level>(split)) }
  inline fn careful(self, x: T) -> T { or_special(x, log2_of<T, level>(split_carefully(x))) }
}

pub data Log10<T: Real, level> {}

pub Log10<T, level> is Kernel<T> {
  inline fn quick(self, x: T) -> Attempt<T> { attempt_log(x, split => log10_of<T, level>(split)) }
  inline fn careful(self, x: T) -> T { or_special(x, log10_of<T, level>(split_carefully(x))) }
}

pub data Log1p<T: Real, level> {}

pub Log1p<T, level> is Kernel<T> {
  // 1 + x has lost digits, so it only gives the exponent, and f is worked out from x itself. Above
  // 1e30, adding 1 makes no difference. A tiny x is its own result, and is kept out of the formula,
  // where it could make subnormal numbers, on which some processors are far slower.
  inline fn quick(self, x: T) -> Attempt<T> {
    sum = confine(1.0 + x, T.smallest_normal(), 1e30)
    exponent = T.split(sum).exponent
    scale = T.split_scale(sum)
    is_tiny = x.abs() < 1e-30
    f = if is_tiny { 0.0 } else { x.mul_add(scale, scale - 1.0) }
    result = ln_of<T, level>(Split { exponent, f })
    Attempt {
      result: if is_tiny { x } else { result },  // This also keeps the sign of -0.
      is_right: sum == 1.0 + x,
    }
  }

  inline fn careful(self, x: T) -> T { or_special(1.0 + x, ln_of<T, level>(T.split(x))) }
}
