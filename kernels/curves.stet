// Curves that step smoothly from one value to another.
import ./exponentials { expand_carefully, expand_less_one, expand_plus_one, is_moderate, reduce }
import ./real { Real, without_nan }
import ./vectors { Attempt, Kernel }

pub data Logistic<T: Real, level> {}

pub Logistic<T, level> is Kernel<T> {
  inline fn quick(self, x: T) -> Attempt<T> {
    result = 1.0 / expand_plus_one<T, level>(reduce(-x, level == T.best_level))
    Attempt { result, is_right: is_moderate(x) }
  }

  // Far to the left, e^-x would overflow, but the curve has the same digits as e^x.
  inline fn careful(self, x: T) -> T {
    left_tail = expand_carefully<T, level>(reduce(x, true))
    if x > 0.0 { 1.0 } else { left_tail }
  }
}

pub data Tanh<T: Real, level> {}

pub Tanh<T, level> is Kernel<T> {
  // This works on |x|, so that tanh(-x) is exactly -tanh(x). From 32 on, the formula rounds to 1.
  inline fn quick(self, x: T) -> Attempt<T> {
    size = if x.abs() > 32.0 { 32.0 } else { x.abs() }
    grown = expand_less_one<T, level>(reduce(2.0 * size, level == T.best_level))
    ratio = grown / (grown + 2.0)
    Attempt {
      result: if T.has_minus_sign(without_nan(x)) { -ratio } else { ratio },
      is_right: true,
    }
  }
}

// Maps one edge to 0 and the other to 1. The inputs are first scaled by a power of two, so that
// neither the distance between the edges nor its inverse can overflow or be subnormal.
pub type Ramp<T: Real> { scale: T, scaled_start: T, inverse_width: T }

pub fn Ramp.new(start: T, end: T) -> Ramp<T> {
  scale = if (end - start).abs() < 1.0 { T(1 << 60) } else { 0.0625 }
  Ramp { scale, scaled_start: start * scale, inverse_width: 1.0 / (end * scale - start * scale) }
}

// Returns a step's value, given its shape from 0 to 1/2. The upper half is a mirror image, since
// there the polynomial's terms would cancel, and rounding could take it past 1.
inline fn Ramp.step(self, x: T, lower_half: pure fn(T) -> T) -> Attempt<T> {
  t = x.mul_add(@scale, -@scaled_start) * @inverse_width
  to_edge = if t > 0.5 { 1.0 - t } else { t }
  rise = lower_half(if to_edge <= 0.0 { 0.0 } else { to_edge })
  Attempt { result: if t > 0.5 { 1.0 - rise } else { rise }, is_right: true }
}

// 3t^2 - 2t^3.
pub data Smoothstep<T: Real> { ramp: Ramp<T> }

pub Smoothstep<T> is Kernel<T> {
  inline fn quick(self, x: T) -> Attempt<T> { @ramp.step(x, t => t.mul_add(-2.0, 3.0) * t * t) }
}

// 6t^5 - 15t^4 + 10t^3.
pub data Smootherstep<T: Real> { ramp: Ramp<T> }

pub Smootherstep<T> is Kernel<T> {
  inline fn quick(self, x: T) -> Attempt<T> {
    @ramp.step(x, t => t.mul_add(6.0, -15.0).mul_add(t, 10.0) * t * t * t)
  }
}
