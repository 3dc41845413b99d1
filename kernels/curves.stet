// Curves that step smoothly from one value to another.
import ./exponentials { expand, expand_carefully, expand_less_one, is_moderate, reduce }
import ./real { Real }
import ./rows { Kernel }

pub data Logistic<T: Real, level> {}

pub Logistic<T, level> is Kernel<T> {
  inline fn is_ordinary(self, x: T) -> Bool { is_moderate(x) }

  inline fn quick(self, x: T) -> T {
    1.0 / (1.0 + expand<T, level>(reduce(-x, level == T.best_level)))
  }

  // Far to the left, e^-x would overflow, but the curve has the same digits as e^x.
  inline fn careful(self, x: T) -> T {
    left_tail = expand_carefully<T, level>(reduce(x, true))
    if x > 0.0 { 1.0 } else { left_tail }
  }
}

pub data Tanh<T: Real, level> {}

pub Tanh<T, level> is Kernel<T> {
  inline fn is_ordinary(self, x: T) -> Bool { x.abs() < 32.0 }

  // This works on |x|, so that tanh(-x) is exactly -tanh(x).
  inline fn quick(self, x: T) -> T {
    grown = expand_less_one<T, level>(reduce(2.0 * x.abs(), level == T.best_level))
    with_sign_of(x, grown / (grown + 2.0))
  }

  inline fn careful(self, x: T) -> T { with_sign_of(x, 1.0) }
}

// A zero or a NaN is returned as it is.
inline fn with_sign_of<T: Real>(x: T, size: T) -> T {
  if x > 0.0 { size } else if x < 0.0 { -size } else { x }
}
