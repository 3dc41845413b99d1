// A true answer, and how far a result is from it.
import ./wide { Wide }

pub type Exact =
  // A zero, an infinity or a NaN, which a result has to match. It also stands for an answer that's
  // far beyond what any float can hold.
  | special(F64)
  // The Wide times 2 to the power of the Int, so it can be too large or too small for a float.
  | scaled(Wide, Int)

pub fn Exact.of(value: Wide) -> Exact {
  if value.high == 0.0 { :special(0.0) } else { :scaled(value, 0) }
}

pub fn Exact.negated(self) -> Exact {
  match self {
    :special(value) => :special(-value)
    :scaled(value, exponent) => :scaled(value.negated(), exponent)
  }
}

pub fn Exact.rounded(self) -> F64 {
  match self {
    :special(value) => value
    :scaled(value, exponent) => value.high.ldexp(exponent)
  }
}

// Returns a result's relative error, which is never NaN.
//
// Floats lose digits below the smallest normal one, so there the error is relative to that number.
// An infinity stands for any answer from the largest float up. A wrong sign, a wrong NaN or a
// missed special value is an infinite error.
pub fn Exact.error_of<T: Float + Ordered>(self, output: T) -> F64 {
  claim result >= 0.0

  found = F64(output)
  match self {
    :special(value) => if found.bits() == value.bits() { 0.0 } else { F64.infinity() }
    :scaled(value, exponent) => {
      if found.is_nan() or value.high.copysign(found) != value.high { return F64.infinity() }

      // Everything is measured in units of about the divisor, so that no digit underflows.
      smallest = F64(T.smallest_normal())
      unit = max(value.high.frexp().1 + exponent, smallest.frexp().1)
      truth = (if value.high < 0.0 { value.negated() } else { value }).scaled(exponent - unit)
      size = min(found.abs(), F64(T.max_value())).ldexp(-unit)
      excess = (size - truth.high) - truth.low
      if excess <= 0.0 and not found.is_finite() { return 0.0 }
      error = excess.abs() / max(truth.high, smallest.ldexp(-unit))
      if error >= 0.0 { error } else { F64.infinity() }  // A NaN would lose every comparison.
    }
  }
}

// Returns the absolute error if the answer is between -1 and 1, and otherwise the relative one.
pub fn Exact.mixed_error_of<T: Float + Ordered>(self, output: T) -> F64 {
  claim result >= 0.0

  if not (@rounded().abs() < 1.0) { return @error_of(output) }
  truth = if self is :scaled(value, exponent) { value.scaled(exponent) } else { Wide(0.0) }
  error = ((F64(output) - truth.high) - truth.low).abs()
  if error >= 0.0 { error } else { F64.infinity() }
}
