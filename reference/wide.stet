// Arithmetic with about 32 digits, which is enough to measure a fraction of an F64's last digit.

// The sum of two floats, where low is what high is too short to hold.
pub data Wide { high: F64, low: F64 = 0.0 }

pub fn Wide.new(x: F64) -> Wide { Wide { high: x } }

// Returns a + b with no rounding, unless it overflows.
pub fn exact_sum(a: F64, b: F64) -> Wide {
  (large, small) = if a.abs() >= b.abs() { (a, b) } else { (b, a) }
  high = large + small
  Wide { high, low: small - (high - large) }
}

pub fn Wide.negated(self) -> Wide { Wide { high: -@high, low: -@low } }

// Returns this number times 2^exponent.
pub fn Wide.scaled(self, exponent: Int) -> Wide {
  Wide { high: @high.ldexp(exponent), low: @low.ldexp(exponent) }
}

pub fn Wide.plus(self, other: Wide) -> Wide {
  highs = exact_sum(@high, other.high)
  lows = exact_sum(@low, other.low)
  most = exact_sum(highs.high, highs.low + lows.high)
  exact_sum(most.high, most.low + lows.low)
}

pub fn Wide.minus(self, other: Wide) -> Wide { @plus(other.negated()) }

pub fn Wide.times(self, other: Wide) -> Wide {
  high = @high * other.high
  lost = @high.mul_add(other.high, -high)
  exact_sum(high, lost + (@high * other.low + @low * other.high))
}

pub fn Wide.over(self, other: Wide) -> Wide {
  first = @high / other.high
  remainder = @minus(other.times(Wide(first)))
  exact_sum(first, remainder.high / other.high)
}
