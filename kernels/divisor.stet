// Divides the gap between two scores by a temperature. Dividing is slow, so it multiplies by the
// temperature's inverse.
import ./real { Real }

// This power of two brings any temperature far enough inside the normal floats.
const lift = F64(1 << 60)

// A number as the nearest float, and what that rounded off. If the float isn't finite, lost is
// nonsense.
pub data Gap<T: Real> { nearest: T, lost: T }

// Above a temperature of 1, a gap that's too large for a float may have a quotient that isn't, so
// the scores shrink before they're subtracted. That costs only tiny scores any digits, and those
// don't matter in a weight. The inverse of a tiny temperature would overflow, so there the gap
// stretches. The inverse is of the temperature times both factors.
pub type Divisor<T: Real> { shrink: T, stretch: T, inverse: T, inverse_low: T }

// The temperature has to be finite and above 0.
pub inline fn Divisor.new(temperature: T) -> Divisor<T> {
  shrink: T = if temperature > T(lift) {
    T(1.0 / lift)
  } else if temperature > 1.0 {
    0.5
  } else {
    1.0
  }

  stretch: T = if temperature < T(1.0 / lift) { T(lift) } else { 1.0 }
  scaled = temperature * (shrink * stretch)
  inverse = 1.0 / scaled
  Divisor { shrink, stretch, inverse, inverse_low: inverse.mul_add(-scaled, 1.0) * inverse }
}

// Returns (score - top) / temperature, with the errors of three roundings.
pub inline fn Divisor.quick_gap(self, score: T, top: T) -> T {
  (score * @shrink - top * @shrink) * @stretch * @inverse
}

// Returns (score - top) / temperature, for a score that's at most top. It overflows only if the
// true answer does. With a top of 0 the score may be higher, so long as its quotient is finite.
pub inline fn Divisor.gap(self, score: T, top: T) -> Gap<T> {
  // The sum isn't positive, so the lower of its parts is the larger in size.
  (a, b) = (score * @shrink, -top * @shrink)
  (large, small) = (if a < b { a } else { b }, if a < b { b } else { a })
  sum = large + small
  (gap, gap_low) = (sum * @stretch, (small - (sum - large)) * @stretch)
  low = gap.mul_add(@inverse_low, gap_low * @inverse)

  // If even the low part overflows, it may have either sign. For a ruled-out score it's NaN.
  nearest = if low.is_finite() { gap.mul_add(@inverse, low) } else { -T.infinity() }
  Gap { nearest, lost: gap.mul_add(@inverse, -nearest) + low }
}
