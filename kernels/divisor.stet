// Divides the gap between two scores by a temperature. Dividing is slow, so it multiplies by the
// temperature's inverse.
import ./real { Real }

// This power of two brings any temperature far enough inside the normal floats.
const lift = F64(1 << 60)

// A number as the nearest float, and what that rounded off. If the float isn't finite, lost may be
// nonsense.
pub data Gap<T: Real> { nearest: T, lost: T }

// Above a temperature of 1, a gap that's too large for a float may have a quotient that isn't, so
// the scores shrink before they're subtracted. That costs only tiny scores any digits, and those
// don't matter in a weight. The inverse of a tiny temperature would overflow, so there the gap
// stretches. The inverse is of the temperature times both factors.
pub type Divisor<T: Real> {
  shrink: T,
  stretch: T,
  inverse: T,
  inverse_low: T,
  lowest: T,  // A gap this low has a quotient of twice the lowest float.
}

// The temperature has to be finite and above 0.
pub inline fn Divisor.new(temperature: T) -> Divisor<T> {
  shrink: T = if temperature > T(lift) {
    T(1.0 / lift)
  } else if temperature > 1.0 {
    0.5
  } else {
    1.0
  }

  stretch: T = if temperature < T(1.0 / lift) { T(lift) } else { 1.0 }
  scaled = temperature * shrink * stretch
  inverse = 1.0 / scaled
  Divisor {
    shrink,
    stretch,
    inverse,
    inverse_low: inverse.mul_add(-scaled, 1.0) * inverse,
    lowest: -T.max_value() * (2.0 * scaled),
  }
}

// Returns (score - top) / temperature, with the errors of three roundings.
pub inline fn Divisor.quick_gap(self, score: T, top: T) -> T {
  (score * @shrink - top * @shrink) * @stretch * @inverse
}

// Returns (score - top) / temperature, for a score that's at most top. It overflows only if the
// true answer does. With a top of 0 the score may be higher, so long as its quotient is finite.
pub inline fn Divisor.gap(self, score: T, top: T) -> Gap<T> {
  // The sum isn't positive, so the lower of its parts is the larger in size.
  (a, b) = (score * @shrink, -(top * @shrink))
  (large, small) = (if a < b { a } else { b }, if a < b { b } else { a })
  sum = large + small
  (gap, gap_low) = (sum * @stretch, (small - (sum - large)) * @stretch)

  // A quotient of 0 or one that's far out of range needs no low part, which could be NaN.
  if gap == 0.0 or not (gap > @lowest) { return Gap { nearest: gap * @inverse, lost: 0.0 } }
  low = gap.mul_add(@inverse_low, gap_low * @inverse)
  nearest = gap.mul_add(@inverse, low)
  Gap { nearest, lost: gap.mul_add(@inverse, -nearest) + low }
}

proof fn scaled_is_normal<T: Real>(temperature: T) {
  require temperature.is_finite() and temperature > 0.0

  spec divisor = Divisor(temperature)
  claim 0.0 < divisor.shrink <= 1.0 and 1.0 <= divisor.stretch < T.infinity()
  claim T.smallest_normal() <= temperature * divisor.shrink * divisor.stretch <= T.max_value()

  spec shrunk = temperature * divisor.shrink

  // Each range of temperatures has its own factors, which keep the product among the normal floats.
  if temperature > T(lift) {
    prove 1.0 <= shrunk <= T.max_value()
    prove shrunk * divisor.stretch == shrunk
  } else if temperature > 1.0 {
    prove identical(divisor.shrink, T(0.5)) and identical(divisor.stretch, T(1))
    product_is_between(temperature, T(1), T(lift), T(0.5))
    prove 0.5 <= shrunk <= T.max_value()
    prove shrunk * divisor.stretch == shrunk
  } else if temperature < T(1.0 / lift) {
    prove identical(divisor.shrink, T(1)) and identical(divisor.stretch, T(lift))
    product_is_between(temperature, T.smallest_normal() * T.epsilon(), T(1), T(lift))
    prove shrunk == temperature
    prove T.smallest_normal() <= shrunk * divisor.stretch <= T.max_value()
  } else {
    prove identical(divisor.shrink, T(1)) and identical(divisor.stretch, T(1))
    prove shrunk == temperature
    prove shrunk * divisor.stretch == shrunk
  }
}

proof fn product_is_between<T: Real>(x: T, low: T, high: T, factor: T) {
  require 0.0 < low <= x <= high < T.infinity(), 0.0 < factor < T.infinity()

  claim low * factor <= x * factor <= high * factor
}

proof fn inverse_is_finite<T: Real>(x: T) {
  require T.smallest_normal() <= x <= T.max_value()

  claim 0.0 < 1.0 / x < T.infinity()

  prove 1.0 / T.max_value() <= 1.0 / x <= 1.0 / T.smallest_normal()
}

proof fn shrunk_is_finite<T: Real>(x: T, shrink: T) {
  require 0.0 < shrink <= 1.0

  claim if x.is_finite() { (x * shrink).is_finite() }
}

pub proof fn has_sound_factors<T: Real>(temperature: T) {
  require temperature.is_finite() and temperature > 0.0

  spec divisor = Divisor(temperature)
  claim is_sound(divisor)

  scaled_is_normal(temperature)
  inverse_is_finite(temperature * divisor.shrink * divisor.stretch)
}

pub spec fn is_sound<T: Real>(divisor: Divisor<T>) -> Bool {
  0.0 < divisor.shrink <= 1.0
    and 0.0 < divisor.stretch < T.infinity()
    and 0.0 < divisor.inverse < T.infinity()
}

// The top score's gap is exactly 0.
pub proof fn top_has_no_gap<T: Real>(divisor: Divisor<T>, top: T) {
  require is_sound(divisor), top.is_finite()

  claim identical(divisor.quick_gap(top, top), T(0))
  claim identical(divisor.gap(top, top), Gap<T> { nearest: 0.0, lost: 0.0 })

  shrunk_is_finite(top, divisor.shrink)
}

// A ruled-out score's gap is minus infinity. If the top isn't finite, it may be NaN.
pub proof fn ruled_out_has_endless_gap<T: Real>(divisor: Divisor<T>, top: T) {
  require is_sound(divisor)

  spec bottom = -T.infinity()
  spec (quick, nearest) = (divisor.quick_gap(bottom, top), divisor.gap(bottom, top).nearest)
  claim not (quick > bottom) and not (nearest > bottom)
  claim if top.is_finite() { quick == bottom and nearest == bottom }

  shrunk_is_finite(top, divisor.shrink)
  prove bottom * divisor.shrink == bottom and bottom * divisor.stretch == bottom
}
