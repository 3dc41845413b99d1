// The inputs that a survey tries.
import random { Rng }

// The places where a function or its kernel changes behavior, with the floats on either side.
pub fn landmarks<T: Float + Ordered>() -> List<T> {
  smallest = F64(T.smallest_normal() * T.epsilon())
  ends = [smallest, F64(T.smallest_normal()), F64(T.max_value())]
  plain = [
    0.0,
    0.5,
    1.0,
    2.0,
    3.0,
    F64(0.5).sqrt(),
    F64(2).sqrt(),
    F64(2).ln() / 2.0,
    F64.infinity(),
  ]
  var points = [T.nan()].list()
  for size in plain[..] + ends + ends.map(x => x.ln()) + ends.map(x => x.log2()) {
    for x in [T(size), -T(size)] {
      points.extend([x.nextafter(-T.infinity()), x, x.nextafter(T.infinity())])
    }
  }

  points
}

// Returns a number from all over a type's range, though most often from where results vary.
pub fn any_number<T: Float + Ordered>(edit rng: Rng) -> T {
  match rng.below(8) {
    0 if T.float_bits() == 32 => T(F32.from_bits(u32.wrap(rng.next())))
    0 => T(F64.from_bits(rng.next()))
    1 => T(either_sign(edit rng).ldexp(rng.between(-64, 64)))
    2 => near(edit rng, if rng.chance(0.7) { T(1.0) } else { T(-1.0) })
    3 => T(2.0 * rng.float())
    else => T(either_sign(edit rng).ldexp(rng.between(0, 11)))
  }
}

// Returns a base whose power is anywhere from just underflowing to just overflowing.
pub fn base_for<T: Float + Ordered>(edit rng: Rng, exponent: T) -> T {
  log2_of_power = 1.2 * F64(T.max_value()).log2() * either_sign(edit rng)
  T((log2_of_power / F64(exponent)).exp2())
}

// Returns a number between two edges or just outside them, and often very near one.
pub fn between<T: Float + Ordered>(edit rng: Rng, start: T, end: T) -> T {
  depth = rng.below(if rng.chance(0.5) { 1 } else if rng.chance(0.5) { 60 } else { 600 })
  share = either_sign(edit rng).ldexp(-depth)
  (from, to) = if rng.chance(0.7) { (F64(start), F64(end)) } else { (F64(end), F64(start)) }
  T(from + (share * to - share * from))
}

// Returns a number that shares anything from none to all of its leading digits with x.
pub fn near<T: Float + Ordered>(edit rng: Rng, x: T) -> T {
  digits = 1 - F64(T.epsilon()).frexp().1
  T(F64(x).mul_add(either_sign(edit rng).ldexp(-rng.below(digits)), F64(x)))
}

// Returns a number between -1 and 1. Even a small one has random digits to its end, as the division
// fills them.
fn either_sign(edit rng: Rng) -> F64 { (6.0 * rng.float() - 3.0) / 3.0 }
