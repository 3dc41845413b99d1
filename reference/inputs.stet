// The inputs that a survey tries.
import random { Rng }

// The places where a function or its kernel changes behavior, with the floats on either side.
pub fn landmarks<T: Float + Ordered>() -> List<T> {
  smallest = F64(T.smallest_normal() * T.epsilon())
  ends = [smallest, F64(T.smallest_normal()), F64(T.max_value())]
  plain = [
    0.0,
    0.5,
    1.0,
    2.0,
    3.0,
    F64(0.5).sqrt(),
    F64(2).sqrt(),
    F64(2).ln() / 2.0,
    F64.infinity(),
  ]
  var points = [T.nan()].list()
  for size in plain[..] + ends + ends.map(x => x.ln()) + ends.map(x => x.log2()) {
    for x in [T(size), -T(size)] {
      points.extend([x.nextafter(-T.infinity()), x, x.nextafter(T.infinity())])
    }
  }

  points
}

// Returns a number from all over a type's range, though most often from where results vary.
pub fn any_number<T: Float + Ordered>(edit rng: Rng) -> T {
  match rng.below(8) {
    0 if T.float_bits() == 32 => T(F32.from_bits(u32.wrap(rng.next())))
    0 => T(F64.from_bits(rng.next()))
    1 => T(either_sign(edit rng).ldexp(rng.between(-64, 64)))
    2 => near(edit rng, if rng.chance(0.7) { T(1.0) } else { T(-1.0) })
    3 => T(2.0 * rng.float())
    else => T(either_sign(edit rng).ldexp(rng.between(0, 11)))
  }
}

// Returns a base whose power is anywhere from just underflowing to just overflowing.
pub fn base_for<T: Float + Ordered>(edit rng: Rng, exponent: T) -> T {
  log2_of_power = 1.2 * F64(T.max_value()).log2() * either_sign(edit rng)
  T((log2_of_power / F64(exponent)).exp2())
}

// Returns a number between two edges or just outside them, and often very near one.
pub fn between<T: Float + Ordered>(edit rng: Rng, start: T, end: T) -> T {
  depth = rng.below(if rng.chance(0.5) { 1 } else if rng.chance(0.5) { 60 } else { 600 })
  share = either_sign(edit rng).ldexp(-depth)
  (from, to) = if rng.chance(0.7) { (F64(start), F64(end)) } else { (F64(end), F64(start)) }
  T(from + (share * to - share * from))
}

// The rows where a function of a row changes behavior: none, one or two of these scores.
pub fn landmark_rows<T: Float + Ordered>(temperature: T = 1.0) -> List<List<T>> {
  var sizes = [0.0, T(2).ln(), T.smallest_normal().ln()].map(size => size * temperature)
  if temperature < 1.0 { sizes.push(T.max_value() * temperature) }
  sizes.extend([T.max_value(), T.infinity()])
  scores = [T.nan()].list() + sizes.flat_map(size => [size, -size].list())
  var rows = [List<T>()].list()
  for first in scores {
    rows.push([first])
    for second in scores { rows.push([first, second]) }
  }

  rows
}

// Returns a row of up to about 1,000 scores, and most often of a few. The scores come in runs that
// are equal or close, whose errors add up where others' would cancel. They're spread in
// proportion to the temperature, or an extreme one would leave every weight 0 or 1.
pub fn any_row<T: Float + Ordered>(edit rng: Rng, temperature: T = 1.0) -> List<T> {
  deepest = 20.0 - F64(T.smallest_normal()).ln()
  var gaps = [0.0].list()
  for _ in 0..=rng.below(3) {
    gap = rng.float() * [1.0, 4.0, 40.0, deepest][rng.below(4)]
    spread = if rng.chance(0.6) { 0.0 } else { F64(1).ldexp(rng.between(-20, 6)) }
    for _ in 0..=rng.below(1 << rng.below(10)) { gaps.push(gap + spread * rng.float()) }
  }

  top = match rng.below(4) {
    0 => F64(any_number<T>(edit rng))
    // This makes the log-sum-exp cancel.
    1 => either_sign(edit rng) - gaps.map(gap => (-gap).exp()).sum().ln()
    else => either_sign(edit rng)
  }

  var row = gaps.map(gap => T((top - gap) * F64(temperature)))
  if rng.chance(0.2) { row.push(-T.infinity()) }
  if rng.chance(0.1) { row.push(any_number<T>(edit rng)) }
  rng.shuffle(edit row)
  row
}

// Returns a row whose log-sum-exp is anywhere from a few to far below the smallest float. The top
// score and the others' weights each give anything from all of it to none.
pub fn small_row<T: Float + Ordered>(edit rng: Rng, temperature: T) -> List<T> {
  deepest = 60.0 - F64(T.smallest_normal()).ln()
  depth = rng.float() * [2.0, 40.0, deepest][rng.below(3)]
  top = [0.0, -0.0, (-depth).exp() * rng.float(), (-depth * rng.float()).exp()][rng.below(4)]
  var row = [T(top) * temperature].list()
  for _ in 0..=rng.below(3) {
    score = T(top - depth - 3.0 * rng.float()) * temperature
    row.grow_by(1 << rng.below(1 + rng.below(6)), near(edit rng, score))
  }

  if rng.chance(0.1) { row.push(row[0]) }
  rng.shuffle(edit row)
  row
}

// Returns a row of about 50,000 scores, where all but the highest come many times over.
pub fn long_row<T: Float + Ordered>(edit rng: Rng, temperature: T) -> List<T> {
  var row = any_row(edit rng, temperature)
  top = row.swap_remove(row.find_max_by(score => score) else panic("a drawn row is empty"))
  row.repeat(50_000 / row.size) + [top]
}

// Returns a number that shares anything from none to all of its leading digits with x.
pub fn near<T: Float + Ordered>(edit rng: Rng, x: T) -> T {
  digits = 1 - F64(T.epsilon()).frexp().1
  T(F64(x).mul_add(either_sign(edit rng).ldexp(-rng.below(digits)), F64(x)))
}

// Returns a number between -1 and 1. Even a small one has random digits to its end, as the division
// fills them.
fn either_sign(edit rng: Rng) -> F64 { (6.0 * rng.float() - 3.0) / 3.0 }
