// Tries steps whose edges have every pair of exponents, and edges that are a few floats apart. The
// kernel scales its inputs by the edges' distance, so those are what its exactness depends on.
import listmath { Function, Real }
import random { Rng }

// Whether a step is exact at its edges, flat beyond them, and NaN for NaN alone.
fn is_sound<T: Real>(function: Function<T>, start: T, end: T) -> Bool {
  version = listmath.choose(function, 1.0) catch _ { return false }
  beyond = if start < end { T.infinity() } else { -T.infinity() }
  var ys = [
    -beyond,
    -T.max_value().copysign(beyond),
    start.nextafter(-beyond),
    start,
    end,
    end.nextafter(beyond),
    T.max_value().copysign(beyond),
    beyond,
    start.nextafter(end),
    0.5 * start + 0.5 * end,
    end.nextafter(start),
    T.nan(),
  ]
  version.map_in_place(edit ys)
  ys[..4].all(y => F64(y).bits() == 0)
    and ys[4..8].all(y => y == 1.0)
    and ys[8..11].all(y => 0.0 <= y <= 1.0)
    and ys[11].is_nan()
}

fn count_unsound_between<T: Real>(start: T, end: T) -> Int {
  if start == end or not (start.is_finite() and end.is_finite()) { return 0 }
  if is_sound(:smoothstep(start, end), start, end)
      and is_sound(:smootherstep(start, end), start, end) {
    return 0
  }

  Console.print("BAD F{T.float_bits()} step from {start} to {end}")
  1
}

// Returns a number of either sign with random digits, whose exponent is this one.
fn draw_edge<T: Real>(edit rng: Rng, exponent: Int) -> T {
  size = min(T((1.0 + rng.float()).ldexp(exponent - 1)), T.max_value())
  if rng.chance(0.5) { size } else { -size }
}

fn count_unsound<T: Real>() -> Int {
  lowest = (T.smallest_normal() * T.epsilon()).frexp().1
  highest = T.max_value().frexp().1
  var rng = random.new(1), unsound = 0
  for exponent in lowest..=highest {
    for other in lowest..=highest {
      unsound += count_unsound_between(
        draw_edge<T>(edit rng, exponent),
        draw_edge<T>(edit rng, other),
      )
    }

    for _ in 0..20 {
      start = draw_edge<T>(edit rng, exponent)
      var end = start
      for _ in 0..20 {
        end = end.nextafter(T.infinity())
        unsound += count_unsound_between(start, end) + count_unsound_between(end, start)
      }

      unsound += count_unsound_between(start, 0.0) + count_unsound_between(T(0), start)
    }
  }

  unsound
}

fn main() -> u8 {
  unsound = count_unsound<F64>() + count_unsound<F32>()
  Console.print("{unsound} steps are unsound")
  u8(unsound > 0)
}
