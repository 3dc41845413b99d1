import random { Rng }
import /reference/inputs
import /reference/wide { Wide, exact_sum }

fn any_size<T: Real>(edit rng: Rng) -> T {
  loop {
    size = inputs.any_number<T>(edit rng).abs()
    if 0.0 < size < T.infinity() { return size }
  }
}

// The gaps are up to 1,000 temperatures, as are those that have any weight.
fn expect_precise_gaps<T: Real>(edit rng: Rng, temperature: T) {
  (fraction, twos) = F64(temperature).frexp()
  (divisor, epsilon) = (Divisor(temperature), F64(T.epsilon()))
  for _ in 0..20 {
    ends =
      List.filled_by(2, _ => T((rng.float() - 0.5).ldexp(twos + rng.between(-20, 10)))).sorted()
    if not ends.all(end => end.is_finite()) { continue }
    truth = exact_sum(F64(ends[0]).ldexp(-twos), -F64(ends[1]).ldexp(-twos)).over(Wide(fraction))
    gap = divisor.gap(ends[0], ends[1])
    error = truth.minus(exact_sum(F64(gap.nearest), F64(gap.lost)))
    expect error.high.abs() <= 4.0 * epsilon * epsilon * max(-truth.high, 1.0)
    expect gap.lost.abs() <= 0.501 * T.epsilon() * gap.nearest.abs()

    quick = F64(divisor.quick_gap(ends[0], ends[1]))
    expect truth.minus(Wide(quick)).high.abs() <= 1.501 * epsilon * -truth.high
  }
}

fn expect_precise_everywhere<T: Real>(edit rng: Rng) {
  for temperature in [any_size<T>(edit rng), T.max_value(), T(0).nextafter(1.0)] {
    expect_precise_gaps(edit rng, temperature)
  }
}

test "a gap has twice a float's digits, at any temperature" (seed: Int) {
  var rng = random.new(seed)
  expect_precise_everywhere<F64>(edit rng)
  expect_precise_everywhere<F32>(edit rng)
}

fn expect_overflow_like_division<T: Real>(edit rng: Rng) {
  temperature = min(any_size<T>(edit rng), 1.0)
  edge = -T.max_value() * temperature
  scores = [edge.nextafter(0.0), edge, edge.nextafter(-T.infinity()), -T.max_value(), -T.infinity()]
  for score in scores {
    expect Divisor(temperature).gap(score, 0.0).nearest.is_finite()
      == (score / temperature).is_finite()
    expect Divisor(temperature).gap(score, 0.0).nearest < 0.0
  }
}

test "a gap overflows just where a division does" (seed: Int) {
  var rng = random.new(seed)
  expect_overflow_like_division<F64>(edit rng)
  expect_overflow_like_division<F32>(edit rng)
}

test "a gap that's too large for a float can have a quotient that isn't" {
  largest = F64.max_value()
  expect Divisor(2.0).gap(-largest, largest).nearest == -largest
  expect Divisor(2.0.nextafter(0.0)).gap(-largest, largest).nearest == -F64.infinity()
  expect Divisor(largest).gap(-largest, largest).nearest == -2.0
}
