// Powers, with one exponent for a list or one for each base.
import listmath { Level, Real, choose, pair_versions, versions }
import random { Rng }
import /reference/inputs
import ./helpers { infinity, is_same, nan, number_for }

const odd_numbers = [
  0.0,
  -0.0,
  1.0,
  -1.0,
  0.5,
  -0.5,
  2.0,
  -2.0,
  3.0,
  -3.0,
  1e-40,
  -1e-310,
  16777215.0,
  -9007199254740991.0,
  3e38,
  -1e308,
  infinity,
  -infinity,
  nan,
]

fn expect_powers_like_std<T: Real>(y: T) {
  xs = odd_numbers.map(x => T(x))
  for version in versions<T>(:power(y)) {
    for i, found in version.map(xs) {
      expected = xs[i].pow(y)
      if expected.is_finite() and expected != 0.0 and expected.abs() != 1.0 {
        expect found != 0.0 and version.survey_of([xs[i]]).max_error() <= version.max_error
      } else {
        expect is_same([found], [expected])
      }
    }
  }
}

test "powers have C's special values, for every pair of odd numbers" {
  for y in odd_numbers {
    expect_powers_like_std(y)
    expect_powers_like_std(F32(y))
  }
}

fn expect_exact_powers<T: Real>(x: T) {
  for version in pair_versions<T>() {
    expect version.map([x, x, 1.0], [0.0, -0.0, x]) == [1.0, 1.0, 1.0]
  }
}

test "any number to the power 0 is 1, and so is 1 to any power" (bits: u64, x: F64) {
  expect_exact_powers(x)
  expect_exact_powers(F64.from_bits(bits))
  expect_exact_powers(F32.from_bits(u32.wrap(bits)))
}

fn expect_negative_base_mirrored<T: Real>(size: T, whole: Int) {
  if not (0.0 < size < T.infinity()) { return }
  for version in pair_versions<T>() {
    found = version.map([size, -size, -size], [T(whole), T(whole), T(whole) + 0.25])
    expected = if whole % 2 == 0 { found[0] } else { -found[0] }
    expect is_same(found[1..], [expected, T.nan()])
  }
}

test "a negative base only has whole powers, whose sign alternates" (
  bits: u64,
  size: F64,
  whole: i16,
) {
  expect_negative_base_mirrored(size.abs(), whole)
  expect_negative_base_mirrored(F64.from_bits(bits).abs(), whole)
  expect_negative_base_mirrored(F32.from_bits(u32.wrap(bits)).abs(), whole)
}

test "a base near 1 keeps its accuracy under a huge exponent" {
  growth = choose<F64>(:power(3e18), 1e-15)
  expect growth.survey_of([1.0000000000000002, 0.9999999999999999]).max_error() < 2e-16
}

fn expect_pairs_match_powers<T: Real>(picks: [(u8, u8)]) {
  bases = picks.map(pick => number_for<T>(pick.0))
  exponents = picks.map(pick => number_for<T>(pick.1))
  for version in pair_versions<T>() {
    alone = List.filled_by(picks.size, i => {
      choose<T>(:power(exponents[i]), version.max_error).map([bases[i]])[0]
    })

    expect is_same(version.map(bases, exponents), alone)
  }
}

test "a pair's power is the same in any list as it is alone" (picks: [(u8, u8); 50], size: u8) {
  expect_pairs_match_powers<F64>(picks[..Int(size) % 51])
  expect_pairs_match_powers<F32>(picks[..Int(size) % 51])
}

// Overflow. At every level, a power is infinite exactly when the best level's is.

fn expect_overflow_within_margin<T: Real>(exponent: T) {
  edge = F64(T.max_value()).pow(1.0 / F64(exponent))
  best = versions<T>(:power(exponent))[T.best_level]
  for version in versions<T>(:power(exponent)) {
    // These powers are off the largest float by twice that error, and by what rounds the base.
    step = (2.0 * best.max_error + 2000.0 * F64(T.epsilon())) / F64(exponent)
    found = version.map([T(edge * (1.0 - step)), T(edge * (1.0 + step))])
    expect found[0].is_finite() and found[1] == T.infinity()
  }
}

test "a power overflows where the true answer does, give or take the best level's error" {
  exponent = each(1.5, 2.0, 2.2, 255.0, -1.0, -3.0, -255.0)
  expect_overflow_within_margin(exponent)
  expect_overflow_within_margin(F32(exponent))
}

fn expect_power<T: Real>(base: T, exponent: T, answer: F64) {
  for i, version in versions<T>(:power(exponent)) {
    found = version.map([base])
    if answer.is_finite() {
      expect (F64(found[0]) - answer).abs() <= version.max_error * answer.abs()
    } else {
      expect F64(found[0]) == answer
    }

    expect is_same(pair_versions<T>()[i].map([base], [exponent]), found)
  }
}

test "the largest float to the power of 1 is finite" {
  sign = each(1.0, -1.0)
  expect_power(sign * F64.max_value(), 1.0, sign * F64.max_value())
  expect_power(F32(sign) * F32.max_value(), 1.0, sign * F64(F32.max_value()))
}

test "a power doesn't overflow early" {
  expect_power(1.4154101366475254, 2043.0, 1.7887186782035553e308)
}

test "a power doesn't overflow late" {
  expect_power(1.4123110753725272, 2056.0, infinity)
  expect_power(2.0, 1024.0, infinity)
}

// Returns bases and exponents whose powers miss the largest float, on either side, by anything from
// a few percent to its last digit. A base may be negative, subnormal or near 1.
fn pairs_near_overflow<T: Real>(edit rng: Rng) -> List<(T, T)> {
  log2_of_max = F64(T.max_value()).log2()
  List.filled_by(40, _ => {
    miss = (2.0 * rng.float() - 1.0).ldexp(-3 - rng.below(if rng.chance(0.5) { 10 } else { 50 }))
    if rng.chance(0.5) {
      base = inputs.any_number<T>(edit rng).abs()
      return (base, T((log2_of_max + miss) / F64(base).log2()))
    }

    whole = F64((1 + rng.below(1 << rng.below(13))) * if rng.chance(0.5) { 1 } else { -1 })
    base = T(((log2_of_max + miss) / whole).exp2())
    (if rng.chance(0.5) { base } else { -base }, T(whole))
  })
}

fn infinities_in<T: Real>(results: [T]) -> List<T> {
  results.map(result => if result.abs() == T.infinity() { result } else { T(0) })
}

fn expect_overflow_as_at_best<T: Real>(edit rng: Rng) {
  pairs = pairs_near_overflow<T>(edit rng)
  (bases, exponents) = (pairs.map(pair => pair.0), pairs.map(pair => pair.1))
  best = pair_versions<T>().last() else panic("there are no versions")
  for i, version in pair_versions<T>() {
    found = version.map(bases, exponents)
    expect infinities_in(found) == infinities_in(best.map(bases, exponents))
    for k, (base, exponent) in pairs {
      finding = versions<T>(:power(exponent))[i].survey_of([base]).worst[0]
      expect is_same([finding.result], [found[k]]) and finding.error <= version.max_error
    }
  }
}

test "near overflow, every level has the best one's infinities, and keeps its promise" (seed: Int) {
  var rng = random.new(seed)
  expect_overflow_as_at_best<F64>(edit rng)
  expect_overflow_as_at_best<F32>(edit rng)
}

test "a level keeps its own result near overflow, unless it would be on the wrong side" {
  bases = [1.4154101366475254, nan, -1.4154101366475254, 0.0, 2.0, 1.0]
  (best, fair) = (1.7887186782035552e308, 1.7887514964080532e308)
  (level, power) = each((Level.rough, best), (Level.fair, fair), (Level.double, best))
  version = versions<F64>(:power(2043.0))[Int(level)]
  expect is_same(version.map(bases), [power, nan, -power, 0.0, infinity, 1.0])
}
