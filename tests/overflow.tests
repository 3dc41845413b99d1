// At every level, a power is infinite exactly when the best level's is.
import listmath { Real, pair_versions, versions }
import random { Rng }
import /reference/inputs
import ./helpers { infinity, is_same }

fn expect_power<T: Real>(base: T, exponent: T, answer: F64) {
  for i, version in versions<T>(:power(exponent)) {
    found = version.map([base])
    if answer.is_finite() {
      expect (F64(found[0]) - answer).abs() <= version.max_error * answer.abs()
    } else {
      expect F64(found[0]) == answer
    }

    expect is_same(pair_versions<T>()[i].map([base], [exponent]), found)
  }
}

test "the largest float to the power of 1 is finite" {
  sign = each(1.0, -1.0)
  expect_power(sign * F64.max_value(), 1.0, sign * F64.max_value())
  expect_power(F32(sign) * F32.max_value(), 1.0, sign * F64(F32.max_value()))
}

test "a power doesn't overflow early" {
  expect_power(1.4154101366475254, 2043.0, 1.7887186782035553e308)
}

test "a power doesn't overflow late" {
  expect_power(1.4123110753725272, 2056.0, infinity)
  expect_power(2.0, 1024.0, infinity)
}

// Returns bases and exponents whose powers miss the largest float, on either side, by anything from
// a few percent to its last digit. A base may be negative, subnormal or near 1.
fn pairs_near_overflow<T: Real>(edit rng: Rng) -> List<(T, T)> {
  log2_of_max = F64(T.max_value()).log2()
  List.filled_by(40, _ => {
    miss = (2.0 * rng.float() - 1.0).ldexp(-3 - rng.below(if rng.chance(0.5) { 10 } else { 50 }))
    if rng.chance(0.5) {
      base = inputs.any_number<T>(edit rng).abs()
      return (base, T((log2_of_max + miss) / F64(base).log2()))
    }

    whole = F64((1 + rng.below(1 << rng.below(13))) * if rng.chance(0.5) { 1 } else { -1 })
    base = T(((log2_of_max + miss) / whole).exp2())
    (if rng.chance(0.5) { base } else { -base }, T(whole))
  })
}

fn infinities_in<T: Real>(results: [T]) -> List<T> {
  results.map(result => if result.abs() == T.infinity() { result } else { T(0) })
}

fn expect_overflow_as_at_best<T: Real>(edit rng: Rng) {
  pairs = pairs_near_overflow<T>(edit rng)
  (bases, exponents) = (pairs.map(pair => pair.0), pairs.map(pair => pair.1))
  best = pair_versions<T>().last() else panic("there are no versions")
  for i, version in pair_versions<T>() {
    found = version.map(bases, exponents)
    expect infinities_in(found) == infinities_in(best.map(bases, exponents))
    for k, (base, exponent) in pairs {
      finding = versions<T>(:power(exponent))[i].survey_of([base]).worst[0]
      expect is_same([finding.result], [found[k]]) and finding.error <= version.max_error
    }
  }
}

test "near overflow, every level has the best one's infinities, and keeps its promise" (seed: Int) {
  var rng = random.new(seed)
  expect_overflow_as_at_best<F64>(edit rng)
  expect_overflow_as_at_best<F32>(edit rng)
}
