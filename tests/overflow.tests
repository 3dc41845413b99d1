// At every level, a power is infinite exactly when the best level's is.
import listmath { Real, pair_versions, versions }
import ./helpers { infinity, is_same }

fn expect_power<T: Real>(base: T, exponent: T, answer: F64) {
  for i, version in versions<T>(:power(exponent)) {
    found = version.map([base])
    if answer.is_finite() {
      expect (F64(found[0]) - answer).abs() <= version.max_error * answer.abs()
    } else {
      expect F64(found[0]) == answer
    }

    expect is_same(pair_versions<T>()[i].map([base], [exponent]), found)
  }
}

test "the largest float to the power of 1 is finite" {
  sign = each(1.0, -1.0)
  expect_power(sign * F64.max_value(), 1.0, sign * F64.max_value())
  expect_power(F32(sign) * F32.max_value(), 1.0, sign * F64(F32.max_value()))
}

test "a power doesn't overflow early" {
  expect_power(1.4154101366475254, 2043.0, 1.7887186782035553e308)
}

test "a power doesn't overflow late" {
  expect_power(1.4123110753725272, 2056.0, infinity)
  expect_power(2.0, 1024.0, infinity)
}
