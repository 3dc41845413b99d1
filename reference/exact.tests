const infinity = F64.infinity()

test "an error is relative to the true answer, and sees past an F64's digits" {
  expect Exact.of(Wide(8.0)).error_of(9.0) == 0.125
  expect Exact.of(Wide(-8.0)).error_of(F32(-7.0)) == 0.125
  expect Exact.of(Wide { high: 1.0, low: 1e-20 }).error_of(1.0) == 1e-20
  expect Exact.scaled(Wide { high: 1.0, low: 1e-20 }, -1020).error_of(F64(1).ldexp(-1020)) == 1e-20
}

test "below the smallest normal float, an error is relative to that float" {
  expect Exact.scaled(Wide(1.0), -1025).error_of(0.0) == 0.125
  expect Exact.scaled(Wide(1.0), -129).error_of(F32(0.0)) == 0.125
}

test "an infinity is right only for an answer that's too large" {
  expect Exact.scaled(Wide(1.0), 1024).error_of(infinity) == 0.0
  expect Exact.scaled(Wide(-1.0), 128).error_of(-F32.infinity()) == 0.0
  expect Exact.scaled(Wide(1.0), 1023).error_of(infinity) > 0.99
  expect Exact.scaled(Wide(1.0), 1025).error_of(F64.max_value()) >= 0.5
}

test "a wrong sign, a wrong NaN and a missed special value are infinite errors" {
  expect Exact.of(Wide(1e-320)).error_of(-1e-320) == infinity
  expect Exact.of(Wide(1.0)).error_of(F64.nan()) == infinity
  expect Exact.special(F64.nan()).error_of(1.0) == infinity
  expect Exact.special(0.0).error_of(-0.0) == infinity
  expect Exact.special(infinity).error_of(F64.max_value()) == infinity
  expect Exact.special(F64.nan()).error_of(F32.nan()) == 0.0
}

test "an answer that the series have lost is an infinite error" {
  expect Exact.of(Wide { high: 1.0, low: F64.nan() }).error_of(1.0) == infinity
  expect Exact.of(Wide(infinity)).error_of(1.0) == infinity
}

test "no error is NaN or negative, so none can hide from a comparison" (
  result: F64,
  exponent: i16,
) {
  expect Exact.scaled(Wide(1.5), exponent).error_of(result) >= 0.0
}

test "a mixed error is absolute between -1 and 1, and relative elsewhere" {
  expect Exact.of(Wide(0.25)).mixed_error_of(-0.25) == 0.5
  expect Exact.scaled(Wide { high: 1.0, low: 1e-20 }, -1).mixed_error_of(F32(0.5)) == 5e-21
  expect Exact.special(0.0).mixed_error_of(-0.125) == 0.125
  expect Exact.of(Wide(-8.0)).mixed_error_of(-9.0) == 0.125
  expect Exact.of(Wide(0.25)).mixed_error_of(F64.nan()) == infinity
  expect Exact.special(F64.nan()).mixed_error_of(0.0) == infinity
}
