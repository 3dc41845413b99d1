// exp, exp2 and expm1.
import listmath { versions }
import /reference/series
import ./helpers { expect_exactly, infinity, nan }

test "exp is within its error" (n: i16) {
  for version in versions<F64>(:exp) {
    x = F64(n) / 43.0
    expect series.exp(x).error_of(version.map([x])[0]) <= version.max_error
  }

  for version in versions<F32>(:exp) {
    x = F32(n) / 301.0
    expect series.exp(x).error_of(version.map([x])[0]) <= version.max_error
  }
}

test "exp of special values" {
  expect_exactly(
    :exp,
    :exp,
    [0.0, -0.0, 1e-30, 710.0, 1e30, infinity, -746.0, -1e30, -infinity, nan],
    [1.0, 1.0, 1.0, infinity, infinity, infinity, 0.0, 0.0, 0.0, nan],
  )
}

test "at every level, exp and expm1 overflow exactly where the true answer does" {
  for version in versions<F64>(:exp) + versions<F64>(:expm1) {
    expect version.map([709.782712893384, 709.7827128933841]).map(y => y.is_finite())
      == [true, false]
  }

  for version in versions<F32>(:exp) + versions<F32>(:expm1) {
    expect version.map([88.72283, 88.72284]).map(y => y.is_finite()) == [true, false]
  }
}

test "at every level, exp2 overflows exactly where the true answer does" {
  for version in versions<F64>(:exp2) {
    expect version.map([1023.9999999999999, 1024.0]).map(y => y.is_finite()) == [true, false]
  }

  for version in versions<F32>(:exp2) {
    expect version.map([127.99999, 128.0]).map(y => y.is_finite()) == [true, false]
  }
}

test "at every level, exp fades through the subnormal numbers" {
  for version in versions<F64>(:exp) { expect version.map([-744.0, -745.0]) == [1e-323, 5e-324] }
  for version in versions<F32>(:exp) { expect version.map([-102.5, -103.5]) == [3e-45, 1e-45] }
}

test "exp2 of an integer is exact at every level" {
  for version in versions<F64>(:exp2) {
    expect version.map(List.filled_by(2120, n => F64(n - 1090)))
      == List.filled_by(2120, n => F64(1).ldexp(n - 1090))
  }

  for version in versions<F32>(:exp2) {
    expect version.map(List.filled_by(300, n => F32(n - 160)))
      == List.filled_by(300, n => F32(1).ldexp(n - 160))
  }
}

test "exp2 and expm1 of special values" {
  xs = [0.0, -0.0, 1e-30, -1e-30, 1024.0, infinity, -1e30, -infinity, nan]
  expect_exactly(:exp2, :exp2, xs, [1.0, 1.0, 1.0, 1.0, infinity, infinity, 0.0, 0.0, nan])
  expect_exactly(:expm1, :expm1, xs, [
    0.0,
    -0.0,
    1e-30,
    -1e-30,
    infinity,
    infinity,
    -1.0,
    -1.0,
    nan,
  ])
}
