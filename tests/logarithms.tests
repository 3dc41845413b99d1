// ln, log2, log10 and log1p.
import listmath { Real, versions }
import ./helpers { expect_exactly, infinity, is_same, nan }

test "the logarithm of one is exactly zero, in every version" {
  ones = List.filled(each(1, 40), 1.0)
  zeros = ones.map(_ => 0.0)
  expect_exactly(:ln, :ln, ones, zeros)
  expect_exactly(:log2, :log2, ones, zeros)
  expect_exactly(:log10, :log10, ones, zeros)
  expect_exactly(:log1p, :log1p, zeros, zeros)
}

test "logarithms of special values" {
  xs = [0.0, -0.0, infinity, -1e-40, -1.0, -infinity, nan]
  expected = [-infinity, -infinity, infinity, nan, nan, nan, nan]
  expect_exactly(:ln, :ln, xs, expected)
  expect_exactly(:log2, :log2, xs, expected)
  expect_exactly(:log10, :log10, xs, expected)
  expect_exactly(
    :log1p,
    :log1p,
    [-0.0, 1e-40, -1e-30, -1.0, -1.000001, infinity, -infinity, nan],
    [-0.0, 1e-40, -1e-30, -infinity, nan, infinity, nan, nan],
  )
}

test "log1p of a tiny number is that number" {
  for version in versions<F64>(:log1p) {
    expect version.map([1e-158, -1e-158]) == [1e-158, -1e-158]
  }
}

fn expect_tiny_log1p_is_exact<T: Real>(digits: u32) {
  lowest = (T.smallest_normal() * T.epsilon()).frexp().1 - 1
  sizes = List.filled_by(-60 - lowest, i => T((1.0 + F64(digits).ldexp(-32)).ldexp(lowest + i)))
  xs = sizes + sizes.map(size => -size)
  for version in versions<T>(:log1p) { expect is_same(version.map(xs), xs) }
}

test "so is log1p of any number below 2^-60, of either sign" (digits: u32) {
  expect_tiny_log1p_is_exact<F64>(digits)
  expect_tiny_log1p_is_exact<F32>(digits)
}

test "log2 of a power of two is exact at every level, even a subnormal one" {
  for version in versions<F64>(:log2) {
    expect version.map(List.filled_by(2098, n => F64(1).ldexp(n - 1074)))
      == List.filled_by(2098, n => F64(n - 1074))
  }

  for version in versions<F32>(:log2) {
    expect version.map(List.filled_by(277, n => F32(1).ldexp(n - 149)))
      == List.filled_by(277, n => F32(n - 149))
  }
}
