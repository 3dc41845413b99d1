test "a sum keeps what an F64 would round away" {
  expect exact_sum(1e-30, 1.0) == Wide { high: 1.0, low: 1e-30 }
  expect Wide(1.0).plus(Wide(1e-30)).minus(Wide(1.0)) == Wide(1e-30)
}

test "the product of two 32-bit numbers is exact" (a: u32, b: u32) {
  product = Wide(F64(a)).times(Wide(F64(b)))
  expect i128(product.high) + i128(product.low) == i128(a) * i128(b)
}

test "division undoes multiplication, to 30 digits" (a: u32, b: u32) {
  third = Wide(F64(a)).over(Wide(3.0))
  factor = Wide(F64(b) + 1.0).over(Wide(7.0))
  expect third.times(factor).over(factor).minus(third).high.abs() <= 1e-30 * third.high
}
