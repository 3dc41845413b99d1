test "an error is printed with three digits" {
  expect [1.2301e-16, 0.5, 9.9901e-3, F64.infinity()].map(three_digits)
    == ["1.24e-16", "5.00e-1", "1.00e-2", "Infinity"]
}

test "a printed error is never too small, nor more than 1% too large" (bits: u64, digits: u16) {
  for error in [F64.from_bits(bits % F64(1e300).bits()), F64(digits) * 1e-18] {
    printed = try three_digits(error).to_float()
    expect error <= printed <= 1.01 * error
  }
}
