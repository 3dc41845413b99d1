// What the kernels need to know about F64 and F32, so that each is written once for both.

// The accuracy levels. A kernel takes one as a size parameter, so each gets its own machine code.
pub const rough = 0
pub const fair = 1
pub const single = 2
pub const fine = 3
pub const double = 4

pub const ln2 = 0.6931471805599453
pub const log2_e = 1.4426950408889634

// The bits of sqrt(1/2).
const f64_root_half: u64 = 0x3fe6_a09e_667f_3bcd
const f32_root_half: u32 = 0x3f35_04f3

// The number 2^exponent * (1 + f), where 1 + f is between sqrt(1/2) and sqrt(2).
pub data Split<T: Float> { exponent: T, f: T }

pub trait Real: Float + Ordered {
  // The level that uses all of the type's digits.
  const best_level: Int

  // How many numbers make a vector of 64 bytes, which is one register with AVX-512.
  const lane_count: Int

  // What's lost when ln2 is rounded to the type.
  const ln2_low: Self

  // 2 to this power, or to minus this power, is a normal float with a little room to spare.
  const safe_exponent: Self

  // 2 to this power is just too large for the type.
  const overflow_exponent: Self

  // Adding this rounds a small number to an integer k, and leaves the exponent field of 2^k in the
  // sum's lowest bits.
  const rounder: Self

  // Returns 2^k, given k + rounder. It's nonsense unless 2^k is a normal float. Its lower limit is
  // there for the same reason as without_nan's.
  two_to(rounded: Self) -> Self uses nothing

  // Splits x with no rounding. It's nonsense unless x is a positive normal float.
  //
  // Subtracting the bits of sqrt(1/2) leaves the exponent in the top bits.
  split(x: Self) -> Split<Self> uses nothing

  // Returns 2 to minus the exponent of x's split. It's nonsense unless both are normal floats.
  split_scale(x: Self) -> Self uses nothing

  // Whether x is negative or -0.
  has_minus_sign(x: Self) -> Bool uses nothing

  // Like ==, but it tells 0 from -0.
  has_same_bits(a: Self, b: Self) -> Bool uses nothing

  // Returns x's bits, which are the same for every NaN.
  bits_of(x: Self) -> u64 uses nothing
}

pub F64 is Real {
  best_level = double
  lane_count = 8
  ln2_low = 2.3190468138462996e-17
  safe_exponent = 1020.0
  overflow_exponent = 1024.0
  rounder = F64((3 << 51) + 1023)

  inline fn two_to(rounded: F64) -> F64 {
    F64.from_bits(rounded.max_ignoring_nan(F64(3 << 51)).bits() <<% 52)
  }

  inline fn split(x: F64) -> Split<F64> {
    shifted = x.bits() -% f64_root_half
    Split {
      exponent: F64(Int.wrap(shifted) >> 52),
      f: F64.from_bits((shifted & ((1 << 52) - 1)) +% f64_root_half) - 1.0,
    }
  }

  inline fn split_scale(x: F64) -> F64 {
    F64.from_bits((1023 << 52) -% ((x.bits() -% f64_root_half) & (0xfff << 52)))
  }

  inline fn has_minus_sign(x: F64) -> Bool { Int.wrap(x.bits()) < 0 }
  inline fn has_same_bits(a: F64, b: F64) -> Bool { a.bits() == b.bits() }
  inline fn bits_of(x: F64) -> u64 { x.bits() }
}

pub F32 is Real {
  best_level = single
  lane_count = 16
  ln2_low = -1.9046542e-9
  safe_exponent = 124.0
  overflow_exponent = 128.0
  rounder = F32((3 << 22) + 127)

  inline fn two_to(rounded: F32) -> F32 {
    F32.from_bits(rounded.max_ignoring_nan(F32(3 << 22)).bits() <<% 23)
  }

  inline fn split(x: F32) -> Split<F32> {
    shifted = x.bits() -% f32_root_half
    Split {
      exponent: F32(i32.wrap(shifted) >> 23),
      f: F32.from_bits((shifted & ((1 << 23) - 1)) +% f32_root_half) - 1.0,
    }
  }

  inline fn split_scale(x: F32) -> F32 {
    F32.from_bits((127 << 23) -% ((x.bits() -% f32_root_half) & (0x1ff << 23)))
  }

  inline fn has_minus_sign(x: F32) -> Bool { i32.wrap(x.bits()) < 0 }
  inline fn has_same_bits(a: F32, b: F32) -> Bool { a.bits() == b.bits() }
  inline fn bits_of(x: F32) -> u64 { u64(x.bits()) }
}

// Turns NaN, and any number below -1, into -1. The bits of a float that may be NaN cost two
// instructions, and this costs one.
pub inline fn without_nan<T: Real>(x: T) -> T { x.max_ignoring_nan(-1.0) }

// Evaluates a polynomial by Horner's rule.
pub inline fn polynomial<T: Real, n>(x: T, coefficients: [F64; n]) -> T {
  require n > 0

  var sum = T(coefficients[n - 1])
  for i in reverse 0..n - 1 { sum = sum.mul_add(x, T(coefficients[i])) }
  sum
}
