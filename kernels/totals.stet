// Adds up weights so that their order makes no difference, and nor do any zeros among them.
//
// Each weight is rounded to a whole number of tiny units, and those are added exactly, as integers.
// The rounding is at most 2^-102 of a full weight. So if one weight is full, even the longest list,
// of 2^48, loses less than an F64's last digit. The units can't depend on the list's length, or
// padding would change the total.
import ./real { Real }
import ./vectors { each_lane }

// Weights run from 0 to 2^60, and not to 1, so that those of subnormal probabilities are normal.
pub const weight_exponent = 60
pub const full_weight = F64(1 << weight_exponent)

const coarse_unit = full_weight / F64(1 << 50)
const fine_unit = coarse_unit / F64(1 << 51)

// The units of this many weights fit in an Int.
const block_size = 2048

// A weight, or a sum of some. fine is what's left over from coarse, and may be negative.
pub data Units { coarse: Int, fine: Int }

// Adding a rounder rounds a number to whole units, and leaves their count in the sum's lowest bits.
pub inline fn units_of<T: Real>(weight: T) -> Units {
  coarse_rounder = F64(3 << 51) * coarse_unit
  fine_rounder = F64(3 << 51) * fine_unit
  rounded = F64(weight) + coarse_rounder
  rest = F64(weight) - (rounded - coarse_rounder)
  Units { coarse: count_in(rounded), fine: count_in(rest + fine_rounder) }
}

inline fn count_in(rounded: F64) -> Int { Int(rounded.bits() & ((1 << 52) - 1)) - (1 << 51) }

// The total of some weights. It's made from two sums of integers, so it has no order.
pub spec fn exact_total<T: Real>(weights: [T]) -> F64 {
  opaque
  as_float(coarse_sum(weights)).mul_add(coarse_unit, as_float(fine_sum(weights)) * fine_unit)
}

// A proof's lists have no limit, so its sums may be too large to convert. A real list's never are.
pub spec fn as_float(sum: Int) -> F64 {
  if i128.min_value() <= sum <= i128.max_value() { F64(i128(sum)) } else { F64.nan() }
}

spec fn coarse_sum<T: Real>(weights: [T]) -> Int { weights.sum(weight => units_of(weight).coarse) }
spec fn fine_sum<T: Real>(weights: [T]) -> Int { weights.sum(weight => units_of(weight).fine) }

pub inline fn total_weight<T: Real>(xs: [T], weigh: pure fn(T) -> T) -> F64 {
  claim identical(result, exact_total(xs.map(x => weigh(x))))

  var coarse: i128 = 0, fine: i128 = 0
  for start in 0..xs.size by block_size {
    invariant coarse == coarse_sum(xs[..min(start, xs.size)].map(x => weigh(x)))
    invariant fine == fine_sum(xs[..min(start, xs.size)].map(x => weigh(x)))

    units = block_units(xs[start..min(start + block_size, xs.size)], weigh)
    coarse += units.coarse
    fine += units.fine
  }

  F64(coarse).mul_add(coarse_unit, F64(fine) * fine_unit)
}

inline fn block_units<T: Real>(xs: [T], weigh: pure fn(T) -> T) -> Units {
  require xs.size <= block_size

  claim result.coarse == coarse_sum(xs.map(x => weigh(x)))
  claim result.fine == fine_sum(xs.map(x => weigh(x)))

  var coarse = 0, fine = 0
  for x in xs {
    units = units_of(weigh(x))
    coarse += units.coarse
    fine += units.fine
  }

  Units { coarse, fine }
}

// Returns the total of each lane. weigh is told which lane a number is in.
pub inline fn lane_totals<T: Real, n>(columns: [[T; n]], weigh: pure fn(T, Int) -> T) -> [F64; n] {
  require columns.size <= block_size

  claim every k in 0..n {
    identical(result[k], exact_total(lane_weights(columns, k, weigh)))
  }

  var coarse = [0; n], fine = [0; n]
  for done, column in columns {
    // These remove the sums' guards, which would keep the loop out of the SIMD lanes.
    invariant every k in 0..n { is_within(coarse[k], fine[k], done) }
    invariant every k in 0..n {
      has_units(lane_weights(columns[..done], k, weigh), coarse[k], fine[k])
    }

    for k in 0..n {
      invariant every j in 0..k { is_within(coarse[j], fine[j], done + 1) }
      invariant every j in k..n { is_within(coarse[j], fine[j], done) }
      invariant every j in 0..k {
        has_units(lane_weights(columns[..done + 1], j, weigh), coarse[j], fine[j])
      }

      invariant every j in k..n {
        has_units(lane_weights(columns[..done], j, weigh), coarse[j], fine[j])
      }

      units = units_of(weigh(column[k], k))
      coarse[k] += units.coarse
      fine[k] += units.fine
    }
  }

  each_lane(k => F64(coarse[k]).mul_add(coarse_unit, F64(fine[k]) * fine_unit))
}

spec fn lane_weights<T: Real, n>(columns: [[T; n]], k: Int, weigh: fn(T, Int) -> T) -> [T] {
  require 0 <= k < n

  columns.map(column => weigh(column[k], k))
}

spec fn has_units<T: Real>(weights: [T], coarse: Int, fine: Int) -> Bool {
  coarse == coarse_sum(weights) and fine == fine_sum(weights)
}

// Whether this many weights could have these units.
spec fn is_within(coarse: Int, fine: Int, weights: Int) -> Bool {
  limit = weights * (1 << 51)
  -limit <= coarse <= limit and -limit <= fine <= limit
}
