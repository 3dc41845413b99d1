import random
import /reference/wide { Wide }

fn total_of(shares: [F64]) -> F64 {
  total_weight(shares, share => share * full_weight) / full_weight
}

test "full weights are counted exactly, across blocks" {
  size = each(0, 1, block_size - 1, block_size, block_size + 1, 10 * block_size)
  expect total_of(List.filled(size, 1.0)) == F64(size)
}

test "weights that a float's sum would lose still add up" {
  shares = [1.0].list() + List.filled(1 << 16, F64(1).ldexp(-66))
  expect shares.sum() == 1.0
  expect total_of(shares) == 1.0 + F64(1).ldexp(-50)
}

test "a weight is rounded by at most 2^-102 of a full one" (seed: Int, depth: u8) {
  var rng = random.new(seed)
  weight = (rng.float() * full_weight).ldexp(-Int(depth) / 2)
  units = units_of(weight)
  lost = (weight - F64(units.coarse) * coarse_unit) - F64(units.fine) * fine_unit
  expect lost.abs() <= full_weight.ldexp(-102)
}

test "a total is right to its last digit, in any order and among zeros" (seed: Int, size: u8) {
  var rng = random.new(seed), truth = Wide(0.0)
  shares = [1.0].list() + List.filled_by(20 * Int(size), _ => rng.float().ldexp(-rng.below(70)))
  for share in shares { truth = truth.plus(Wide(share)) }
  expect (total_of(shares) - truth.high).abs() <= F64.epsilon() * truth.high

  var mixed = shares + List.filled(rng.below(3000), 0.0)
  rng.shuffle(edit mixed)
  expect total_of(mixed) == total_of(shares)
}

test "a lane's total is the one that its weights get in a list" (seed: Int, size: u8) {
  var rng = random.new(seed)
  columns = List.filled_by(Int(size), _ => [rng.float(), rng.float().ldexp(-rng.below(110))])
  totals = lane_totals(columns, (share, _) => share * full_weight)
  for k in 0..2 {
    expect totals[k] / full_weight == total_of(columns.map(column => column[k]))
  }
}
