// What each version gives for one row of scores.
part of plain

pub fn row_results<T: Real>(version: RowVersion<T>, scores: [T]) -> List<T> {
  (function, level, temperature) = (version.function, version.level, version.temperature)
  top = scores.max() else -T.infinity()
  if function is :log_sum_exp { return [log_sum_exp(level, temperature, scores, top)] }
  if top == T.infinity() and scores.count(score => score == top) == 1 {
    chances = scores.map(score => if score == top { T(1) } else { T(0) })
    return if function is :softmax { chances } else { chances.map(chance => chance.ln()) }
  }

  if not top.is_finite() { return scores.map(_ => T.nan()) }
  if function is :log_softmax { return log_softmax(level, temperature, scores, top) }
  scale = T(1.0 / total(level, temperature, scores, top))
  scores.map(score => weight(level, temperature, score, top) * scale)
}

fn log_sum_exp<T: Real>(level: Level, temperature: T, scores: [T], top: T) -> T {
  if not top.is_finite() { return top }
  if scores.count(score => score != -T.infinity()) == 1 { return top / temperature }
  sum = log_of_total(level, temperature, scores, top)
  if top < 0.0 or sum >= 1.0 { return sum }
  finer = Level.all.get(Int(level) + 1) else level
  T(F64(top) / F64(temperature) + excess_over(level, finer, temperature, scores, top))
}

fn log_of_total<T: Real>(level: Level, temperature: T, scores: [T], top: T) -> T {
  sum = total(level, temperature, scores, top).ldexp(-60)
  if sum == 1.0 or not (top / temperature).is_finite() { return top / temperature }
  (exponent, f) = split(sum)
  (start, lost) = long_gap(F64(temperature), F64(top), 0.0)
  T(exponent.mul_add(ln2, start) + exponent.mul_add(ln2_low<F64>(), ln_near_one(level, f)) + lost)
}

fn log_softmax<T: Real>(level: Level, temperature: T, scores: [T], top: T) -> List<T> {
  excess = T(excess_over(level, level, temperature, scores, top))
  scores.map(score => long_gap(temperature, score, top).0 - excess)
}

// Returns how far the log-sum-exp is above the top score over the temperature. What's worked out
// once for the row is at row_level.
fn excess_over<T: Real>(
  level: Level,
  row_level: Level,
  temperature: T,
  scores: [T],
  top: T,
) -> F64 {
  lower = scores.filter(score => -T.infinity() < score < top)
  var others = F64(scores.count(score => score == top) - 1)
  if lower.max() is some(runner_up) {
    lifted = total(level, temperature, lower, runner_up)
      * lifted_exp(row_level, F64(temperature), F64(runner_up), F64(top))
    others += lifted.ldexp(-120)
  }

  log1p(row_level, others)
}

// Returns the powers of two that a temperature is scaled by, before and after a subtraction.
fn scales_for<T: Real>(temperature: T) -> (T, T) {
  if temperature > two_to(T(60)) { return (two_to(T(-60)), 1.0) }
  if temperature > 1.0 { return (0.5, 1.0) }
  if temperature < two_to(T(-60)) { (1.0, two_to(T(60))) } else { (1.0, 1.0) }
}

// Returns two floats whose sum is (score - top) / temperature.
fn long_gap<T: Real>(temperature: T, score: T, top: T) -> (T, T) {
  (before, after) = scales_for(temperature)
  (gap, lost) = if score.abs() > top.abs() {
    exact_sum(score * before, -top * before)
  } else {
    exact_sum(-top * before, score * before)
  }

  if temperature == 1.0 { return (gap, lost) }
  divisor = temperature * before * after
  inverse = 1.0 / divisor
  inverse_low = (-divisor).mul_add(inverse, 1.0) * inverse
  if not (gap * after * (inverse / 2.0)).is_finite() { return (-T.infinity(), 0.0) }
  low = (gap * after).mul_add(inverse_low, lost * after * inverse)
  high = (gap * after).mul_add(inverse, low)
  (high, (gap * after).mul_add(inverse, -high) + low)
}

// The same for a weight, where all but the best two levels take a short cut.
fn gap_for_weight<T: Real>(level: Level, temperature: T, score: T, top: T) -> (T, T) {
  if Int(level) >= if T.float_bits() == 64 { 3 } else { 1 } {
    return long_gap(temperature, score, top)
  }

  (before, after) = scales_for(temperature)
  ((score * before - top * before) * after * (1.0 / (temperature * before * after)), 0.0)
}

// Returns e^((score - top) / temperature) * 2^60.
fn lifted_exp<T: Real>(level: Level, temperature: T, score: T, top: T) -> T {
  (gap, lost) = gap_for_weight(level, temperature, score, top)
  (k, r) = reduce(gap, false)
  expand(level, k + 60.0, if is_best<T>(level) { r + k.mul_add(-ln2_low<T>(), lost) } else { r })
}

fn weight<T: Real>(level: Level, temperature: T, score: T, top: T) -> T {
  gap = gap_for_weight(level, temperature, score, top).0
  if gap <= -(safe_exponent<T>() + 60.0) * ln2 { return 0.0 }
  lifted_exp(level, temperature, score, top)
}

// Adds up the scores' weights, in whole units of 2^10 and 2^-41.
fn total<T: Real>(level: Level, temperature: T, scores: [T], top: T) -> F64 {
  var coarse: i128 = 0, fine: i128 = 0
  for score in scores {
    units = F64(weight(level, temperature, score, top)).ldexp(-10)
    whole = units.round_half_even()
    coarse += Int(whole)
    fine += Int((units - whole).ldexp(51).round_half_even())
  }

  F64(coarse).ldexp(10) + F64(fine).ldexp(-41)
}
