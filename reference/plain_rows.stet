// What each version gives for one row of scores.
part of plain

pub fn row_results<T: Real>(function: RowFunction, level: Level, scores: [T]) -> List<T> {
  top = scores.max() else -T.infinity()
  if function is :log_sum_exp { return [log_sum_exp(level, scores, top)] }
  if top == T.infinity() and scores.count(score => score == top) == 1 {
    chances = scores.map(score => if score == top { T(1) } else { T(0) })
    return if function is :softmax { chances } else { chances.map(chance => chance.ln()) }
  }

  if not top.is_finite() { return scores.map(_ => T.nan()) }
  if function is :log_softmax { return log_softmax(level, scores, top) }
  scale = T(1.0 / total(level, scores, top))
  scores.map(score => weight(level, score, top) * scale)
}

fn log_sum_exp<T: Real>(level: Level, scores: [T], top: T) -> T {
  if not top.is_finite() { return top }
  sum = total(level, scores, top).ldexp(-60)
  if sum == 1.0 { return top }
  (exponent, f) = split(sum)
  T(exponent.mul_add(ln2, F64(top)) + exponent.mul_add(ln2_low<F64>(), ln_near_one(level, f)))
}

fn log_softmax<T: Real>(level: Level, scores: [T], top: T) -> List<T> {
  lower = scores.filter(score => -T.infinity() < score < top)
  var others = F64(scores.count(score => score == top) - 1)
  if lower.max() is some(runner_up) {
    lifted = total(level, lower, runner_up) * lifted_exp(level, F64(runner_up), F64(top))
    others += lifted.ldexp(-120)
  }

  excess = T(log1p(level, others))
  scores.map(score => (score - top) - excess)
}

// Returns e^(score - top) * 2^60.
fn lifted_exp<T: Real>(level: Level, score: T, top: T) -> T {
  (gap, lost) = if score.abs() > top.abs() {
    exact_sum(score, -top)
  } else {
    exact_sum(-top, score)
  }

  (k, r) = reduce(gap, false)
  expand(level, k + 60.0, if is_best<T>(level) { r + k.mul_add(-ln2_low<T>(), lost) } else { r })
}

fn weight<T: Real>(level: Level, score: T, top: T) -> T {
  if score - top <= -(safe_exponent<T>() + 60.0) * ln2 { return 0.0 }
  lifted_exp(level, score, top)
}

// Adds up the scores' weights, in whole units of 2^10 and 2^-41.
fn total<T: Real>(level: Level, scores: [T], top: T) -> F64 {
  var coarse: i128 = 0, fine: i128 = 0
  for score in scores {
    units = F64(weight(level, score, top)).ldexp(-10)
    whole = units.round_half_even()
    coarse += Int(whole)
    fine += Int((units - whole).ldexp(51).round_half_even())
  }

  F64(coarse).ldexp(10) + F64(fine).ldexp(-41)
}
