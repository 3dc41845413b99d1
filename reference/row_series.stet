// The true answers for a row of scores.
part of series

// A row's exponentials are added up times 2 to this power, so that tiny ones keep their digits.
const lift = 500

pub fn softmax(scores: [F64]) -> List<Exact> {
  log_softmax(scores).map(log => match log {
    :scaled(value, exponent) if log.rounded() > -out_of_range => {
      exp_of_product(1.0, value.scaled(exponent))
    }
    else => exp(log.rounded())
  })
}

pub fn log_softmax(scores: [F64]) -> List<Exact> {
  top = scores.max() else return []
  if top == F64.infinity() and scores.count(score => score == top) == 1 {
    return scores.map(score => if score == top { Exact.special(0.0) } else { infinity.negated() })
  }

  if not top.is_finite() { return scores.map(_ => nan) }
  excess = lifted_excess(scores, top)
  scores.map(score => log_probability(score, top, excess))
}

pub fn log_sum_exp(scores: [F64]) -> Exact {
  top = scores.max() else return infinity.negated()
  if not top.is_finite() { return :special(top) }
  Exact.of(Wide(top).plus(lifted_excess(scores, top).scaled(-lift)))
}

// Returns how far the log-sum-exp is above the top score, times 2^lift.
fn lifted_excess(scores: [F64], top: F64) -> Wide {
  top_at = scores.find(top)
  var lifted = Wide(0.0)
  for at, score in scores {
    if at == top_at or score - top < -out_of_range { continue }
    (value, exponent) = wide_exp(exact_sum(score, -top))
    lifted = lifted.plus(value.scaled(exponent + lift))
  }

  others = lifted.scaled(-lift)
  if others.high < negligible { return lifted }
  (if others.high < 1.0 { ln_near_one(others) } else { wide_ln(one.plus(others)) }).scaled(lift)
}

fn log_probability(score: F64, top: F64, excess: Wide) -> Exact {
  if not score.is_finite() { return :special(score) }
  if score == top {
    return if excess.high == 0.0 { :special(0.0) } else { :scaled(excess.negated(), -lift) }
  }

  // Both parts are scaled down if the gap is large, since it may be too large for a float.
  (gap, exponent) = difference(score, top)
  unit = max(exponent, 0)
  :scaled(gap.scaled(exponent - unit).minus(excess.scaled(-lift - unit)), unit)
}
