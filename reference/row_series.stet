// The true answers for a row of scores, at a temperature that's finite and above 0.
part of series

// A row's exponentials are added up times 2 to this power, so that tiny ones keep their digits.
const lift = 500

pub fn softmax(scores: [F64], temperature: F64 = 1.0) -> List<Exact> {
  log_softmax(scores, temperature).map(log => match log {
    :scaled(value, exponent) if log.rounded() > -out_of_range => {
      exp_of_product(1.0, value.scaled(exponent))
    }
    else => exp(log.rounded())
  })
}

pub fn log_softmax(scores: [F64], temperature: F64 = 1.0) -> List<Exact> {
  top = scores.max() else return []
  if top == F64.infinity() and scores.count(score => score == top) == 1 {
    return scores.map(score => if score == top { Exact.special(0.0) } else { infinity.negated() })
  }

  if not top.is_finite() { return scores.map(_ => nan) }
  excess = lifted_excess(scores, top, temperature)
  scores.map(score => log_probability(score, top, temperature, excess))
}

pub fn log_sum_exp(scores: [F64], temperature: F64 = 1.0) -> Exact {
  top = scores.max() else return infinity.negated()
  if not top.is_finite() { return :special(top) }
  plus_lifted(gap_over(top, 0.0, temperature), lifted_excess(scores, top, temperature))
}

// Returns how far the log-sum-exp is above the top score over the temperature, times 2^lift.
fn lifted_excess(scores: [F64], top: F64, temperature: F64) -> Wide {
  top_at = scores.find(top)
  var lifted = Wide(0.0)
  for at, score in scores {
    if at == top_at or not score.is_finite() { continue }
    (gap, twos) = gap_over(score, top, temperature)
    if gap.high.ldexp(twos) < -out_of_range { continue }
    (value, exponent) = wide_exp(gap.scaled(twos))
    lifted = lifted.plus(value.scaled(exponent + lift))
  }

  others = lifted.scaled(-lift)
  if others.high < negligible { return lifted }
  (if others.high < 1.0 { ln_near_one(others) } else { wide_ln(one.plus(others)) }).scaled(lift)
}

fn log_probability(score: F64, top: F64, temperature: F64, excess: Wide) -> Exact {
  if not score.is_finite() { return :special(score) }
  if score == top {
    return if excess.high == 0.0 { :special(0.0) } else { :scaled(excess.negated(), -lift) }
  }

  plus_lifted(gap_over(score, top, temperature), excess.negated())
}

// Returns (a - b) / temperature as a number near 1 and a power of two, since it may be too large or
// too small for a float.
fn gap_over(a: F64, b: F64, temperature: F64) -> (Wide, Int) {
  if a == b { return (Wide(0.0), 0) }
  (gap, exponent) = difference(a, b)
  (fraction, twos) = temperature.frexp()
  (gap.over(Wide(fraction)), exponent - twos)
}

// Returns a gap plus lifted / 2^lift. Both parts are measured in units of about the gap, so that a
// large sum doesn't overflow and a tiny one keeps its digits.
fn plus_lifted(gap: (Wide, Int), lifted: Wide) -> Exact {
  (value, exponent) = gap
  unit = if value.high == 0.0 { -lift } else { max(exponent, -lift) }
  sum = value.scaled(exponent - unit).plus(lifted.scaled(-lift - unit))
  if sum.high == 0.0 { :special(0.0) } else { :scaled(sum, unit) }
}
