// What a row of scores gets, for the claims to use. Nothing here can see another row.
part of score_rows

// What a score gets in a row. A log-sum-exp is for the whole row, so it ignores the score.
pub spec fn result_in<T: Real, level>(function: RowFunction, row: [T], score: T) -> T {
  match function {
    :softmax => probability_in<T, level>(row, score)
    :log_softmax => log_probability_in<T, level>(row, score)
    :log_sum_exp => log_sum_exp_of<T, level>(row)
  }
}

pub spec fn probability_in<T: Real, level>(row: [T], score: T) -> T {
  top = top_of(row)
  if not top.is_finite() { return edge_result(row, top, score, 1.0, 0.0) }
  weight_of<T, level>(score, top) * scale_for<T>(total_against<T, level>(row, top))
}

pub spec fn log_probability_in<T: Real, level>(row: [T], score: T) -> T {
  top = top_of(row)
  if not top.is_finite() { return edge_result(row, top, score, 0.0, -T.infinity()) }
  log_probability(score, top, excess_in<T, level>(row, top))
}

pub spec fn log_sum_exp_of<T: Real, level>(row: [T]) -> T {
  top = top_of(row)
  if top.is_finite() {
    log_of_total<T, level>(top, total_against<T, level>(row, top))
  } else {
    top
  }
}

pub spec fn edge_result<T: Real>(row: [T], top: T, score: T, winner: T, loser: T) -> T {
  if top != T.infinity() or row.count(other => other == top) != 1 { return T.nan() }
  if score == top { winner } else { loser }
}

pub spec fn excess_in<T: Real, level>(row: [T], top: T) -> T {
  lower = row.map(score => below(score, top))
  ties = row.count(score => score == top) - 1
  excess_of<T, level>(
    top,
    as_float(ties),
    top_of(lower),
    total_against<T, level>(lower, top_of(lower)),
  )
}

pub spec fn total_against<T: Real, level>(row: [T], top: T) -> F64 {
  exact_total(row.map(score => weight_of<T, level>(score, top)))
}

pub spec fn top_of<T: Real>(row: [T]) -> T {
  last = row.last() else return -T.infinity()
  max(top_of(row[..row.size - 1]), last)
}
