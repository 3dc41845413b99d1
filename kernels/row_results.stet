// What a row of scores gets, for the claims to use. Nothing here can see another row.
//
// None of this runs. A name that ends in `_in` is the spec of something in one row, which the code
// in score_rows.stet and short_rows.stet is proved to match.
part of score_rows

// What's written at a position in the output for a list of rows.
pub spec fn output_at<T: Real, level>(
  function: RowFunction,
  temperature: Temperature<T>,
  width: Int,
  scores: [T],
  at: Int,
) -> T {
  opaque
  result_in<T, level>(
    function,
    temperature,
    row_behind(function, width, scores, at),
    scores.get(at) else 0.0,
  )
}

// The row that a position in the output is for.
pub spec fn row_behind<T: Real>(function: RowFunction, width: Int, scores: [T], at: Int) -> [T] {
  row_in(scores, width, if function is :log_sum_exp or width <= 0 { at } else { at / width })
}

// Whether out has the right outputs as far as end.
pub spec fn is_filled_to<T: Real, level>(
  function: RowFunction,
  temperature: Temperature<T>,
  width: Int,
  scores: [T],
  out: [T],
  end: Int,
) -> Bool {
  end <= out.size and every at in 0..end {
    identical(out[at], output_at<T, level>(function, temperature, width, scores, at))
  }
}

// Cutting some whole rows out of a list leaves each output with the same row behind it.
pub proof fn part_has_same_rows<T: Real>(
  function: RowFunction,
  shape: Shape,
  scores: [T],
  first: Int,
  end: Int,
) {
  require scores.size == shape.rows * shape.width, 0 <= first <= end <= shape.rows

  spec (width, per_row) = (shape.width, shape.results_per_row(function))
  spec part = scores[first * width..end * width]
  claim every at in first * per_row..end * per_row {
    identical(
      row_behind(function, width, scores, at),
      row_behind(function, width, part, at - first * per_row),
    )
  }
}

proof fn part_has_same_outputs<T: Real, level>(
  function: RowFunction,
  temperature: Temperature<T>,
  shape: Shape,
  scores: [T],
  first: Int,
  end: Int,
) {
  require scores.size == shape.rows * shape.width, 0 <= first <= end <= shape.rows

  spec (width, per_row) = (shape.width, shape.results_per_row(function))
  spec part = scores[first * width..end * width]
  claim every at in first * per_row..end * per_row {
    identical(
      output_at<T, level>(function, temperature, width, scores, at),
      output_at<T, level>(function, temperature, width, part, at - first * per_row),
    )
  }

  part_has_same_rows(function, shape, scores, first, end)
}

// One of a list's rows.
pub spec fn row_in<T: Real>(scores: [T], width: Int, row: Int) -> [T] {
  (start, end) = (row * width, row * width + width)
  if 0 <= start <= end <= scores.size { scores[start..end] } else { [] }
}

// What a score gets in a row. A log-sum-exp is for the whole row, so it ignores the score.
pub spec fn result_in<T: Real, level>(
  function: RowFunction,
  temperature: Temperature<T>,
  row: [T],
  score: T,
) -> T {
  match function {
    :softmax => probability_in<T, level>(temperature, row, score)
    :log_softmax => log_probability_in<T, level>(temperature, row, score)
    :log_sum_exp => log_sum_exp_in<T, level>(temperature, row)
  }
}

pub spec fn probability_in<T: Real, level>(temperature: Temperature<T>, row: [T], score: T) -> T {
  top = top_in(row)
  if not top.is_finite() { return edge_result_in(row, top, score, 1.0, 0.0) }
  weight_of<T, level>(temperature, score, top)
    * scale_for<T>(total_in<T, level>(temperature, row, top))
}

pub spec fn log_probability_in<T: Real, level>(
  temperature: Temperature<T>,
  row: [T],
  score: T,
) -> T {
  top = top_in(row)
  if not top.is_finite() { return edge_result_in(row, top, score, 0.0, -T.infinity()) }
  log_probability(temperature, score, top, excess_in<T, level>(temperature, row, top))
}

pub spec fn log_sum_exp_in<T: Real, level>(temperature: Temperature<T>, row: [T]) -> T {
  top = top_in(row)
  if not top.is_finite() { return top }
  total = total_in<T, level>(temperature, row, top)
  first = first_sum<T, level>(temperature, top, total)
  if not is_small_sum(top, first) { return first }
  small_sum<T, level>(temperature, top, rivals_in<T, level>(temperature, row, top), first)
}

pub spec fn edge_result_in<T: Real>(row: [T], top: T, score: T, winner: T, loser: T) -> T {
  if top != T.infinity() or row.count(other => other == top) != 1 { return T.nan() }
  if score == top { winner } else { loser }
}

pub spec fn excess_in<T: Real, level>(temperature: Temperature<T>, row: [T], top: T) -> T {
  excess_of<T, level>(temperature, top, rivals_in<T, level>(temperature, row, top))
}

pub spec fn rivals_in<T: Real, level>(temperature: Temperature<T>, row: [T], top: T) -> Rivals {
  opaque
  lower = row.map(score => below(score, top))
  Rivals {
    ties: as_float(row.count(score => score == top) - 1),
    runner_up: F64(top_in(lower)),
    lower_total: total_in<T, level>(temperature, lower, top_in(lower)),
  }
}

pub spec fn total_in<T: Real, level>(temperature: Temperature<T>, row: [T], top: T) -> F64 {
  exact_total(row.map(score => weight_of<T, level>(temperature, score, top)))
}

pub spec fn top_in<T: Real>(row: [T]) -> T {
  last = row.last() else return -T.infinity()
  max(top_in(row[..row.size - 1]), last)
}
