// Runs short rows of scores side by side, one in each SIMD lane. Alone, such a row would leave most
// lanes empty, and would spend most of its time on what's worked out once for the row.
part of score_rows

// Wider rows are faster one at a time.
const max_short_width = 64

// Fills the rows n at a time. A group whose tops aren't all finite goes one by one, as do the rows
// that are left over.
simd fn fill_short_rows<T: Real, level, n>(
  function: RowFunction,
  shape: Shape,
  scores: [T]?,
  edit out: [T],
) {
  require shape.fits(function, scores, out), shape.width <= max_short_width

  simd512.enable()
  width = shape.width

  // A column has the scores at one position in n rows.
  var columns: [[T; n]; max_short_width] = [[0.0; n]; max_short_width]
  grouped = shape.rows - shape.rows % n
  for first in 0..grouped by n {
    (start, end) = (first * width, (first + n) * width)
    load_columns((scores else out[..])[start..end], edit columns[..width])
    tops = highest_in_lanes(columns[..width], (score, _) => score)
    if not tops.all(top => top.is_finite()) {
      fill_one_by_one<T, level>(function, shape, first, first + n, scores, edit out)
      continue
    }

    match function {
      :softmax => softmax_in_lanes<T, level, n>(edit columns[..width], tops)
      :log_softmax => log_softmax_in_lanes<T, level, n>(edit columns[..width], tops)
      :log_sum_exp => {
        store_row(log_sum_exp_in_lanes<T, level, n>(columns[..width], tops), first, edit out)
        continue
      }
    }

    store_columns(columns[..width], edit out[start..end])
  }

  fill_one_by_one<T, level>(function, shape, grouped, shape.rows, scores, edit out)
}

inline fn load_columns<T: Real, n>(scores: [T], edit columns: [[T; n]]) {
  require scores.size == n * columns.size

  for i in 0..columns.size {
    for k in 0..n { columns[i][k] = scores[k * columns.size + i] }
  }
}

inline fn store_columns<T: Real, n>(columns: [[T; n]], edit out: [T]) {
  require out.size == n * columns.size

  for i, column in columns {
    for k in 0..n { out[k * columns.size + i] = column[k] }
  }
}

inline fn softmax_in_lanes<T: Real, level, n>(edit columns: [[T; n]], tops: [T; n]) {
  change_lanes(edit columns, (score, k) => weight_of<T, level>(score, tops[k]))
  totals = lane_totals(columns, (weight, _) => weight)
  scales: [T; n] = arrays.filled_by(k => scale_for<T>(totals[k]))
  change_lanes(edit columns, (weight, k) => weight * scales[k])
}

inline fn log_softmax_in_lanes<T: Real, level, n>(edit columns: [[T; n]], tops: [T; n]) {
  var ties = [-1; n]
  for column in columns {
    for k in 0..n { ties[k] += Int(column[k] == tops[k]) }
  }

  runners_up = highest_in_lanes(columns, (score, k) => below(score, tops[k]))
  totals =
    lane_totals(columns, (score, k) => weight_of<T, level>(below(score, tops[k]), runners_up[k]))
  excesses: [T; n] =
    arrays.filled_by(k => excess_of<T, level>(tops[k], F64(ties[k]), runners_up[k], totals[k]))
  change_lanes(edit columns, (score, k) => log_probability(score, tops[k], excesses[k]))
}

inline fn log_sum_exp_in_lanes<T: Real, level, n>(columns: [[T; n]], tops: [T; n]) -> [T; n] {
  totals = lane_totals(columns, (score, k) => weight_of<T, level>(score, tops[k]))
  arrays.filled_by(k => log_of_total<T, level>(tops[k], totals[k]))
}

inline fn highest_in_lanes<T: Real, n>(
  columns: [[T; n]],
  value_of: pure fn(T, Int) -> T,
) -> [T; n] {
  var tops = [-T.infinity(); n]
  for column in columns {
    for k in 0..n { tops[k] = max(tops[k], value_of(column[k], k)) }
  }

  tops
}

inline fn change_lanes<T: Real, n>(edit columns: [[T; n]], result_for: pure fn(T, Int) -> T) {
  for edit column in columns {
    for k in 0..n { column[k] = result_for(column[k], k) }
  }
}
