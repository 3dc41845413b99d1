// Runs short rows of scores side by side, one in each SIMD lane. Alone, such a row would leave most
// lanes empty, and would spend most of its time on what's worked out once for the row.
part of score_rows

// Moving scores into lanes and back has a cost for each score, so it stops paying for wider rows.
const max_short_width = 64

// Fills the rows n at a time.
simd fn fill_short_rows<T: Real, level, n>(
  function: RowFunction,
  temperature: Temperature<T>,
  shape: Shape,
  scores: [T]?,
  edit out: [T],
) {
  require shape.fits(function, scores, out), shape.width <= max_short_width

  spec given = scores else old out
  claim is_filled_to<T, level>(function, temperature, shape.width, given, out, out.size)

  simd512.enable()
  (width, per_row) = (shape.width, shape.results_per_row(function))

  // A column has the scores at one position in n rows.
  var columns: [[T; n]; max_short_width] = [[0.0; n]; max_short_width]
  temperature.specialize(known => {
    for first in 0..shape.rows by n {
      invariant is_filled_to<T, level>(
        function,
        known,
        width,
        given,
        out,
        min(first, shape.rows) * per_row,
      )
      invariant every at in first * per_row..out.size { identical(out[at], (old out)[at]) }

      end = min(first + n, shape.rows)
      group = Shape { width, rows: end - first }
      proof part_has_same_outputs<T, level>(function, known, shape, given, first, end)
      fill_group<T, level, n>(
        function,
        known,
        group,
        part_of(scores, first * width, end * width),
        edit columns[..width],
        edit out[first * per_row..end * per_row],
      )
    }
  })
}

// A group goes one by one if it doesn't fill the lanes, or if a row's top isn't finite.
inline fn fill_group<T: Real, level, n>(
  function: RowFunction,
  temperature: Temperature<T>,
  shape: Shape,
  scores: [T]?,
  edit columns: [[T; n]],
  edit out: [T],
) {
  require shape.fits(function, scores, out), columns.size == shape.width <= max_short_width

  spec given = scores else old out
  claim is_filled_to<T, level>(function, temperature, shape.width, given, out, out.size)

  if shape.rows != n {
    return fill_one_by_one<T, level>(function, temperature, shape, scores, edit out)
  }

  load_columns(scores else out[..], edit columns)
  tops = highest_in_lanes(columns, (score, _) => score)
  if not tops.all(top => top.is_finite()) {
    return fill_one_by_one<T, level>(function, temperature, shape, scores, edit out)
  }

  match function {
    :softmax => {
      softmax_in_lanes<T, level, n>(temperature, edit columns, tops)
      store_columns(columns, edit out)
    }
    :log_softmax => {
      log_softmax_in_lanes<T, level, n>(temperature, edit columns, tops)
      store_columns(columns, edit out)
    }
    :log_sum_exp => {
      sums = log_sum_exp_in_lanes<T, level, n>(temperature, columns, tops)
      store_vector(sums, 0, edit out)
    }
  }
}

// The row that's in a lane.
spec fn lane<T: Real, n>(columns: [[T; n]], k: Int) -> [T] {
  require 0 <= k < n

  columns.map(column => column[k])
}

spec fn has_finite_tops<T: Real, n>(columns: [[T; n]], tops: [T; n]) -> Bool {
  every k in 0..n {
    identical(tops[k], top_in(lane(columns, k))) and tops[k].is_finite()
  }
}

inline fn load_columns<T: Real, n>(scores: [T], edit columns: [[T; n]]) {
  require scores.size == n * columns.size

  claim every k in 0..n { identical(lane(columns, k), row_in(scores, columns.size, k)) }

  for i in 0..columns.size {
    for k in 0..n { columns[i][k] = scores[k * columns.size + i] }
  }

  prove every i in 0..columns.size {
    every k in 0..n { identical(columns[i][k], scores[k * columns.size + i]) }
  }
}

inline fn store_columns<T: Real, n>(columns: [[T; n]], edit out: [T]) {
  require out.size == n * columns.size

  claim every at in 0..out.size {
    identical(out[at], columns[at % columns.size][at / columns.size])
  }

  for i, column in columns {
    for k in 0..n { out[k * columns.size + i] = column[k] }
  }
}

inline fn softmax_in_lanes<T: Real, level, n>(
  temperature: Temperature<T>,
  edit columns: [[T; n]],
  tops: [T; n],
) {
  proved require has_finite_tops(columns, tops), columns.size <= max_short_width

  claim every k in 0..n {
    every i in 0..columns.size {
      identical(
        columns[i][k],
        probability_in<T, level>(temperature, lane(old columns, k), (old columns)[i][k]),
      )
    }
  }

  change_lanes(edit columns, (score, k) => weight_of<T, level>(temperature, score, tops[k]))
  totals = lane_totals(columns, (weight, _) => weight)
  prove every k in 0..n {
    identical(
      lane(columns, k),
      lane(old columns, k).map(score => weight_of<T, level>(temperature, score, tops[k])),
    )
  }

  prove every k in 0..n {
    identical(totals[k], total_in<T, level>(temperature, lane(old columns, k), tops[k]))
  }

  scales: [T; n] = each_lane(k => scale_for<T>(totals[k]))
  change_lanes(edit columns, (weight, k) => weight * scales[k])
}

inline fn log_softmax_in_lanes<T: Real, level, n>(
  temperature: Temperature<T>,
  edit columns: [[T; n]],
  tops: [T; n],
) {
  proved require has_finite_tops(columns, tops), columns.size <= max_short_width

  claim every k in 0..n {
    every i in 0..columns.size {
      identical(
        columns[i][k],
        log_probability_in<T, level>(temperature, lane(old columns, k), (old columns)[i][k]),
      )
    }
  }

  rivals = find_rivals_in_lanes<T, level, n>(temperature, columns, tops)
  excesses: [T; n] = each_lane(k => excess_of<T, level>(temperature, tops[k], rivals.lane(k)))
  change_lanes(
    edit columns,
    (score, k) => log_probability(temperature, score, tops[k], excesses[k]),
  )
}

inline fn log_sum_exp_in_lanes<T: Real, level, n>(
  temperature: Temperature<T>,
  columns: [[T; n]],
  tops: [T; n],
) -> [T; n] {
  proved require has_finite_tops(columns, tops), columns.size <= max_short_width

  claim every k in 0..n {
    identical(result[k], log_sum_exp_in<T, level>(temperature, lane(columns, k)))
  }

  totals = lane_totals(columns, (score, k) => weight_of<T, level>(temperature, score, tops[k]))
  prove every k in 0..n {
    identical(totals[k], total_in<T, level>(temperature, lane(columns, k), tops[k]))
  }

  firsts: [T; n] = each_lane(k => first_sum<T, level>(temperature, tops[k], totals[k]))
  if not any_lane<n>(k => is_small_sum(tops[k], firsts[k])) { return firsts }

  rivals = find_rivals_in_lanes<T, level, n>(temperature, columns, tops)
  small: [T; n] =
    each_lane(k => small_sum<T, level>(temperature, tops[k], rivals.lane(k), firsts[k]))
  each_lane(k => if is_small_sum(tops[k], firsts[k]) { small[k] } else { firsts[k] })
}

// A field is an array of its own, so that it stays in a register.
data RivalLanes<T: Real, n> { ties: [F64; n], runners_up: [T; n], totals: [F64; n] }

inline fn RivalLanes.lane(self, k: Int) -> Rivals {
  require 0 <= k < n

  Rivals { ties: @ties[k], runner_up: F64(@runners_up[k]), lower_total: @totals[k] }
}

inline fn find_rivals_in_lanes<T: Real, level, n>(
  temperature: Temperature<T>,
  columns: [[T; n]],
  tops: [T; n],
) -> RivalLanes<T, n> {
  proved require columns.size <= max_short_width

  claim every k in 0..n {
    identical(result.lane(k), rivals_in<T, level>(temperature, lane(columns, k), tops[k]))
  }

  counts = count_in_lanes(columns, tops)
  runners_up = highest_in_lanes(columns, (score, k) => below(score, tops[k]))
  totals = lane_totals(
    columns,
    (score, k) => weight_of<T, level>(temperature, below(score, tops[k]), runners_up[k]),
  )
  ties: [F64; n] = each_lane(k => F64(counts[k] - 1))

  // Without these steps, the proof takes a long search.
  prove every k in 0..n { identical(F64(counts[k] - 1), as_float(counts[k] - 1)) }
  prove every k in 0..n {
    identical(
      totals[k],
      total_in<T, level>(
        temperature,
        lane(columns, k).map(score => below(score, tops[k])),
        runners_up[k],
      ),
    )
  }

  RivalLanes { ties, runners_up, totals }
}

inline fn highest_in_lanes<T: Real, n>(
  columns: [[T; n]],
  value_of: pure fn(T, Int) -> T,
) -> [T; n] {
  claim every k in 0..n {
    identical(result[k], top_in(lane(columns, k).map(x => value_of(x, k))))
  }

  var tops = [-T.infinity(); n]
  for done, column in columns {
    invariant every k in 0..n {
      identical(tops[k], top_in(lane(columns[..done], k).map(x => value_of(x, k))))
    }

    for k in 0..n { tops[k] = max(tops[k], value_of(column[k], k)) }
  }

  tops
}

inline fn count_in_lanes<T: Real, n>(columns: [[T; n]], tops: [T; n]) -> [Int; n] {
  claim every k in 0..n {
    result[k] == lane(columns, k).count(score => score == tops[k])
  }

  var counts = [0; n]
  for column in columns {
    for k in 0..n { counts[k] += Int(column[k] == tops[k]) }
  }

  counts
}

inline fn change_lanes<T: Real, n>(edit columns: [[T; n]], result_for: pure fn(T, Int) -> T) {
  claim every i in 0..columns.size {
    every k in 0..n { identical(columns[i][k], result_for((old columns)[i][k], k)) }
  }

  for edit column in columns {
    for k in 0..n { column[k] = result_for(column[k], k) }
  }
}
