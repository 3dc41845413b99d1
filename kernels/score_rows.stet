// Runs softmax, log-softmax and log-sum-exp over rows of scores.
part row_results, short_rows

import cpu/simd512
import ./real { Real }
import ./softmax {
  Rivals, RowFunction, below, excess_of, first_sum, is_small_sum, log_probability, scale_for,
  small_sum, weight_of,
}
import ./temperature { Temperature }
import ./totals { as_float, exact_total, lane_totals, total_weight }
import ./vectors { any_lane, each_lane, store_vector }

// How a list is cut into rows. With no rows, the width may be more than any list holds.
pub data Shape { rows: Size, width: Int where it >= 0 }

pub fn Shape.results_per_row(self, function: RowFunction) -> Int {
  if function is :log_sum_exp { 1 } else { @width }
}

// Whether the lists are just long enough for the rows and their results.
pub fn Shape.fits<T: Real>(self, function: RowFunction, scores: [T]?, out: [T]) -> Bool {
  (scores?.size else out.size) == @rows * @width and out.size == @rows * @results_per_row(function)
}

// Writes each row's results to out. With no scores, out holds them, and they're replaced.
pub fn fill_rows<T: Real, level>(
  function: RowFunction,
  temperature: Temperature<T>,
  shape: Shape,
  scores: [T]?,
  edit out: [T],
) {
  require shape.fits(function, scores, out)

  claim is_filled_to<T, level>(
    function,
    temperature,
    shape.width,
    scores else old out,
    out,
    out.size,
  )

  // This also keeps the kernels of such a level out of the program.
  if level > T.best_level { panic("the type has no such level") }

  if shape.rows < T.lane_count or shape.width > max_short_width {
    fill_one_by_one<T, level>(function, temperature, shape, scores, edit out)
  } else if T.lane_count == 8 {
    fill_short_rows<T, level, 8>(function, temperature, shape, scores, edit out)
  } else {
    fill_short_rows<T, level, 16>(function, temperature, shape, scores, edit out)
  }
}

simd fn fill_one_by_one<T: Real, level>(
  function: RowFunction,
  temperature: Temperature<T>,
  shape: Shape,
  scores: [T]?,
  edit out: [T],
) {
  require shape.fits(function, scores, out)

  spec given = scores else old out
  claim is_filled_to<T, level>(function, temperature, shape.width, given, out, out.size)

  simd512.enable()
  temperature.specialize(known => {
    for row in 0..shape.rows {
      invariant is_filled_to<T, level>(
        function,
        known,
        shape.width,
        given,
        out,
        row * shape.results_per_row(function),
      )
      invariant every at in row * shape.results_per_row(function)..out.size {
        identical(out[at], (old out)[at])
      }

      start = row * shape.width
      end = start + shape.width
      row_scores = part_of(scores, start, end)
      match function {
        :softmax => fill_softmax<T, level>(known, row_scores, edit out[start..end])
        :log_softmax => fill_log_softmax<T, level>(known, row_scores, edit out[start..end])
        :log_sum_exp => out[row] = log_sum_exp<T, level>(known, row_scores else out[start..end])
      }
    }
  })
}

inline fn part_of<T: Real>(scores: [T]?, start: Size, end: Size) -> [T]? {
  require start <= end <= (scores?.size else end)

  if scores is some(all) { some(all[start..end]) } else { none }
}

inline fn fill_softmax<T: Real, level>(temperature: Temperature<T>, scores: [T]?, edit out: [T]) {
  require (scores?.size else out.size) == out.size

  spec row = scores else old out
  claim every i in 0..out.size {
    identical(out[i], probability_in<T, level>(temperature, row, row[i]))
  }

  top = highest(scores else out[..], score => score)
  if not top.is_finite() {
    return fill_edge(scores, top, winner: 1.0, loser: 0.0, out: edit out)
  }

  fill_each(scores, edit out, score => weight_of<T, level>(temperature, score, top))
  scale = scale_for<T>(total_weight(out, weight => weight))
  for edit weight in out { weight *= scale }
}

inline fn fill_log_softmax<T: Real, level>(
  temperature: Temperature<T>,
  scores: [T]?,
  edit out: [T],
) {
  require (scores?.size else out.size) == out.size

  spec row = scores else old out
  claim every i in 0..out.size {
    identical(out[i], log_probability_in<T, level>(temperature, row, row[i]))
  }

  top = highest(scores else out[..], score => score)
  if not top.is_finite() {
    return fill_edge(scores, top, winner: 0.0, loser: -T.infinity(), out: edit out)
  }

  rivals = find_rivals<T, level>(temperature, scores else out[..], top)
  excess = excess_of<T, level>(temperature, top, rivals)
  fill_each(scores, edit out, score => log_probability(temperature, score, top, excess))
}

inline fn find_rivals<T: Real, level>(temperature: Temperature<T>, scores: [T], top: T) -> Rivals {
  claim identical(result, rivals_in<T, level>(temperature, scores, top))

  ties = scores.count(score => score == top) - 1
  runner_up = highest(scores, score => below(score, top))
  lower_total =
    total_weight(scores, score => weight_of<T, level>(temperature, below(score, top), runner_up))
  Rivals { ties: F64(ties), runner_up: F64(runner_up), lower_total }
}

inline fn log_sum_exp<T: Real, level>(temperature: Temperature<T>, scores: [T]) -> T {
  claim identical(result, log_sum_exp_in<T, level>(temperature, scores))

  top = highest(scores, score => score)
  if not top.is_finite() { return top }
  total = total_weight(scores, score => weight_of<T, level>(temperature, score, top))
  first = first_sum<T, level>(temperature, top, total)
  if not is_small_sum(top, first) { return first }
  small_sum<T, level>(temperature, top, find_rivals<T, level>(temperature, scores, top), first)
}

// Fills a row whose top isn't finite. Its results are NaN, unless a lone plus infinity wins.
inline fn fill_edge<T: Real>(scores: [T]?, top: T, winner: T, loser: T, edit out: [T]) {
  require (scores?.size else out.size) == out.size

  spec row = scores else old out
  claim every i in 0..out.size {
    identical(out[i], edge_result_in(row, top, row[i], winner, loser))
  }

  if top == T.infinity() and (scores else out[..]).count(score => score == top) == 1 {
    fill_each(scores, edit out, score => if score == top { winner } else { loser })
  } else {
    out.fill(T.nan())
  }
}

inline fn fill_each<T: Real>(scores: [T]?, edit out: [T], result_for: pure fn(T) -> T) {
  require (scores?.size else out.size) == out.size

  claim every i in 0..out.size { identical(out[i], result_for((scores else old out)[i])) }

  if scores is some(given) {
    for i, score in given { out[i] = result_for(score) }
  } else {
    for edit score in out { score = result_for(score) }
  }
}

// `max` prefers NaN to any number, and 0 to -0, so the order makes no difference.
inline fn highest<T: Real>(scores: [T], value_of: pure fn(T) -> T) -> T {
  claim identical(result, top_in(scores.map(score => value_of(score))))

  var top = -T.infinity()
  for score in scores { top = max(top, value_of(score)) }

  top
}
