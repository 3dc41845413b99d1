// Softmax, log-softmax and log-sum-exp, on rows of scores.
//
// A list is one row, or with a width it's rows that lie end to end. A width below 1, or one that
// doesn't divide the length, panics.
//
// At a temperature t, a score s has the weight e^(s/t). So one below 1 sharpens the probabilities,
// and one above 1 flattens them.
part of listmath

pub type RowFunction = softmax.RowFunction

// One function of a row at one level and temperature. Its error is at most max_error, in a row of
// any length. The error is relative, except that it's absolute for a log-sum-exp between -1 and 1
// in a row whose highest score is negative.
pub type RowVersion<T: Real> {
  pub readonly function: RowFunction,
  pub readonly level: Level,
  pub readonly max_error: F64,
  pub readonly temperature: T,
}
  claim Int(@level) <= T.best_level
  claim promised_row_error<T>(@function, @level) == @max_error
  claim is_usable_temperature(@temperature)

spec fn is_usable_temperature<T: Real>(temperature: T) -> Bool {
  temperature.is_finite() and temperature > 0.0
}

// Returns a function's versions, from the cheapest to the most accurate. There are none unless the
// temperature is finite and above 0.
pub fn row_versions<T: Real>(function: RowFunction, temperature: T = 1.0) -> List<RowVersion<T>> {
  claim result.size == if is_usable_temperature(temperature) { T.best_level + 1 } else { 0 }
  claim every i, version in result { version.function == function and Int(version.level) == i }
  claim every version in result { identical(version.temperature, temperature) }
  claim every i in 1..result.size { result[i - 1].max_error > result[i].max_error }

  if not (0.0 < temperature < T.infinity()) { return [] }
  bounds = row_error_bounds<T>(function)
  List.filled_by(bounds.size, i => RowVersion<T> {
    function,
    level: Level.all[i],
    max_error: bounds[i],
    temperature,
  })
}

// Returns the cheapest version whose error is never more than max_error.
pub fn choose_rows<T: Real>(
  function: RowFunction,
  max_error: F64,
  temperature: T = 1.0,
) -> RowVersion<T> fails Refusal {
  spec listed = row_versions<T>(function, temperature)
  claim fails == not listed.any(version => version.max_error <= max_error)
  claim if succeeds {
    result.function == function
      and identical(result.temperature, temperature)
      and result.max_error <= max_error
  }

  claim if succeeds {
    every version in listed {
      if version.max_error <= max_error { Int(result.level) <= Int(version.level) }
    }
  }

  claim (fails :bad_temperature) == not is_usable_temperature(temperature)
  claim if fails and is_usable_temperature(temperature) {
    fails :too_accurate(best)
      and listed.any(version => version.max_error == best)
      and listed.all(version => version.max_error >= best)
  }

  offered = row_versions<T>(function, temperature)
  for version in offered {
    if version.max_error <= max_error { return version }
  }

  best = offered.last() else fail :bad_temperature
  fail :too_accurate(best.max_error)
}

// Returns a result for each score, or a log-sum-exp for each row. A long list's rows are shared
// among the idle cores.
pub fn RowVersion.map(self, scores: [T], width: Int? = none) -> List<T> {
  require makes_whole_rows(scores.size, width)

  claim @has_results(scores, width, result)
  claim never panics

  shape = shape_of(scores.size, width)
  per_row = shape.results_per_row(@function)
  var out = List.filled(shape.rows * per_row, T(0.0))
  if scores.size < long_score_list_size or shape.rows == 1 {
    @fill(shape, scores, edit out)
    return out
  }

  out.parallel_chunks(share_size.ceil_div(shape.width) * per_row, (start, edit share) => {
    invariant every at in 0..min(start, out.size) {
      identical(out[at], @output_at(shape.width, scores, at))
    }

    (first, rows) = (start / per_row, share.size / per_row)
    prove start == first * per_row and share.size == rows * per_row
    proof part_has_same_rows(@function, shape, scores, first, first + rows)
    @fill(
      Shape { ..shape, rows },
      scores[first * shape.width..(first + rows) * shape.width],
      edit share,
    )
  })

  out
}

// Writes the results to out, which has to be just long enough, and allocates nothing.
pub fn RowVersion.map_into(self, scores: [T], edit out: [T], width: Int? = none) {
  require makes_whole_rows(scores.size, width)
  require shape_of(scores.size, width).fits(@function, scores, out)

  claim @has_results(scores, width, out)
  claim never panics
  claim never allocates

  @fill(shape_of(scores.size, width), scores, edit out)
}

// Replaces each score with its result, and allocates nothing. It panics for :log_sum_exp.
pub fn RowVersion.map_in_place(self, edit scores: [T], width: Int? = none) {
  require makes_whole_rows(scores.size, width), @function is not :log_sum_exp

  claim @has_results(old scores, width, scores)
  claim never panics
  claim never allocates

  @fill(shape_of(scores.size, width), none, edit scores)
}

fn makes_whole_rows(size: Size, width: Int?) -> Bool {
  if width is some(given_width) { given_width >= 1 and size % given_width == 0 } else { true }
}

fn shape_of(size: Size, width: Int?) -> Shape {
  require makes_whole_rows(size, width)

  given_width = width else return Shape { rows: 1, width: size }
  Shape { rows: size / given_width, width: given_width }
}

// With no scores, this maps out in place.
fn RowVersion.fill(self, shape: Shape, scores: [T]?, edit out: [T]) {
  require shape.fits(@function, scores, out)

  claim every at in 0..out.size {
    identical(out[at], @output_at(shape.width, scores else old out, at))
  }

  temperature = Temperature(@temperature)
  match @level {
    :rough => fill_rows<T, real.rough>(@function, temperature, shape, scores, edit out)
    :fair => fill_rows<T, real.fair>(@function, temperature, shape, scores, edit out)
    :single => fill_rows<T, real.single>(@function, temperature, shape, scores, edit out)
    :fine => fill_rows<T, real.fine>(@function, temperature, shape, scores, edit out)
    :double => fill_rows<T, real.double>(@function, temperature, shape, scores, edit out)
  }
}
