// Times every version for rows against the by-hand way, in nanoseconds for each score. At a
// temperature, the by-hand way divides the scores and then calls the best version that has none.
// The arguments are the widths of the rows.
import listmath { Real, RowFunction, RowVersion, Version }
import random
import ./timing { Table, time_of }

// About how many scores a list has, and how many times each cell of the table is timed.
const list_size = 50_000
const rounds = 300

const temperature = 0.7

data BadArguments {}

BadArguments is Shown {
  fn text(self) -> Text { "usage: rows [WIDTH ...], where each WIDTH is at least 1" }
}

// What a caller would write with the package's exp. It takes the exponentials of the whole list in
// one call, which is faster than a call for each row.
fn by_hand<T: Real>(
  function: RowFunction,
  exp: Version<T>,
  scores: [T],
  width: Int,
  edit tops: [T],
  edit out: [T],
) {
  for row in 0..tops.size {
    start = row * width
    top = scores[start..start + width].max() else panic("a row is empty")
    for i in start..start + width { out[i] = scores[i] - top }
    tops[row] = top
  }

  exp.map_in_place(edit out)
  for row, edit top in tops {
    start = row * width
    total = out[start..start + width].sum()
    match function {
      :softmax => for edit weight in out[start..start + width] { weight /= total }
      :log_softmax => {
        log = top + total.ln()
        for i in start..start + width { out[i] = scores[i] - log }
      }
      :log_sum_exp => top += total.ln()
    }
  }
}

// What a caller would write for a temperature, if no version took one.
simd fn divide_first<T: Real>(
  version: RowVersion<T>,
  scores: [T],
  width: Int,
  edit divided: [T],
  edit out: [T],
) {
  require divided.size == scores.size

  for i, score in scores { divided[i] = score / T(temperature) }
  version.map_into(divided, edit out, width)
}

fn time_round<T: Real>(edit times: Table, width: Int) {
  var rng = random.new(1), tops = List.filled(list_size.ceil_div(width), T(0))
  scores = List.filled_by(tops.size * width, _ => T(20.0 * rng.float() - 10.0))
  exp = listmath.versions<T>(:exp).last() else panic("exp has no versions")
  var out = copy scores, divided = copy scores
  for function in RowFunction.all {
    row = "F{T.float_bits()} {function}, rows of {width}"
    count = if function is :log_sum_exp { tops.size } else { scores.size }
    versions = listmath.row_versions<T>(function)
    spent = time_of(() => by_hand(function, exp, scores, width, edit tops, edit out))
    times.record(row, "by hand", scores.size, spent)
    time_each(edit times, row, versions, scores, width, edit out[..count])

    heated_row = "{row}, at {temperature}"
    heated_versions = listmath.row_versions(function, T(temperature))
    best = versions[versions.size - 1]
    heated_spent = time_of(() => divide_first(best, scores, width, edit divided, edit out[..count]))
    times.record(heated_row, "by hand", scores.size, heated_spent)
    time_each(edit times, heated_row, heated_versions, scores, width, edit out[..count])
  }
}

fn time_each<T: Real>(
  edit times: Table,
  row: Str,
  versions: [RowVersion<T>],
  scores: [T],
  width: Int,
  edit out: [T],
) {
  for version in versions {
    spent = time_of(() => version.map_into(scores, edit out, width))
    times.record(row, version.level.name, scores.size, spent)
  }
}

fn main() {
  var widths = Env.args().map(width => width.to_int() else fail BadArguments {})
  if widths.is_empty() { widths = [10, 50_000] }
  if widths.any(width => width < 1) { fail BadArguments {} }
  var times = Table(label_width: 42, cell_width: 8)
  for _ in 0..rounds {
    for width in widths {
      time_round<F64>(edit times, width)
      time_round<F32>(edit times, width)
    }
  }

  Console.print("{times}")
}
