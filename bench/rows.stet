// Times every version for rows against the by-hand way, in nanoseconds for each score. At a
// temperature, the by-hand way divides the scores and then calls the best version that has none.
// The arguments are the widths of the rows.
import listmath { Level, Real, RowFunction, RowVersion, Version }
import random

// About how many scores a list has, and how many times each cell of the table is timed.
const list_size = 50_000
const rounds = 300

const temperature = 0.7

data BadArguments {}

BadArguments is Shown {
  fn text(self) -> Text { "usage: rows [WIDTH ...], where each WIDTH is at least 1" }
}

// What a caller would write with the package's exp. It takes the exponentials of the whole list in
// one call, which is faster than a call for each row.
fn by_hand<T: Real>(
  function: RowFunction,
  exp: Version<T>,
  scores: [T],
  width: Int,
  edit tops: [T],
  edit out: [T],
) {
  for row in 0..tops.size {
    start = row * width
    top = scores[start..start + width].max() else panic("a row is empty")
    for i in start..start + width { out[i] = scores[i] - top }
    tops[row] = top
  }

  exp.map_in_place(edit out)
  for row, edit top in tops {
    start = row * width
    total = out[start..start + width].sum()
    match function {
      :softmax => for edit weight in out[start..start + width] { weight /= total }
      :log_softmax => {
        log = top + total.ln()
        for i in start..start + width { out[i] = scores[i] - log }
      }
      :log_sum_exp => top += total.ln()
    }
  }
}

// What a caller would write for a temperature, if no version took one.
simd fn divide_first<T: Real>(
  version: RowVersion<T>,
  scores: [T],
  width: Int,
  edit divided: [T],
  edit out: [T],
) {
  require divided.size == scores.size

  for i, score in scores { divided[i] = score / T(temperature) }
  version.map_into(divided, edit out, width)
}

// The best time so far by hand and then for each level. A round times every cell once, so a busy
// moment on the machine can't spoil all of one cell's rounds.
type Table { rows: Map<Text, [F64; 6]> = Map() }

fn Table.time(edit self, row: Str, column: Int, size: Int, work: fn()) {
  start = Clock.monotonic()
  work()
  nanoseconds = (Clock.monotonic() - start).float_seconds() * 1e9 / F64(size)
  edit best = @rows.get_or_insert(row, [F64.infinity(); 6])[column]
  best = min(best, nanoseconds)
}

fn Table.time_round<T: Real>(edit self, width: Int) {
  var rng = random.new(1), tops = List.filled(list_size.ceil_div(width), T(0))
  scores = List.filled_by(tops.size * width, _ => T(20.0 * rng.float() - 10.0))
  exp = listmath.versions<T>(:exp).last() else panic("exp has no versions")
  var out = copy scores, divided = copy scores
  for function in RowFunction.all {
    row = "F{T.float_bits()} {function}, rows of {width}"
    @time(row, 0, scores.size, () => by_hand(function, exp, scores, width, edit tops, edit out))
    count = if function is :log_sum_exp { tops.size } else { scores.size }
    versions = listmath.row_versions<T>(function)
    @time_each(row, versions, scores, width, edit out[..count])

    heated = "{row}, at {temperature}"
    best = versions[versions.size - 1]
    @time(
      heated,
      0,
      scores.size,
      () => divide_first(best, scores, width, edit divided, edit out[..count]),
    )
    @time_each(
      heated,
      listmath.row_versions(function, T(temperature)),
      scores,
      width,
      edit out[..count],
    )
  }
}

fn Table.time_each<T: Real>(
  edit self,
  row: Str,
  versions: [RowVersion<T>],
  scores: [T],
  width: Int,
  edit out: [T],
) {
  for version in versions {
    @time(row, 1 + Int(version.level), scores.size, () => version.map_into(scores, edit out, width))
  }
}

fn Table.print(self) {
  Console.print("by hand".pad_start(50) + Level.all.map(level => level.name.pad_start(8)).join(""))
  for row, times in @rows {
    cells = times.map(time => (if time.is_finite() { time.to_fixed(2) } else { "" }).pad_start(8))
    Console.print((row.pad_end(42) + cells.join("")).trim_end())
  }
}

fn main() {
  var widths = Env.args().map(width => width.to_int() else fail BadArguments {}), times = Table {}
  if widths.is_empty() { widths = [10, 50_000] }
  if widths.any(width => width < 1) { fail BadArguments {} }
  for _ in 0..rounds {
    for width in widths {
      times.time_round<F64>(width)
      times.time_round<F32>(width)
    }
  }

  times.print()
}
