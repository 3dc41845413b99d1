// Reporting many findings mustn't make a survey much slower, since the series are its real work.
// This times every way to survey, with few findings and many, and with errors in every order.
import listmath { KeepCount, Real }
import /bench/timing { time_of }

const input_count = 50_000

// It's a ratio of two times on the same machine, with room for a busy one.
const allowed_ratio = 10.0

// Returns the shortest of three runs, in seconds.
fn best_seconds(work: fn()) -> F64 {
  min(min(time_of(work), time_of(work)), time_of(work)).float_seconds()
}

// Returns how many values of keep make a survey take far longer than the usual time.
fn count_slow_keeps<T: Real>(name: Str, usual: F64, survey: fn(KeepCount)) -> Int {
  var slow = 0
  for keep in [0, 5, 500, input_count / 4, input_count, Int.max_value()] {
    ratio = best_seconds(() => survey(keep)) / usual
    if ratio <= allowed_ratio { continue }
    Console.print("F{T.float_bits()} {name}, keep {keep}: {ratio.to_fixed(0)} times as long")
    slow += 1
  }

  slow
}

fn count_slow<T: Real>() -> Int {
  ln = listmath.choose<T>(:ln, 1e-3)
  pairs = listmath.choose_pairs<T>(1e-3)
  xs = List.filled_by(input_count, i => T(1.0 + F64(i) / 1000.0))
  worst_first = ln.survey_of(xs, keep: xs.size).worst.map(finding => finding.input)
  lists: List<(Text, List<T>)> = [
    ("mixed errors", xs),
    ("falling errors", worst_first),
    ("rising errors", worst_first.reversed()),
    ("equal errors", xs.map(x => -x)),
    ("repeated inputs", xs[..input_count / 2] + xs[..input_count / 2]),
  ]

  usual = best_seconds(() => { _ = ln.survey_of(xs) })
  usual_for_pairs = best_seconds(() => { _ = pairs.survey(input_count) })
  var slow =
    count_slow_keeps<T>("samples", usual, keep => { _ = ln.survey(input_count, keep: keep) })
  slow += count_slow_keeps<T>("pairs", usual_for_pairs, keep => {
    _ = pairs.survey(input_count, keep: keep)
  })

  for (name, list) in lists {
    slow += count_slow_keeps<T>(name, usual, keep => { _ = ln.survey_of(list, keep) })
  }

  softmax = listmath.choose_rows<T>(:softmax, 1e-3)
  usual_for_rows = best_seconds(() => { _ = softmax.survey_of(xs) })
  for width in [2, input_count] {
    slow += count_slow_keeps<T>("rows of {width}", usual_for_rows, keep => {
      _ = softmax.survey_of(xs, width, keep)
    })
  }

  slow
}

fn main() -> u8 {
  slow = count_slow<F64>() + count_slow<F32>()
  Console.print("{slow} surveys are too slow")
  u8(slow > 0)
}
