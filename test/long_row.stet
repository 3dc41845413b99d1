// A request is met in a row of tens of millions, where a float's own sum would have stopped
// growing. The row has a 0 among equal scores, so std's F64 functions can give its true answers.
// The argument is its length.
import listmath { Real, RowFunction }

// Returns the answers for the 0 and for each other score.
fn true_answers(function: RowFunction, other: F64, size: Int) -> (F64, F64) {
  rest = F64(size - 1) * other.exp()
  match function {
    :softmax => (1.0 / (1.0 + rest), other.exp() / (1.0 + rest))
    :log_softmax => (-rest.log1p(), other - rest.log1p())
    :log_sum_exp => (rest.log1p(), rest.log1p())
  }
}

// Each of the others has to be exact when it's multiplied by the temperature.
fn count_misses_at<T: Real>(temperature: T, others: [T], request: F64, size: Int) -> Int {
  var misses = 0
  for other in others {
    var row = List.filled(size, other * temperature)
    row[0] = 0.0
    for function in RowFunction.all {
      (first, rest) = true_answers(function, F64(other), size)
      for at, result in listmath.choose_rows<T>(function, request, temperature).map(row) {
        answer = if at == 0 { first } else { rest }
        if (F64(result) - answer).abs() <= request * answer.abs() { continue }
        Console.print("F{T.float_bits()} {function} among {other}s gave {result} for {answer}")
        misses += 1
        break
      }
    }
  }

  misses
}

fn count_misses<T: Real>(request: F64, size: Int) -> Int {
  count_misses_at<T>(1.0, [-0.34, -17.0, -60.3], request, size)
    + count_misses_at<T>(0.6875, [-0.34375, -17.0, -60.25], request, size)
}

fn main() -> u8 {
  size = Env.args().first()?.to_int() else 20_000_003
  misses = count_misses<F64>(1e-14, size)
    + count_misses<F64>(1e-3, size)
    + count_misses<F32>(1e-6, size)
    + count_misses<F32>(1e-3, size)
  Console.print("{misses} requests weren't met")
  u8(misses > 0)
}
