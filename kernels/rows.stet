// Runs a kernel over a list, a row of SIMD lanes at a time.
import ./real { Real }

const row_size = 16

// A quick formula's result, which is harmless nonsense unless it's right. Make is_right a single
// comparison, since `and` and `or` cost several instructions each in SIMD lanes.
pub data Attempt<T: Real> { result: T, is_right: Bool }

// One version of one function. Its members have no loops and no branches that skip work, so that
// they can run in SIMD lanes.
pub trait Kernel<T: Real>: Plain {
  // Tries a formula that suits everyday inputs, including a probability of 0 or a score of minus
  // infinity.
  quick(self, x: T) -> Attempt<T> uses nothing

  // The result for an input that quick gets wrong. By default, there are none.
  inline careful(self, x: T) -> T uses nothing { @quick(x).result }
}

// What a kernel gives for a number. The number alone chooses the formula, and never its neighbors.
pub inline fn result_of<T: Real, K: Kernel<T>>(kernel: K, x: T) -> T {
  attempt = kernel.quick(x)
  if attempt.is_right { attempt.result } else { kernel.careful(x) }
}

pub simd fn fill<T: Real, K: Kernel<T>>(kernel: K, xs: [T], edit out: [T]) {
  require out.size == xs.size

  tested claim every i in 0..xs.size { identical(out[i], result_of(kernel, xs[i])) }

  fill_by(xs, edit out, _ => kernel)
}

// Like fill, with a kernel for each position. Call it from a simd function.
pub inline fn fill_by<T: Real, K: Kernel<T>>(xs: [T], edit out: [T], kernel_at: pure fn(Int) -> K) {
  require out.size == xs.size

  tested claim every i in 0..xs.size { identical(out[i], result_of(kernel_at(i), xs[i])) }

  if xs.size < row_size {
    for i, x in xs { out[i] = result_of(kernel_at(i), x) }
    return
  }

  // The last row overlaps the one before it, unless the rows come out even.
  for start in 0..xs.size by row_size {
    invariant every i in 0..min(start, xs.size) {
      identical(out[i], result_of(kernel_at(i), xs[i]))
    }

    fill_row(xs, edit out, min(start, xs.size - row_size), kernel_at)
  }
}

inline fn fill_row<T: Real, K: Kernel<T>>(
  xs: [T],
  edit out: [T],
  at: Size,
  kernel_at: pure fn(Int) -> K,
) {
  require at + row_size <= xs.size, out.size == xs.size

  tested claim every i in at..at + row_size { identical(out[i], result_of(kernel_at(i), xs[i])) }
  tested claim every i in 0..at { identical(out[i], (old out)[i]) }

  var inputs: [T; row_size] = [0.0; row_size], results: [T; row_size] = [0.0; row_size]
  var unusual: u32 = 0
  for k in 0..row_size {
    invariant every j in 0..k { identical(inputs[j], xs[at + j]) }

    inputs[k] = xs[at + k]
  }

  for k in 0..row_size {
    invariant every j in 0..k {
      identical(results[j], kernel_at(at + j).quick(inputs[j]).result)
    }

    invariant if unusual == 0 {
      every j in 0..k { kernel_at(at + j).quick(inputs[j]).is_right }
    }

    attempt = kernel_at(at + k).quick(inputs[k])
    results[k] = attempt.result
    unusual |= if attempt.is_right { 0 } else { u32(1) << k }
  }

  if unusual != 0 {
    for k in 0..row_size {
      invariant every j in 0..k {
        identical(results[j], result_of(kernel_at(at + j), inputs[j]))
      }

      results[k] = result_of(kernel_at(at + k), inputs[k])
    }
  }

  prove every j in 0..row_size {
    identical(results[j], result_of(kernel_at(at + j), xs[at + j]))
  }

  for k in 0..row_size {
    invariant every i in at..at + k { identical(out[i], results[i - at]) }
    invariant every i in 0..at { identical(out[i], (old out)[i]) }

    out[at + k] = results[k]
  }
}
