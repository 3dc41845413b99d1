// Runs a kernel over a list, a row of SIMD lanes at a time.
import ./real { Real }

const row_size = 16

// One version of one function. Its members have no loops and no branches that skip work, so that
// they can run in SIMD lanes.
pub trait Kernel<T: Real>: Plain {
  // By default, the quick formula suits every input.
  inline is_ordinary(self, _x: T) -> Bool uses nothing { true }

  // The result for an ordinary input. It's harmless nonsense for any other.
  quick(self, x: T) -> T uses nothing

  // The result for any other input.
  inline careful(self, x: T) -> T uses nothing { @quick(x) }
}

// What a kernel gives for a number. The number alone chooses the formula, and never its neighbors.
pub inline fn result_of<T: Real, K: Kernel<T>>(kernel: K, x: T) -> T {
  if kernel.is_ordinary(x) { kernel.quick(x) } else { kernel.careful(x) }
}

pub simd fn fill<T: Real, K: Kernel<T>>(kernel: K, xs: [T], edit out: [T]) {
  require out.size == xs.size

  claim every i in 0..xs.size { identical(out[i], result_of(kernel, xs[i])) }

  fill_by(xs, edit out, _ => kernel)
}

// Like fill, with a kernel for each position. Call it from a simd function.
pub inline fn fill_by<T: Real, K: Kernel<T>>(xs: [T], edit out: [T], kernel_at: pure fn(Int) -> K) {
  require out.size == xs.size

  claim every i in 0..xs.size { identical(out[i], result_of(kernel_at(i), xs[i])) }

  if xs.size < row_size {
    for i, x in xs { out[i] = result_of(kernel_at(i), x) }
    return
  }

  // The last row overlaps the one before it, unless the rows come out even.
  for start in 0..xs.size by row_size {
    invariant every i in 0..min(start, xs.size) {
      identical(out[i], result_of(kernel_at(i), xs[i]))
    }

    fill_row(xs, edit out, min(start, xs.size - row_size), kernel_at)
  }
}

inline fn fill_row<T: Real, K: Kernel<T>>(
  xs: [T],
  edit out: [T],
  at: Size,
  kernel_at: pure fn(Int) -> K,
) {
  require at + row_size <= xs.size, out.size == xs.size

  claim every i in at..at + row_size { identical(out[i], result_of(kernel_at(i), xs[i])) }
  claim every i in 0..at { identical(out[i], (old out)[i]) }

  var inputs: [T; row_size] = [0.0; row_size], results: [T; row_size] = [0.0; row_size]
  var unusual: u32 = 0
  for k in 0..row_size {
    invariant every j in 0..k { identical(inputs[j], xs[at + j]) }

    inputs[k] = xs[at + k]
  }

  for k in 0..row_size {
    invariant if unusual == 0 {
      every j in 0..k { kernel_at(at + j).is_ordinary(inputs[j]) }
    }

    unusual |= if kernel_at(at + k).is_ordinary(inputs[k]) { 0 } else { u32(1) << k }
  }

  for k in 0..row_size {
    invariant every j in 0..k { identical(results[j], kernel_at(at + j).quick(inputs[j])) }

    results[k] = kernel_at(at + k).quick(inputs[k])
  }

  if unusual != 0 {
    for k in 0..row_size {
      invariant every j in 0..k {
        identical(results[j], result_of(kernel_at(at + j), inputs[j]))
      }

      invariant every j in k..row_size { identical(results[j], kernel_at(at + j).quick(inputs[j])) }

      kernel = kernel_at(at + k)
      careful = kernel.careful(inputs[k])
      results[k] = if kernel.is_ordinary(inputs[k]) { results[k] } else { careful }
    }
  }

  prove every j in 0..row_size {
    identical(results[j], result_of(kernel_at(at + j), xs[at + j]))
  }

  for k in 0..row_size {
    invariant every i in at..at + k { identical(out[i], results[i - at]) }
    invariant every i in 0..at { identical(out[i], (old out)[i]) }

    out[at + k] = results[k]
  }
}
