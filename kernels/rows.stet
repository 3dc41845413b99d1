// Runs a kernel over a list, a row of SIMD lanes at a time.
import ./real { Real }

const row_size = 16

// One version of one function. Its members have no loops and no branches that skip work, so that
// they can run in SIMD lanes.
pub trait Kernel<T: Real> {
  is_ordinary(self, x: T) -> Bool uses nothing

  // The result for an ordinary input. It's harmless nonsense for any other.
  quick(self, x: T) -> T uses nothing

  // The result for any other input.
  careful(self, x: T) -> T uses nothing
}

// What a kernel gives for a number. The number alone chooses the formula, and never its neighbors.
pub inline fn result_of<T: Real, K: Kernel<T>>(kernel: K, x: T) -> T {
  if kernel.is_ordinary(x) { kernel.quick(x) } else { kernel.careful(x) }
}

pub simd fn fill<T: Real, K: Kernel<T>>(kernel: K, xs: [T], edit out: [T]) {
  require out.size == xs.size

  if xs.size < row_size {
    for i, x in xs { out[i] = result_of(kernel, x) }
    return
  }

  // The last row overlaps the one before it, unless the rows come out even.
  for start in 0..xs.size by row_size {
    fill_row(kernel, xs, edit out, min(start, xs.size - row_size))
  }
}

inline fn fill_row<T: Real, K: Kernel<T>>(kernel: K, xs: [T], edit out: [T], at: Size) {
  require at + row_size <= xs.size, out.size == xs.size

  var inputs: [T; row_size] = [0.0; row_size], results: [T; row_size] = [0.0; row_size]
  var unusual: u32 = 0
  for k in 0..row_size { inputs[k] = xs[at + k] }
  for k in 0..row_size {
    unusual |= if kernel.is_ordinary(inputs[k]) { 0 } else { u32(1) << k }
  }

  for k in 0..row_size { results[k] = kernel.quick(inputs[k]) }

  if unusual != 0 {
    for k in 0..row_size {
      careful = kernel.careful(inputs[k])
      results[k] = if kernel.is_ordinary(inputs[k]) { results[k] } else { careful }
    }
  }

  for k in 0..row_size { out[at + k] = results[k] }
}
