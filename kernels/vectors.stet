// Runs a kernel over a list, a vector at a time. A vector is a register's worth of numbers, one in
// each SIMD lane.
import cpu/simd512
import ./real { Real }

// How far ahead of its work a loop asks for memory, which is 4 KB.
const vectors_ahead = 64

// A formula's result, which is harmless nonsense unless it's right. Make is_right a single
// comparison, since `and` and `or` cost several instructions each in SIMD lanes.
pub data Attempt<T: Real> { result: T, is_right: Bool }

// One version of one function. It has up to three formulas, each of which overrules the one before:
// quick, careful and last_word. Its members have no loops and no branches that skip work, so that
// they can run in SIMD lanes.
pub trait Kernel<T: Real>: Plain {
  // Tries a formula that suits everyday inputs, including a probability of 0 or a score of minus
  // infinity.
  quick(self, x: T) -> Attempt<T> uses nothing

  // The result for an input that quick gets wrong. By default, there are none.
  inline careful(self, x: T) -> T uses nothing { @quick(x).result }

  // Whether even careful's result can't be trusted. These last two members exist for a power near
  // overflow, which a cheap level's error could put on the wrong side. No other kernel has doubts.
  inline is_doubtful(self, _x: T) -> Bool uses nothing { false }

  // The result for a doubtful input. It's apart from careful so that only a vector with such an
  // input pays for it, and not every one with a NaN or a negative base.
  inline last_word(self, x: T) -> T uses nothing { @careful(x) }
}

// What a kernel gives for a number. The number alone chooses the formula, and never its neighbors.
pub spec fn result_of<T: Real, K: Kernel<T>>(kernel: K, x: T) -> T {
  settled(kernel, x, kernel.quick(x))
}

pub spec fn settled<T: Real, K: Kernel<T>>(kernel: K, x: T, attempt: Attempt<T>) -> T {
  if attempt.is_right { return attempt.result }
  if kernel.is_doubtful(x) { kernel.last_word(x) } else { kernel.careful(x) }
}

// Writes each input's result to the same position in out. With no inputs, it maps out in place.
pub simd fn fill<T: Real, K: Kernel<T>>(kernel: K, inputs: [T]?, edit out: [T]) {
  require (inputs?.size else out.size) == out.size

  claim every i in 0..out.size {
    identical(out[i], result_of(kernel, (inputs else old out)[i]))
  }

  simd512.enable()
  if T.lane_count == 8 {
    fill_by_vectors<T, K, 8>(kernel, inputs, edit out)
  } else {
    fill_by_vectors<T, K, 16>(kernel, inputs, edit out)
  }
}

inline fn fill_by_vectors<T: Real, K: Kernel<T>, n>(kernel: K, inputs: [T]?, edit out: [T]) {
  require (inputs?.size else out.size) == out.size

  claim every i in 0..out.size {
    identical(out[i], result_of(kernel, (inputs else old out)[i]))
  }

  spec xs = inputs else old out
  if out.is_empty() { return }

  // The last vector may overlap the one before it, so it's read before anything is written.
  last = last_vector<T, n>(inputs else out[..])
  if out.size > n {
    // A vector is read three passes early. Long lists often lie a few vectors apart, give or take
    // whole megabytes, and a processor then makes a read wait for a recent write to the other list.
    end = out.size - n
    var first = vector_at<T, n>(inputs else out[..], 0)
    var second = vector_at<T, n>(inputs else out[..], min(n, end))
    var third = vector_at<T, n>(inputs else out[..], min(2 * n, end))
    for at in 0..end by n {
      invariant every i in 0..at { identical(out[i], result_of(kernel, xs[i])) }
      invariant every i in at..out.size { identical(out[i], (old out)[i]) }
      invariant if at < end { is_vector(first, xs, at) }
      invariant if at + n < end { is_vector(second, xs, at + n) }
      invariant if at + 2 * n < end { is_vector(third, xs, at + 2 * n) }

      prefetch<T, n>(inputs else out[..], at)
      prefetch<T, n>(out, at)
      fourth = vector_at<T, n>(inputs else out[..], min(at + 3 * n, end))
      store_vector(map_vector(kernel, first), at, edit out)
      (first, second, third) = (second, third, fourth)
    }
  }

  store_last_vector(map_vector(kernel, last), edit out)
}

// Asks for a vector that will be needed soon. The processor's own guesses stop at each page's end.
pub inline fn prefetch<T: Real, n>(xs: [T], at: Size) { xs.prefetch(at + vectors_ahead * n) }

// Whether a vector has a list's numbers from start on, as far as the list goes.
pub spec fn is_vector<T: Real, n>(vector: [T; n], xs: [T], start: Int) -> Bool {
  start >= 0 and every i in start..min(start + n, xs.size) { identical(vector[i - start], xs[i]) }
}

pub inline fn vector_at<T: Real, n>(xs: [T], at: Size) -> [T; n] {
  require at + n <= xs.size

  claim is_vector(result, xs, at)

  var vector: [T; n] = [0.0; n]
  for k in 0..n { vector[k] = xs[at + k] }
  vector
}

pub inline fn each_lane<T: Real, n>(value_at: pure fn(Int) -> T) -> [T; n] {
  claim every k in 0..n { identical(result[k], value_at(k)) }

  var vector: [T; n] = [0.0; n]
  for k in 0..n { vector[k] = value_at(k) }
  vector
}

// This tries every lane, since stopping at the first would keep it out of the SIMD lanes.
pub inline fn any_lane<n>(holds_at: pure fn(Int) -> Bool) -> Bool {
  claim result == any k in 0..n { holds_at(k) }

  var found: u32 = 0
  for k in 0..n {
    found |= if holds_at(k) { u32(1) << k } else { 0 }
  }

  found != 0
}

// Whether a vector has been written from start on, as far as the list goes, and nothing else has.
pub spec fn is_stored<T: Real, n>(vector: [T; n], start: Int, before: [T], after: [T]) -> Bool {
  after.size == before.size and every i in 0..after.size {
    identical(after[i], if start <= i < start + n { vector[i - start] } else { before[i] })
  }
}

pub inline fn store_vector<T: Real, n>(vector: [T; n], at: Size, edit out: [T]) {
  require at + n <= out.size

  claim is_stored(vector, at, old out, out)

  for k in 0..n { out[at + k] = vector[k] }
}

// Returns a list's last n numbers. A shorter list is padded with copies of its last number. Those
// are loaded one by one, since copying them through memory stalls a processor without AVX-512.
pub inline fn last_vector<T: Real, n>(xs: [T]) -> [T; n] {
  require xs.size > 0

  claim is_vector(result, xs, max(0, xs.size - n))

  if xs.size >= n { return vector_at<T, n>(xs, xs.size - n) }
  var vector: [T; n] = [xs[0]; n]
  if xs.size > 1 {
    for k in 0..n { vector[k] = xs[min(k, xs.size - 1)] }
  }

  vector
}

pub inline fn store_last_vector<T: Real, n>(vector: [T; n], edit out: [T]) {
  claim is_stored(vector, max(0, out.size - n), old out, out)

  if out.size >= n {
    store_vector(vector, out.size - n, edit out)
  } else {
    out.copy_from(vector[..out.size])
  }
}

inline fn map_vector<T: Real, K: Kernel<T>, n>(kernel: K, xs: [T; n]) -> [T; n] {
  claim every k in 0..n { identical(result[k], result_of(kernel, xs[k])) }

  settle_lanes(xs, _ => kernel, k => kernel.quick(xs[k]))
}

// Returns each lane's attempt if it's right, and otherwise its kernel's careful result or last
// word. Each formula is a pass over all the lanes, which is skipped unless one of them needs it.
pub inline fn settle_lanes<T: Real, K: Kernel<T>, n>(
  xs: [T; n],
  kernel_at: pure fn(Int) -> K,
  attempt_at: pure fn(Int) -> Attempt<T>,
) -> [T; n] {
  claim every k in 0..n {
    identical(result[k], settled(kernel_at(k), xs[k], attempt_at(k)))
  }

  var results: [T; n] = [0.0; n]
  if try_lanes(edit results, attempt_at) { return results }

  quick = results
  if try_lanes(edit results, k => retried(kernel_at(k), xs[k], attempt_at(k), quick[k])) {
    return results
  }

  each_lane(k => overruled(kernel_at(k), xs[k], attempt_at(k), results[k]))
}

// Writes each lane's result, and returns whether they're all right. It has a mask of its own, to do
// both in one loop. With each_lane and then any_lane, powers took up to 25% longer.
inline fn try_lanes<T: Real, n>(
  edit results: [T; n],
  attempt_at: pure fn(Int) -> Attempt<T>,
) -> Bool {
  claim every k in 0..n { identical(results[k], attempt_at(k).result) }
  claim result == every k in 0..n { attempt_at(k).is_right }

  var wrong: u32 = 0
  for k in 0..n {
    invariant (wrong == 0) == every j in 0..k { attempt_at(j).is_right }

    attempt = attempt_at(k)
    results[k] = attempt.result
    wrong |= if attempt.is_right { 0 } else { u32(1) << k }
  }

  wrong == 0
}

// This and overruled work out their formula before they choose, since a branch that skipped it
// would keep it out of the SIMD lanes.
inline fn retried<T: Real, K: Kernel<T>>(
  kernel: K,
  x: T,
  quick: Attempt<T>,
  so_far: T,
) -> Attempt<T> {
  careful = kernel.careful(x)
  Attempt {
    result: if quick.is_right { so_far } else { careful },
    is_right: not kernel.is_doubtful(x),
  }
}

inline fn overruled<T: Real, K: Kernel<T>>(kernel: K, x: T, quick: Attempt<T>, so_far: T) -> T {
  last_word = kernel.last_word(x)
  if quick.is_right | (not kernel.is_doubtful(x)) { so_far } else { last_word }
}
