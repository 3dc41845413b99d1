// Runs powers over a list, with three vectors under way at once.
//
// A power is one long chain of instructions, and a processor can't see far enough past it to start
// on the next vector. So each pass of the loop does a different stage of three different vectors.
import cpu/simd512
import ./logarithms { LnParts }
import ./powers { Long, Power, base_parts, ln_for_power }
import ./real { Real }
import ./vectors {
  is_stored, is_vector, last_vector, prefetch, result_of, settle_lanes, store_last_vector,
  store_vector, vector_at,
}

// Like vectors.fill.
pub simd fn fill_powers<T: Real, level>(power: Power<T, level>, bases: [T]?, edit out: [T]) {
  require (bases?.size else out.size) == out.size

  claim every i in 0..out.size { identical(out[i], result_of(power, (bases else old out)[i])) }

  simd512.enable()
  if T.lane_count == 8 {
    fill_in_stages<T, level, 8>(bases, edit out, none, _ => power)
  } else {
    fill_in_stages<T, level, 16>(bases, edit out, none, _ => power)
  }
}

pub simd fn fill_pairs<T: Real, level>(bases: [T], exponents: [T], edit out: [T]) {
  require exponents.size == bases.size, out.size == bases.size

  claim every i in 0..out.size {
    identical(out[i], result_of(Power<T, level>(exponents[i]), bases[i]))
  }

  simd512.enable()
  if T.lane_count == 8 {
    fill_in_stages<T, level, 8>(bases, edit out, exponents, y => Power<T, level>(y))
  } else {
    fill_in_stages<T, level, 16>(bases, edit out, exponents, y => Power<T, level>(y))
  }
}

// Where the vector for a position starts. The last vector is moved back to fit, if there's room.
spec fn start_for(at: Int, size: Int, n: Int) -> Int { max(0, min(at, size - n)) }

inline fn vector_for<T: Real, n>(xs: [T], at: Size) -> [T; n] {
  require xs.size > 0

  claim is_vector(result, xs, start_for(at, xs.size, n))

  if at + n < xs.size { vector_at<T, n>(xs, at) } else { last_vector<T, n>(xs) }
}

inline fn store_vector_for<T: Real, n>(vector: [T; n], at: Size, edit out: [T]) {
  claim is_stored(vector, start_for(at, out.size, n), old out, out)

  if at + n < out.size {
    store_vector(vector, at, edit out)
  } else {
    store_last_vector(vector, edit out)
  }
}

// A vector of bases after the first stage, and after the second. A field is a vector of its own, so
// that it stays in a register.
data PartsVector<T: Real, n> { bases: [T; n], exponents: [T; n], fs: [T; n], quotients: [T; n] }
data LnVector<T: Real, n> { bases: [T; n], highs: [T; n], lows: [T; n] }

inline fn PartsVector.lane(self, k: Int) -> LnParts<T> {
  require 0 <= k < n

  LnParts { exponent: @exponents[k], f: @fs[k], quotient: @quotients[k] }
}

inline fn LnVector.lane(self, k: Int) -> Long<T> {
  require 0 <= k < n

  Long { high: @highs[k], low: @lows[k] }
}

spec fn has_parts<T: Real, level, n>(vector: PartsVector<T, n>) -> Bool {
  every k in 0..n {
    identical(vector.lane(k), base_parts<T, level>(vector.bases[k]))
  }
}

spec fn has_lns<T: Real, level, n>(vector: LnVector<T, n>) -> Bool {
  every k in 0..n {
    identical(vector.lane(k), ln_for_power<T, level>(base_parts<T, level>(vector.bases[k])))
  }
}

inline fn parts_vector<T: Real, level, n>(bases: [T; n]) -> PartsVector<T, n> {
  claim identical(result.bases, bases) and has_parts<T, level, n>(result)

  var vector = PartsVector { bases, exponents: bases, fs: bases, quotients: bases }
  for k in 0..n {
    lane = base_parts<T, level>(bases[k])
    (vector.exponents[k], vector.fs[k], vector.quotients[k]) =
      (lane.exponent, lane.f, lane.quotient)
  }

  vector
}

inline fn ln_vector<T: Real, level, n>(parts: PartsVector<T, n>) -> LnVector<T, n> {
  claim identical(result.bases, parts.bases)
  claim if has_parts<T, level, n>(parts) { has_lns<T, level, n>(result) }

  var vector = LnVector { bases: parts.bases, highs: parts.bases, lows: parts.bases }
  for k in 0..n {
    ln = ln_for_power<T, level>(parts.lane(k))
    (vector.highs[k], vector.lows[k]) = (ln.high, ln.low)
  }

  vector
}

inline fn raise_vector<T: Real, level, n>(
  lns: LnVector<T, n>,
  power_at: pure fn(Int) -> Power<T, level>,
) -> [T; n] {
  claim if has_lns<T, level, n>(lns) {
    every k in 0..n { identical(result[k], result_of(power_at(k), lns.bases[k])) }
  }

  settle_lanes(lns.bases, power_at, k => power_at(k).raise(lns.bases[k], lns.lane(k)))
}

// With no exponents, power_for is given zeros. A vector is read three passes before it's written,
// as in vectors.fill, so the last vector is read before the one that it overlaps is written.
inline fn fill_in_stages<T: Real, level, n>(
  bases: [T]?,
  edit out: [T],
  exponents: [T]?,
  power_for: pure fn(T) -> Power<T, level>,
) {
  require (bases?.size else out.size) == out.size, (exponents?.size else out.size) == out.size

  claim every i in 0..out.size {
    identical(out[i], result_of(power_for(exponent_at(exponents, i)), (bases else old out)[i]))
  }

  spec xs = bases else old out
  if out.is_empty() { return }
  zeros: [T; n] = [0.0; n]
  var unstarted = vector_for<T, n>(bases else out[..], 0)
  var parts = PartsVector { bases: zeros, exponents: zeros, fs: zeros, quotients: zeros }
  var lns = LnVector { bases: zeros, highs: zeros, lows: zeros }
  for at in 0..out.size + 2 * n by n {
    invariant every i in 0..min(at - 2 * n, out.size) {
      identical(out[i], result_of(power_for(exponent_at(exponents, i)), xs[i]))
    }

    invariant every i in max(0, at - 2 * n)..out.size { identical(out[i], (old out)[i]) }
    invariant if at < out.size { is_vector(unstarted, xs, start_for(at, out.size, n)) }
    invariant if 0 < at < out.size + n {
      is_vector(parts.bases, xs, start_for(at - n, out.size, n)) and has_parts<T, level, n>(parts)
    }

    invariant if n < at < out.size + 2 * n {
      is_vector(lns.bases, xs, start_for(at - 2 * n, out.size, n)) and has_lns<T, level, n>(lns)
    }

    var next_parts = parts, next_lns = lns
    if at < out.size {
      prefetch<T, n>(bases else out[..], at)
      prefetch<T, n>(out, at)
      next_parts = parts_vector<T, level, n>(unstarted)
      if at + n < out.size { unstarted = vector_for<T, n>(bases else out[..], at + n) }
    }

    if n <= at < out.size + n { next_lns = ln_vector<T, level, n>(parts) }
    if at >= 2 * n {
      start = at - 2 * n
      var ys = zeros
      if exponents is some(all) {
        prefetch<T, n>(all, start)
        ys = vector_for<T, n>(all, start)
      }

      results = raise_vector<T, level, n>(lns, k => power_for(ys[k]))

      // The vector is right for the positions that it covers, so storing it extends the finished
      // part.
      spec first = start_for(start, out.size, n)
      prove every i in first..min(first + n, out.size) {
        identical(ys[i - first], exponent_at(exponents, i))
      }

      prove every i in first..min(first + n, out.size) {
        identical(results[i - first], result_of(power_for(exponent_at(exponents, i)), xs[i]))
      }

      spec before = out
      store_vector_for(results, start, edit out)
      prove every i in 0..first { identical(out[i], before[i]) }
      prove every i in first..min(first + n, out.size) {
        identical(out[i], result_of(power_for(exponent_at(exponents, i)), xs[i]))
      }
    }

    (parts, lns) = (next_parts, next_lns)
  }
}

spec fn exponent_at<T: Real>(exponents: [T]?, i: Int) -> T { (exponents else []).get(i) else 0.0 }
