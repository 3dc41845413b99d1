// Runs powers over a list, with three rows under way at once.
//
// A power is one long chain of instructions, and a processor can't see far enough past it to start
// on the next row. So each pass of the loop does a different stage of three different rows.
import cpu/simd512
import ./logarithms { Divided }
import ./powers { Long, Power, divide_base, ln_for_power }
import ./real { Real }
import ./rows {
  is_row, is_stored, last_row, prefetch, result_of, row_at, settle_row, store_last_row, store_row,
}

// Like rows.fill.
pub simd fn fill_powers<T: Real, level>(power: Power<T, level>, bases: [T]?, edit out: [T]) {
  require (bases?.size else out.size) == out.size

  claim every i in 0..out.size { identical(out[i], result_of(power, (bases else old out)[i])) }

  simd512.enable()
  if T.row_size == 8 {
    fill_in_stages<T, level, 8>(bases, edit out, none, _ => power)
  } else {
    fill_in_stages<T, level, 16>(bases, edit out, none, _ => power)
  }
}

pub simd fn fill_pairs<T: Real, level>(bases: [T], exponents: [T], edit out: [T]) {
  require exponents.size == bases.size, out.size == bases.size

  claim every i in 0..out.size {
    identical(out[i], result_of(Power<T, level>(exponents[i]), bases[i]))
  }

  simd512.enable()
  if T.row_size == 8 {
    fill_in_stages<T, level, 8>(bases, edit out, exponents, y => Power<T, level>(y))
  } else {
    fill_in_stages<T, level, 16>(bases, edit out, exponents, y => Power<T, level>(y))
  }
}

// Where the row for a position starts. The last row is moved back to fit, if there's room.
spec fn start_for(at: Int, size: Int, n: Int) -> Int { max(0, min(at, size - n)) }

inline fn row_for<T: Real, n>(xs: [T], at: Size) -> [T; n] {
  require xs.size > 0

  claim is_row(result, xs, start_for(at, xs.size, n))

  if at + n < xs.size { row_at<T, n>(xs, at) } else { last_row<T, n>(xs) }
}

inline fn store_row_for<T: Real, n>(row: [T; n], at: Size, edit out: [T]) {
  claim is_stored(row, start_for(at, out.size, n), old out, out)

  if at + n < out.size { store_row(row, at, edit out) } else { store_last_row(row, edit out) }
}

// A row of bases after the first stage, and after the second. A field is a row of its own, so that
// it stays in a register.
data DividedRow<T: Real, n> { bases: [T; n], exponents: [T; n], fs: [T; n], quotients: [T; n] }
data LnRow<T: Real, n> { bases: [T; n], highs: [T; n], lows: [T; n] }

inline fn DividedRow.lane(self, k: Int) -> Divided<T> {
  require 0 <= k < n

  Divided { exponent: @exponents[k], f: @fs[k], quotient: @quotients[k] }
}

inline fn LnRow.lane(self, k: Int) -> Long<T> {
  require 0 <= k < n

  Long { high: @highs[k], low: @lows[k] }
}

spec fn is_divided<T: Real, level, n>(row: DividedRow<T, n>) -> Bool {
  every k in 0..n { identical(row.lane(k), divide_base<T, level>(row.bases[k])) }
}

spec fn is_ln<T: Real, level, n>(row: LnRow<T, n>) -> Bool {
  every k in 0..n {
    identical(row.lane(k), ln_for_power<T, level>(divide_base<T, level>(row.bases[k])))
  }
}

inline fn divide_row<T: Real, level, n>(bases: [T; n]) -> DividedRow<T, n> {
  claim identical(result.bases, bases) and is_divided<T, level, n>(result)

  var row = DividedRow { bases, exponents: bases, fs: bases, quotients: bases }
  for k in 0..n {
    parts = divide_base<T, level>(bases[k])
    (row.exponents[k], row.fs[k], row.quotients[k]) = (parts.exponent, parts.f, parts.quotient)
  }

  row
}

inline fn ln_row<T: Real, level, n>(divided: DividedRow<T, n>) -> LnRow<T, n> {
  claim identical(result.bases, divided.bases)
  claim if is_divided<T, level, n>(divided) { is_ln<T, level, n>(result) }

  var row = LnRow { bases: divided.bases, highs: divided.bases, lows: divided.bases }
  for k in 0..n {
    ln = ln_for_power<T, level>(divided.lane(k))
    (row.highs[k], row.lows[k]) = (ln.high, ln.low)
  }

  row
}

inline fn raise_row<T: Real, level, n>(
  lns: LnRow<T, n>,
  power_at: pure fn(Int) -> Power<T, level>,
) -> [T; n] {
  claim if is_ln<T, level, n>(lns) {
    every k in 0..n { identical(result[k], result_of(power_at(k), lns.bases[k])) }
  }

  settle_row(lns.bases, power_at, k => power_at(k).raise(lns.bases[k], lns.lane(k)))
}

// With no exponents, power_for is given zeros. A row is read three passes before it's written, as
// in rows.fill, so the last row is read before the one that it overlaps is written.
inline fn fill_in_stages<T: Real, level, n>(
  bases: [T]?,
  edit out: [T],
  exponents: [T]?,
  power_for: pure fn(T) -> Power<T, level>,
) {
  require (bases?.size else out.size) == out.size, (exponents?.size else out.size) == out.size

  claim every i in 0..out.size {
    identical(out[i], result_of(power_for(exponent_at(exponents, i)), (bases else old out)[i]))
  }

  spec xs = bases else old out
  if out.is_empty() { return }
  zeros: [T; n] = [0.0; n]
  var unstarted = row_for<T, n>(bases else out[..], 0)
  var divided = DividedRow { bases: zeros, exponents: zeros, fs: zeros, quotients: zeros }
  var lns = LnRow { bases: zeros, highs: zeros, lows: zeros }
  for at in 0..out.size + 2 * n by n {
    invariant every i in 0..min(at - 2 * n, out.size) {
      identical(out[i], result_of(power_for(exponent_at(exponents, i)), xs[i]))
    }

    invariant every i in max(0, at - 2 * n)..out.size { identical(out[i], (old out)[i]) }
    invariant if at < out.size { is_row(unstarted, xs, start_for(at, out.size, n)) }
    invariant if 0 < at < out.size + n {
      is_row(divided.bases, xs, start_for(at - n, out.size, n)) and is_divided<T, level, n>(divided)
    }

    invariant if n < at < out.size + 2 * n {
      is_row(lns.bases, xs, start_for(at - 2 * n, out.size, n)) and is_ln<T, level, n>(lns)
    }

    var next_divided = divided, next_lns = lns
    if at < out.size {
      prefetch<T, n>(bases else out[..], at)
      prefetch<T, n>(out, at)
      next_divided = divide_row<T, level, n>(unstarted)
      if at + n < out.size { unstarted = row_for<T, n>(bases else out[..], at + n) }
    }

    if n <= at < out.size + n { next_lns = ln_row<T, level, n>(divided) }
    if at >= 2 * n {
      start = at - 2 * n
      var ys = zeros
      if exponents is some(all) {
        prefetch<T, n>(all, start)
        ys = row_for<T, n>(all, start)
      }

      results = raise_row<T, level, n>(lns, k => power_for(ys[k]))

      // The row is right for the positions that it covers, so storing it extends the finished part.
      spec first = start_for(start, out.size, n)
      prove every i in first..min(first + n, out.size) {
        identical(ys[i - first], exponent_at(exponents, i))
      }

      prove every i in first..min(first + n, out.size) {
        identical(results[i - first], result_of(power_for(exponent_at(exponents, i)), xs[i]))
      }

      spec before = out
      store_row_for(results, start, edit out)
      prove every i in 0..first { identical(out[i], before[i]) }
      prove every i in first..min(first + n, out.size) {
        identical(out[i], result_of(power_for(exponent_at(exponents, i)), xs[i]))
      }
    }

    (divided, lns) = (next_divided, next_lns)
  }
}

spec fn exponent_at<T: Real>(exponents: [T]?, i: Int) -> T { (exponents else []).get(i) else 0.0 }
