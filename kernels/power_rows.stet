// Runs powers over a list, with three rows under way at once.
//
// A power is one long chain of instructions, and a processor can't see far enough past it to start
// on the next row. So each pass of the loop does a different stage of three different rows.
import cpu/simd512
import ./logarithms { Divided }
import ./powers { Long, Power, divide_base, ln_for_power }
import ./real { Real }
import ./rows { last_row, prefetch, row_at, settle_row, store_last_row, store_row }

// Like rows.fill.
pub simd fn fill_powers<T: Real, level>(power: Power<T, level>, bases: [T]?, edit out: [T]) {
  require (bases?.size else out.size) == out.size

  simd512.enable()
  if T.float_bits() == 64 {
    fill_in_stages<T, level, 8>(bases, edit out, _ => [0.0; 8], _ => power)
  } else {
    fill_in_stages<T, level, 16>(bases, edit out, _ => [0.0; 16], _ => power)
  }
}

pub simd fn fill_pairs<T: Real, level>(bases: [T], exponents: [T], edit out: [T]) {
  require exponents.size == bases.size, out.size == bases.size

  simd512.enable()
  if T.float_bits() == 64 {
    fill_in_stages<T, level, 8>(
      bases,
      edit out,
      at => exponents_from<T, 8>(exponents, at),
      y => Power<T, level>(y),
    )
  } else {
    fill_in_stages<T, level, 16>(
      bases,
      edit out,
      at => exponents_from<T, 16>(exponents, at),
      y => Power<T, level>(y),
    )
  }
}

// Returns the row that starts at `at`, or the last row if no other comes after that one.
inline fn row_from<T: Real, n>(xs: [T], at: Size) -> [T; n] {
  require xs.size > 0

  if at + n < xs.size { row_at<T, n>(xs, at) } else { last_row<T, n>(xs) }
}

inline fn exponents_from<T: Real, n>(exponents: [T], at: Size) -> [T; n] {
  require exponents.size > 0

  prefetch<T, n>(exponents, at)
  row_from<T, n>(exponents, at)
}

// A row of bases after the first stage, and after the second. A field is a row of its own, so that
// it stays in a register.
data DividedRow<T: Real, n> { bases: [T; n], exponents: [T; n], fs: [T; n], quotients: [T; n] }
data LnRow<T: Real, n> { bases: [T; n], highs: [T; n], lows: [T; n] }

inline fn divide_row<T: Real, level, n>(bases: [T; n]) -> DividedRow<T, n> {
  var row = DividedRow { bases, exponents: bases, fs: bases, quotients: bases }
  for k in 0..n {
    parts = divide_base<T, level>(bases[k])
    (row.exponents[k], row.fs[k], row.quotients[k]) = (parts.exponent, parts.f, parts.quotient)
  }

  row
}

inline fn ln_row<T: Real, level, n>(divided: DividedRow<T, n>) -> LnRow<T, n> {
  var row = LnRow { bases: divided.bases, highs: divided.bases, lows: divided.bases }
  for k in 0..n {
    ln = ln_for_power<T, level>(Divided {
      exponent: divided.exponents[k],
      f: divided.fs[k],
      quotient: divided.quotients[k],
    })

    (row.highs[k], row.lows[k]) = (ln.high, ln.low)
  }

  row
}

inline fn raise_row<T: Real, level, n>(
  lns: LnRow<T, n>,
  power_at: pure fn(Int) -> Power<T, level>,
) -> [T; n] {
  settle_row(lns.bases, power_at, k => {
    power_at(k).raise(lns.bases[k], Long { high: lns.highs[k], low: lns.lows[k] })
  })
}

// A row is read three passes before it's written, as in rows.fill. So the last row is read before
// the one that it overlaps is written.
inline fn fill_in_stages<T: Real, level, n>(
  bases: [T]?,
  edit out: [T],
  exponents_at: pure fn(Size) -> [T; n],
  power_for: pure fn(T) -> Power<T, level>,
) {
  require (bases?.size else out.size) == out.size

  if out.is_empty() { return }
  zeros: [T; n] = [0.0; n]
  var divided = DividedRow { bases: zeros, exponents: zeros, fs: zeros, quotients: zeros }
  var lns = LnRow { bases: zeros, highs: zeros, lows: zeros }
  var unstarted = row_from<T, n>(bases else out[..], 0)
  for at in 0..out.size + 2 * n by n {
    var next_divided = divided, next_lns = lns
    if at < out.size {
      prefetch<T, n>(bases else out[..], at)
      prefetch<T, n>(out, at)
      next_divided = divide_row<T, level, n>(unstarted)
      if at + n < out.size { unstarted = row_from<T, n>(bases else out[..], at + n) }
    }

    if n <= at < out.size + n { next_lns = ln_row<T, level, n>(divided) }
    if at >= 2 * n {
      start = at - 2 * n
      exponents = exponents_at(start)
      results = raise_row<T, level, n>(lns, k => power_for(exponents[k]))
      if start + n < out.size {
        store_row(results, start, edit out)
      } else {
        store_last_row(results, edit out)
      }
    }

    (divided, lns) = (next_divided, next_lns)
  }
}
