// What the tests of rows of scores share.
import listmath { Real, RowFunction, RowVersion }
import random { Rng }
import /reference/inputs
import ./helpers { infinity, nan }

pub fn all_row_versions<T: Real>(temperature: T = 1.0) -> List<RowVersion<T>> {
  RowFunction.all.flat_map(function => listmath.row_versions<T>(function, temperature))
}

// Returns a temperature from anywhere in the type's range, and now and then from its very ends.
pub fn any_temperature<T: Real>(edit rng: Rng) -> T {
  size = inputs.any_number<T>(edit rng).abs()
  if 0.0 < size < T.infinity() and rng.chance(0.8) { return size }
  if rng.chance(0.5) { T.max_value() } else { T(0).nextafter(1.0) * T(1 + rng.below(9)) }
}

pub fn request<T: Real>() -> F64 {
  if T.float_bits() == 64 { 1e-14 } else { 1e-6 }
}

// Maps scores with the version that meets the request.
pub fn results<T: Real>(
  function: RowFunction,
  scores: [T],
  width: Int? = none,
  temperature: T = 1.0,
) -> List<T> {
  listmath.choose_rows<T>(function, request<T>(), temperature).map(scores, width)
}

// Whether each result is within the request. A 0, a 1, an infinity or a NaN has to be exact.
pub fn is_close<T: Real>(found: [T], expected: [F64]) -> Bool {
  found.size == expected.size
    and List
      .filled_by(found.size, i => {
        (result, answer) = (F64(found[i]), expected[i])
        if answer == 0.0 or answer == 1.0 or not answer.is_finite() {
          return result.bits() == answer.bits()
        }

        (result - answer).abs() <= request<T>() * answer.abs()
      })
      .all(is_good => is_good)
}

// Five rows of three, with every kind of edge.
pub const five_rows: List<F64> = [
  [1.0, 2.0, 3.0],
  [nan, infinity, 0.0],
  [-infinity, -infinity, -infinity],
  [infinity, 5.0, -infinity],
  [infinity, infinity, 0.0],
].flat_map(row => row.list())
