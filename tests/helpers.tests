// What the tests of rows share.
import listmath { Real, RowFunction, RowVersion }

pub const infinity = F64.infinity()
pub const nan = F64.nan()

pub fn all_row_versions<T: Real>() -> List<RowVersion<T>> {
  RowFunction.all.flat_map(function => listmath.row_versions<T>(function))
}

// Whether two lists are the same, counting NaN as itself and telling 0 from -0.
pub fn is_same<T: Real>(found: [T], expected: [T]) -> Bool {
  found.map(x => F64(x).bits()) == expected.map(x => F64(x).bits())
}

// Five rows of three, with every kind of edge.
pub const five_rows: List<F64> = [
  [1.0, 2.0, 3.0],
  [nan, infinity, 0.0],
  [-infinity, -infinity, -infinity],
  [infinity, 5.0, -infinity],
  [infinity, infinity, 0.0],
].flat_map(row => row.list())
