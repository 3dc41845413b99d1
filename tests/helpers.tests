// What tests on any subject share.
import listmath { Real, Refusal }
import tasks

pub const infinity = F64.infinity()
pub const nan = F64.nan()

// Whether two lists are the same, counting NaN as itself and telling 0 from -0.
pub fn is_same<T: Real>(found: [T], expected: [T]) -> Bool {
  found.map(x => F64(x).bits()) == expected.map(x => F64(x).bits())
}

pub fn does_panic(work: fn()) -> Bool {
  tasks.isolated(() => work()) catch _ { return true }
  false
}

// Returns why a request for a version is refused, if it is.
pub fn refusal<V>(choose: fn() -> V fails Refusal) -> Refusal? {
  _ = choose() catch e { return e }
  none
}
