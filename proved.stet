// Laws that are only here for their proofs. The package's users can't import this file.
import ./listmath { Function, Version, choose }

// A generic function is proved for the types that it's called with.
pub fn choose_f64(function: Function<F64>, max_error: F64) -> Version<F64> {
  choose(function, max_error)
}

pub fn choose_f32(function: Function<F32>, max_error: F64) -> Version<F32> {
  choose(function, max_error)
}
