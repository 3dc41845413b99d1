// The relative error that each version promises, from the cheapest version to the most accurate.
// The last is at the type's best level. Each is the worst error that has been measured, with some
// room above it. A step approximates nothing, so its one bound is the sum of its roundings.
part of listmath

// What a function promises at a level, if it has a version there.
spec fn promised_error<T: Real>(function: Function<T>, level: Level) -> F64? {
  bounds = error_bounds(function)
  levels_above = T.best_level - Int(level)
  if has_usable_edges(function) { bounds.get(bounds.size - 1 - levels_above) } else { none }
}

// Any function but a step has no edges to get wrong.
spec fn has_usable_edges<T: Real>(function: Function<T>) -> Bool {
  if function is :smoothstep(start, end) | :smootherstep(start, end) {
    -T.infinity() < start < end < T.infinity() or -T.infinity() < end < start < T.infinity()
  }
}

fn error_bounds<T: Real>(function: Function<T>) -> List<F64> {
  if T.float_bits() == 64 { f64_bounds(function) } else { f32_bounds(function) }
}

table f64_bounds<T: Real>(function: Function<T>) -> List<F64> {
  :exp or :exp2       => [2e-4, 1e-5, 1e-8, 3e-12, 3e-16]
  :expm1              => [7e-4, 3e-5, 2e-8, 8e-12, 4e-16]
  :ln or :log1p       => [5e-4, 1e-5, 4e-8, 5e-12, 4e-16]
  :log2 or :log10     => [5e-4, 1e-5, 4e-8, 5e-12, 5e-16]
  :power(_)           => [7e-3, 4e-5, 1e-8, 3e-12, 4e-16]
  :logistic           => [2e-4, 1e-5, 1e-8, 3e-12, 5e-16]
  :tanh               => [6e-4, 3e-5, 2e-8, 7e-12, 6e-16]
  :smoothstep(_, _)   => [1.3e-15]
  :smootherstep(_, _) => [2e-15]
}

table f32_bounds<T: Real>(function: Function<T>) -> List<F64> {
  :exp or :exp2       => [2e-4, 1e-5, 2e-7]
  :expm1              => [7e-4, 3e-5, 2e-7]
  :ln or :log1p       => [5e-4, 1e-5, 2e-7]
  :log2 or :log10     => [5e-4, 1e-5, 3e-7]
  :power(_)           => [1e-3, 3e-5, 2e-7]
  :logistic           => [2e-4, 1e-5, 3e-7]
  :tanh               => [6e-4, 3e-5, 3e-7]
  :smoothstep(_, _)   => [7e-7]
  :smootherstep(_, _) => [1.1e-6]
}

// What a function of a row promises at a level, if the type has that level.
spec fn promised_row_error<T: Real>(function: RowFunction, level: Level) -> F64? {
  row_error_bounds<T>(function).get(Int(level))
}

// A row's errors can line up in more ways than a survey will draw, so these are added up from the
// worst of their parts, with their roundings. A softmax has two exponentials, a log-softmax two and
// a logarithm, and a log-sum-exp one and the absolute error of a logarithm. A small log-sum-exp has
// a log-softmax's parts, but takes two of them from the level above, if there is one.
fn row_error_bounds<T: Real>(function: RowFunction) -> List<F64> {
  if T.float_bits() == 64 { f64_row_bounds(function) } else { f32_row_bounds(function) }
}

table f64_row_bounds(function: RowFunction) -> List<F64> {
  :softmax     => [4e-4, 2e-5, 2e-8, 6e-12, 1e-15]
  :log_softmax => [9e-4, 3e-5, 5e-8, 1e-11, 1.5e-15]
  :log_sum_exp => [4e-4, 2e-5, 2e-8, 5e-12, 1e-15]
}

table f32_row_bounds(function: RowFunction) -> List<F64> {
  :softmax     => [4e-4, 3e-5, 4e-7]
  :log_softmax => [9e-4, 3e-5, 4e-7]
  :log_sum_exp => [4e-4, 2e-5, 3e-7]
}
