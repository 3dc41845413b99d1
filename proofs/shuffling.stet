// Lemmas for the law that a row can be shuffled and padded.
part of proved

// A row's top is one of its scores, unless it has none, and no score would raise it.
proof fn top_is_highest<T: Real>(row: [T]) {
  claim top_in(row) == -T.infinity() or any score in row { identical(score, top_in(row)) }
  claim every score in row { identical(max(top_in(row), score), top_in(row)) }

  if row.size > 0 { top_is_highest(row[..row.size - 1]) }
}

proof fn same_top<T: Real>(a: [T], b: [T], value_of: fn(T) -> T) {
  require has_same_choices(a, b), value_of(-T.infinity()) == -T.infinity()

  claim identical(top_in(a.map(value_of)), top_in(b.map(value_of)))

  top_is_highest(a.map(value_of))
  top_is_highest(b.map(value_of))
  permutation_has_same_items(choices(a), choices(b))
}

proof fn same_sum<T: Real>(a: [T], b: [T], term: fn(T) -> Int) {
  require has_same_choices(a, b), term(-T.infinity()) == 0

  claim a.sum(term) == b.sum(term)

  // Without their padding, the rows differ only in order, which a sum of integers ignores.
  permutation_sum(choices(a), choices(b), term)
}

proof fn same_total<T: Real>(a: [T], b: [T], weigh: fn(T) -> T) {
  require has_same_choices(a, b), identical(weigh(-T.infinity()), T(0))

  claim identical(exact_total(a.map(weigh)), exact_total(b.map(weigh)))

  prove units_of(T(0)).coarse == 0 and units_of(T(0)).fine == 0

  same_sum(a, b, score => units_of(weigh(score)).coarse)
  same_sum(a, b, score => units_of(weigh(score)).fine)
}

proof fn same_ties<T: Real>(a: [T], b: [T], top: T) {
  require has_same_choices(a, b), top != -T.infinity()

  claim a.count(score => score == top) == b.count(score => score == top)

  same_sum(a, b, score => Int(score == top))
}

// Whether a version can have this temperature.
spec fn is_usable<T: Real>(temperature: Temperature<T>) -> Bool {
  temperature.value.is_finite()
    and temperature.value > 0.0
    and identical(temperature, Temperature(temperature.value))
}

proof fn padding_weighs_nothing<T: Real, level>(temperature: Temperature<T>, top: T) {
  require is_usable(temperature)

  claim identical(weight_of<T, level>(temperature, -T.infinity(), top), T(0))

  has_sound_factors(temperature.value)
  ruled_out_has_endless_gap(Divisor(temperature.value), top)
}

proof fn same_rivals<T: Real, level>(temperature: Temperature<T>, a: [T], b: [T], top: T) {
  require has_same_choices(a, b), top.is_finite(), is_usable(temperature)

  claim identical(
    rivals_in<T, level>(temperature, a, top),
    rivals_in<T, level>(temperature, b, top),
  )

  spec lower_a = a.map(score => below(score, top))
  spec lower_b = b.map(score => below(score, top))
  spec runner_up = top_in(lower_a)
  same_ties(a, b, top)
  same_top(a, b, score => below(score, top))
  padding_weighs_nothing<T, level>(temperature, runner_up)
  same_total(a, b, score => weight_of<T, level>(temperature, below(score, top), runner_up))

  // The lower scores of a have the weights that were just totaled.
  prove identical(
    lower_a.map(score => weight_of<T, level>(temperature, score, runner_up)),
    a.map(score => weight_of<T, level>(temperature, below(score, top), runner_up)),
  )

  // So do those of b.
  prove identical(
    lower_b.map(score => weight_of<T, level>(temperature, score, runner_up)),
    b.map(score => weight_of<T, level>(temperature, below(score, top), runner_up)),
  )
}

proof fn same_result_at<T: Real, level>(
  function: RowFunction,
  temperature: Temperature<T>,
  a: [T],
  b: [T],
  score: T,
) {
  require has_same_choices(a, b), is_usable(temperature)

  claim identical(
    result_in<T, level>(function, temperature, a, score),
    result_in<T, level>(function, temperature, b, score),
  )

  spec top = top_in(a)
  same_top(a, b, other => other)

  // This is why padding leaves the total alone.
  padding_weighs_nothing<T, level>(temperature, top)
  same_total(a, b, other => weight_of<T, level>(temperature, other, top))
  if top != -T.infinity() { same_ties(a, b, top) }
  if top.is_finite() { same_rivals<T, level>(temperature, a, b, top) }
}

proof fn same_result<T: Real>(version: RowVersion<T>, a: [T], b: [T], score: T) {
  require has_same_choices(a, b)

  claim identical(version.result_in(a, score), version.result_in(b, score))

  spec (function, temperature) = (version.function, Temperature(version.temperature))
  match version.level {
    :rough => same_result_at<T, real.rough>(function, temperature, a, b, score)
    :fair => same_result_at<T, real.fair>(function, temperature, a, b, score)
    :single => same_result_at<T, real.single>(function, temperature, a, b, score)
    :fine => same_result_at<T, real.fine>(function, temperature, a, b, score)
    :double => same_result_at<T, real.double>(function, temperature, a, b, score)
  }
}

proof fn same_output<T: Real>(version: RowVersion<T>, a: Output<T>, b: Output<T>) {
  claim ignores_order(version, a, b)

  spec (row_a, row_b) = (a.row(version.function), b.row(version.function))
  if has_same_choices(row_a, row_b) {
    same_result(version, row_a, row_b, a.scores.get(a.at) else 0.0)
  }
}
