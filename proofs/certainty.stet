// Lemmas for the law that the only score that isn't ruled out is certain.
part of proved

// The prover only works out a formula on constants, so the steps show that the top drops out.
proof fn top_weighs_in_full<T: Real, level>(temperature: Temperature<T>, top: T) {
  require top.is_finite(), is_usable(temperature)

  claim identical(weight_of<T, level>(temperature, top, top), T(full_weight))

  spec zero = T(0)
  prove zero - top == -top and zero - (zero - top) == top
  has_sound_factors(temperature.value)
  top_has_no_gap(Divisor(temperature.value), top)
  spec gap = exponent_of<T, level>(temperature, top, top)
  prove identical(gap.nearest, zero) and gap.lost == 0.0
  prove identical(weight_of<T, level>(Temperature<T>(1.0), 0.0, 0.0), T(full_weight))
  prove identical(weight_of<T, level>(Temperature<T>(1.0), -0.0, -0.0), T(full_weight))
}

const no_rivals = Rivals { ties: 0.0, runner_up: -F64.infinity(), lower_total: 0.0 }

proof fn no_runner_up_no_excess<T: Real, level>(temperature: Temperature<T>, top: T) {
  require top.is_finite(), is_usable(temperature)

  claim identical(excess_of<T, level>(temperature, top, no_rivals), T(0))

  spec bottom = -F64.infinity()
  has_sound_factors(F64(temperature.value))
  ruled_out_has_endless_gap(Divisor(F64(temperature.value)), F64(top))
  prove identical(bottom - F64(top), bottom)
  prove identical(excess_of<T, level>(Temperature<T>(1.0), 0.0, no_rivals), T(0))
}

proof fn lone_score_at<T: Real, level>(
  function: RowFunction,
  temperature: Temperature<T>,
  score: T,
) {
  require score.is_finite(), is_usable(temperature)

  claim identical(
    result_in<T, level>(function, temperature, [score], score),
    certain_answer(function, temperature.value, score, score),
  )
  claim identical(
    result_in<T, level>(function, temperature, [score], -T.infinity()),
    certain_answer(function, temperature.value, score, -T.infinity()),
  )

  spec row: [T] = [score]
  prove identical(top_in(row), score)
  top_weighs_in_full<T, level>(temperature, score)
  padding_weighs_nothing<T, level>(temperature, score)
  padding_weighs_nothing<T, level>(temperature, -T.infinity())
  prove identical(row.map(other => weight_of<T, level>(temperature, other, score)), [
    T(full_weight),
  ])
  prove identical(exact_total([T(full_weight)]), full_weight)
  prove identical(total_in<T, level>(temperature, row, score), full_weight)
  prove identical(exact_total([T(0)]), 0.0)
  prove identical(rivals_in<T, level>(temperature, row, score), no_rivals)
  no_runner_up_no_excess<T, level>(temperature, score)
  prove identical(excess_in<T, level>(temperature, row, score), T(0))
  has_sound_factors(temperature.value)
  top_has_no_gap(Divisor(temperature.value), score)
  ruled_out_has_endless_gap(Divisor(temperature.value), score)
  prove identical(score - score, T(0)) and -T.infinity() - score == -T.infinity()
  prove identical(T(full_weight) * scale_for<T>(full_weight), T(1))
  prove identical(T(0) * scale_for<T>(full_weight), T(0))
  prove identical(T(0) - T(0), T(0)) and identical(-T.infinity() - T(0), -T.infinity())
}

proof fn lone_score<T: Real>(version: RowVersion<T>, row: [T]) {
  claim is_certain_if_alone(version, row)

  if choices(row).size != 1 { return }
  spec score = choices(row)[0]
  if not score.is_finite() { return }

  // The results are what they would be if the row had only the score.
  same_result(version, row, [score], score)
  spec (function, temperature) = (version.function, Temperature(version.temperature))
  match version.level {
    :rough => lone_score_at<T, real.rough>(function, temperature, score)
    :fair => lone_score_at<T, real.fair>(function, temperature, score)
    :single => lone_score_at<T, real.single>(function, temperature, score)
    :fine => lone_score_at<T, real.fine>(function, temperature, score)
    :double => lone_score_at<T, real.double>(function, temperature, score)
  }
}
