// Lemmas for the law that a choice that's ruled out stays ruled out.
part of proved

proof fn zero_stays_zero<T: Real>(scale: T) { claim is_no_chance(:softmax, T(0) * scale) }

proof fn bottom_stays_bottom<T: Real>(gap: T, excess: T) {
  require not (gap > -T.infinity())

  claim is_no_chance(:log_softmax, gap - excess)
}

proof fn padding_has_no_log<T: Real>(temperature: Temperature<T>, top: T, excess: T) {
  require is_usable(temperature)

  claim is_no_chance(:log_softmax, log_probability(temperature, -T.infinity(), top, excess))

  has_sound_factors(temperature.value)
  ruled_out_has_endless_gap(Divisor(temperature.value), top)
  bottom_stays_bottom(Divisor(temperature.value).gap(-T.infinity(), top).nearest, excess)
}

proof fn no_chance_at<T: Real, level>(
  function: RowFunction,
  temperature: Temperature<T>,
  row: [T],
) {
  require is_usable(temperature)

  claim is_no_chance(function, result_in<T, level>(function, temperature, row, -T.infinity()))

  spec top = top_in(row)
  padding_weighs_nothing<T, level>(temperature, top)
  zero_stays_zero(scale_for<T>(total_in<T, level>(temperature, row, top)))
  padding_has_no_log(temperature, top, excess_in<T, level>(temperature, row, top))
}

proof fn no_chance<T: Real>(version: RowVersion<T>, row: [T]) {
  claim gives_no_chance(version, row)

  spec (function, temperature) = (version.function, Temperature(version.temperature))
  match version.level {
    :rough => no_chance_at<T, real.rough>(function, temperature, row)
    :fair => no_chance_at<T, real.fair>(function, temperature, row)
    :single => no_chance_at<T, real.single>(function, temperature, row)
    :fine => no_chance_at<T, real.fine>(function, temperature, row)
    :double => no_chance_at<T, real.double>(function, temperature, row)
  }
}
