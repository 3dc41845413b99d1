// Lemmas for the law that a choice that's ruled out stays ruled out.
part of proved

proof fn zero_stays_zero<T: Real>(scale: T) { claim is_no_chance(:softmax, T(0) * scale) }

proof fn bottom_stays_bottom<T: Real>(gap: T, excess: T) {
  require not (gap > -T.infinity())

  claim is_no_chance(:log_softmax, gap - excess)
}

proof fn padding_has_no_log<T: Real, mode>(temperature: T, top: T, excess: T) {
  require runs_in_mode<T, mode>(temperature)

  claim is_no_chance(
    :log_softmax,
    log_probability<T, mode>(temperature, -T.infinity(), top, excess),
  )

  has_sound_factors(temperature)
  ruled_out_has_endless_gap(Divisor(temperature), top)
  bottom_stays_bottom(Divisor(temperature).gap(-T.infinity(), top).nearest, excess)
}

proof fn no_chance_at<T: Real, level, mode>(function: RowFunction, temperature: T, row: [T]) {
  require runs_in_mode<T, mode>(temperature)

  claim is_no_chance(function, result_in<T, level, mode>(function, temperature, row, -T.infinity()))

  spec top = top_of(row)
  padding_weighs_nothing<T, level, mode>(temperature, top)
  zero_stays_zero(scale_for<T>(total_against<T, level, mode>(temperature, row, top)))
  padding_has_no_log<T, mode>(temperature, top, excess_in<T, level, mode>(temperature, row, top))
}

proof fn no_chance_in_mode<T: Real, mode>(version: RowVersion<T>, row: [T]) {
  require runs_in_mode<T, mode>(version.temperature)

  claim gives_no_chance(version, row)

  match version.level {
    :rough => no_chance_at<T, real.rough, mode>(version.function, version.temperature, row)
    :fair => no_chance_at<T, real.fair, mode>(version.function, version.temperature, row)
    :single => no_chance_at<T, real.single, mode>(version.function, version.temperature, row)
    :fine => no_chance_at<T, real.fine, mode>(version.function, version.temperature, row)
    :double => no_chance_at<T, real.double, mode>(version.function, version.temperature, row)
  }
}

proof fn no_chance<T: Real>(version: RowVersion<T>, row: [T]) {
  claim gives_no_chance(version, row)

  if version.temperature == 1.0 {
    no_chance_in_mode<T, undivided>(version, row)
  } else {
    no_chance_in_mode<T, divided>(version, row)
  }
}
