// Lemmas for the laws about extreme inputs.
part of proved

// A huge input reduces to a power of two that's out of range on the same side.
proof fn huge_input_overshoots<T: Real>(x: T) {
  claim if 2100.0 <= x and F64(x) <= 1e50 { reduce(x, true).k_plus_rounder - T.rounder > 2000.0 }
  claim if -2100.0 >= x and F64(x) >= -1e50 { reduce(x, true).k_plus_rounder - T.rounder < -2000.0 }
}

spec fn power_at<T: Real, level>(x: T, y: T) -> T { result_of(Power<T, level>(y), x) }

spec fn is_right_at<T: Real, level>(x: T, y: T) -> Bool {
  if special_power(x, y) is some(answer) { identical(power_at<T, level>(x, y), answer) }
}

proof fn special_power_at_every_level<T: Real>(x: T, y: T) {
  claim is_right_at<T, real.rough>(x, y) by { special_power_at<T, real.rough>(x, y) }
  claim is_right_at<T, real.fair>(x, y) by { special_power_at<T, real.fair>(x, y) }
  claim is_right_at<T, real.single>(x, y) by { special_power_at<T, real.single>(x, y) }
  claim is_right_at<T, real.fine>(x, y) by { special_power_at<T, real.fine>(x, y) }
  claim is_right_at<T, real.double>(x, y) by { special_power_at<T, real.double>(x, y) }
}

proof fn special_power_at<T: Real, level>(x: T, y: T) {
  claim is_right_at<T, level>(x, y)

  if x.is_nan() or y.is_nan() { nan_spreads<T, level>(x, y) }
  if y == 0.0 { zero_exponent_gives_one<T, level>(y) }
  if y < 0.0 or y > 0.0 { zeros_and_infinities_go_to_an_end<T, level>(y) }
}

// The prover only works out a formula on constants, so the steps below name each special value.
proof fn nan_spreads<T: Real, level>(x: T, y: T) {
  spec nan = T.nan()
  claim if x != 1.0 { power_at<T, level>(x, nan).is_nan() }
  claim if y != 0.0 { power_at<T, level>(nan, y).is_nan() }
  claim identical(power_at<T, level>(1.0, nan), T(1))

  spec lost = Reduced { k_plus_rounder: nan, rest: nan }
  prove identical(nan * y, nan)
  prove identical(reduce(nan, level >= T.best_level), lost)
  prove expand_carefully<T, level>(lost).is_nan()
  prove if y != 0.0 { Power<T, level>(y).careful(nan).is_nan() }
  prove not T.has_same_bits(real.without_nan(x), -2.0)
  prove not Power<T, level>(nan).quick(x).is_right
  prove if x != 1.0 { Power<T, level>(nan).careful(x).is_nan() }
  prove not Power<T, level>(nan).is_doubtful(x)
  quick_gives_up<T, level>(y)
  specials_leave_no_doubt<T, level>(y)
}

proof fn zero_exponent_gives_one<T: Real, level>(y: T) {
  require y == 0.0

  claim gives_one<T, level>(y)

  prove gives_one<T, level>(0.0) and gives_one<T, level>(-0.0)
}

spec fn gives_one<T: Real, level>(y: T) -> Bool {
  identical(power_at<T, level>(0.0, y), T(1))
    and identical(power_at<T, level>(-0.0, y), T(1))
    and identical(power_at<T, level>(T.infinity(), y), T(1))
    and identical(power_at<T, level>(-T.infinity(), y), T(1))
    and identical(power_at<T, level>(T.nan(), y), T(1))
}

proof fn zeros_and_infinities_go_to_an_end<T: Real, level>(y: T) {
  require y < 0.0 or y > 0.0

  claim is_right_at<T, level>(0.0, y)
  claim is_right_at<T, level>(-0.0, y)
  claim is_right_at<T, level>(T.infinity(), y)
  claim is_right_at<T, level>(-T.infinity(), y)

  quick_gives_up<T, level>(y)
  specials_leave_no_doubt<T, level>(y)
  careful_goes_to_an_end<T, level>(y)
}

// The only special base that the quick formula takes on is 0, to a positive power.
proof fn quick_gives_up<T: Real, level>(y: T) {
  spec power = Power<T, level>(y)
  claim not power.quick(T.nan()).is_right
  claim not power.quick(T.infinity()).is_right
  claim not power.quick(-T.infinity()).is_right
  claim not power.quick(-0.0).is_right
  claim if y < 0.0 { not power.quick(0.0).is_right }
  claim if y > 0.0 { identical(result_of(power, T(0)), T(0)) }

  prove not T.has_same_bits(0.0, -2.0)
}

// No special base has a finite logarithm, so its power is never near overflow.
proof fn specials_leave_no_doubt<T: Real, level>(y: T) {
  spec power = Power<T, level>(y)
  claim not power.is_doubtful(T.nan())
  claim not power.is_doubtful(T.infinity()) and not power.is_doubtful(-T.infinity())
  claim not power.is_doubtful(0.0) and not power.is_doubtful(-0.0)
}

proof fn careful_goes_to_an_end<T: Real, level>(y: T) {
  require y < 0.0 or y > 0.0

  spec infinity = T.infinity()
  spec power = Power<T, level>(y)
  claim identical(power.careful(0.0), if y > 0.0 { T(0) } else { infinity })
  claim identical(power.careful(infinity), if y > 0.0 { infinity } else { T(0) })
  claim identical(power.careful(-0.0), flipped_if_odd(y, power.careful(0.0)))
  claim identical(power.careful(-infinity), flipped_if_odd(y, power.careful(infinity)))

  prove if y > 0.0 {
    identical(infinity * y, infinity) and identical(-infinity * y, -infinity)
  }

  prove if y < 0.0 {
    identical(infinity * y, -infinity) and identical(-infinity * y, infinity)
  }

  prove reduce(infinity, level >= T.best_level).k_plus_rounder == infinity
  prove reduce(-infinity, level >= T.best_level).k_plus_rounder == -infinity
}
