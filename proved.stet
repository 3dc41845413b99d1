// Laws that are only here for their proofs. The package's users can't import this file.
//
// No public law is generic. A generic one is only proved for F32 while something cites it, so it
// could stop being proved without a word. Instead, each law names both types.
must be proved

part proofs/certainty, proofs/extremes, proofs/ruling_out, proofs/shuffling

import ./kernels/divisor {
  Divisor, Gap, has_sound_factors, ruled_out_has_endless_gap, top_has_no_gap,
}
import ./kernels/exponentials { Reduced, expand_carefully, reduce }
import ./kernels/powers { Power }
import ./kernels/real
import ./kernels/score_rows { excess_in, result_in, rivals_in, row_behind, top_in, total_in }
import ./kernels/softmax {
  Rivals, below, excess_of, exponent_of, log_probability, reduce_gap, scale_for, weight_of,
}
import ./kernels/temperature { Temperature }
import ./kernels/totals { exact_total, full_weight, units_of }
import ./kernels/vectors { result_of }
import ./listmath {
  Function, PairVersion, Real, RowFunction, RowVersion, Version, choose, choose_pairs, choose_rows,
  pair_versions,
}

// A number's result is the same at any position in any list, whatever else the list holds.
pub proof fn position_is_ignored(f64: Version<F64>, f32: Version<F32>) {
  claim every lists: (List<F64>, List<F64>) { ignores_position(f64, lists.0, lists.1) }
  claim every lists: (List<F32>, List<F32>) { ignores_position(f32, lists.0, lists.1) }
}

spec fn ignores_position<T: Real>(version: Version<T>, xs: [T], ys: [T]) -> Bool {
  every i in 0..xs.size {
    every j in 0..ys.size {
      if identical(xs[i], ys[j]) { identical(version.map(xs)[i], version.map(ys)[j]) }
    }
  }
}

// So is a pair's, whatever other bases and exponents the lists hold.
pub proof fn pair_position_is_ignored(f64: PairVersion<F64>, f32: PairVersion<F32>) {
  claim every lists: (Pairs<F64>, Pairs<F64>) { ignores_pair_position(f64, lists.0, lists.1) }
  claim every lists: (Pairs<F32>, Pairs<F32>) { ignores_pair_position(f32, lists.0, lists.1) }
}

data Pairs<T: Real> { bases: List<T>, exponents: List<T> } where bases.size == exponents.size

spec fn ignores_pair_position<T: Real>(version: PairVersion<T>, a: Pairs<T>, b: Pairs<T>) -> Bool {
  every i in 0..a.bases.size {
    every j in 0..b.bases.size {
      if identical(a.bases[i], b.bases[j]) and identical(a.exponents[i], b.exponents[j]) {
        identical(version.map(a.bases, a.exponents)[i], version.map(b.bases, b.exponents)[j])
      }
    }
  }
}

// A pair gets the result that its base does from :power with that exponent, at the same level. So
// what's proved or surveyed of one holds for the other.
pub proof fn pairs_match_powers(f64: PairVersion<F64>, f32: PairVersion<F32>) {
  claim every power: Version<F64> { matches_power(f64, power) }
  claim every power: Version<F32> { matches_power(f32, power) }
}

spec fn matches_power<T: Real>(version: PairVersion<T>, power: Version<T>) -> Bool {
  if power.function is :power(exponent) and power.level == version.level {
    every base: T {
      identical(version.result_for(base, exponent), power.result_for(base))
    }
  }
}

// Shuffling a row, or padding it with minus infinity, changes no bit of a score's result or of the
// log-sum-exp. Nor do the list's other rows, or where the row is among them.
pub proof fn order_and_padding_are_ignored(f64: RowVersion<F64>, f32: RowVersion<F32>) {
  claim every two: (Output<F64>, Output<F64>) { ignores_order(f64, two.0, two.1) } by {
    same_output(f64, two.0, two.1)
  }

  claim every two: (Output<F32>, Output<F32>) { ignores_order(f32, two.0, two.1) } by {
    same_output(f32, two.0, two.1)
  }
}

// One position in the output for a list of rows.
data Output<T: Real> { scores: List<T>, width: Int?, at: Size }
  where if width is some(given_width) {
    given_width >= 1 and scores.size % given_width == 0
  } else {
    true
  }

spec fn Output.row(self, function: RowFunction) -> [T] {
  row_behind(function, @width else @scores.size, @scores, @at)
}

spec fn ignores_order<T: Real>(version: RowVersion<T>, a: Output<T>, b: Output<T>) -> Bool {
  function = version.function
  is_same_score = function is :log_sum_exp or identical(a.scores.get(a.at), b.scores.get(b.at))
  if is_same_score and has_same_choices(a.row(function), b.row(function)) {
    (first, second) = (version.map(a.scores, a.width), version.map(b.scores, b.width))
    if a.at < first.size and b.at < second.size { identical(first[a.at], second[b.at]) }
  }
}

// Whether two rows differ only in their order and their padding.
spec fn has_same_choices<T: Real>(a: [T], b: [T]) -> Bool { is_permutation(choices(a), choices(b)) }

spec fn choices<T: Real>(row: [T]) -> [T] { row.filter(score => score != -T.infinity()) }

// A row with a NaN or a plus infinity gets the answers that it should, as does one that's all ruled
// out.
pub proof fn edge_rows_are_right(f64: RowVersion<F64>, f32: RowVersion<F32>) {
  claim every row: List<F64> { has_right_edges(f64, row) } by { top_is_highest(row) }
  claim every row: List<F32> { has_right_edges(f32, row) } by { top_is_highest(row) }
}

spec fn has_right_edges<T: Real>(version: RowVersion<T>, row: [T]) -> Bool {
  every score: T {
    if edge_answer(version.function, row, score) is some(answer) {
      identical(version.result_in(row, score), answer)
    }
  }
}

spec fn edge_answer<T: Real>(function: RowFunction, row: [T], score: T) -> T? {
  infinity = T.infinity()
  if row.any(other => other.is_nan()) { return T.nan() }
  if row.all(other => other == -infinity) {
    return if function is :log_sum_exp { -infinity } else { T.nan() }
  }

  winners = row.count(other => other == infinity)
  if winners == 0 { return none }
  if winners > 1 and function is not :log_sum_exp { return T.nan() }
  certain_answer(function, 1.0, infinity, score)
}

// If just one score isn't ruled out, it's exactly certain, and its padding is exactly impossible.
// The log-sum-exp is that score over the temperature, rounded as a division is.
pub proof fn lone_scores_are_certain(f64: RowVersion<F64>, f32: RowVersion<F32>) {
  claim every row: List<F64> { is_certain_if_alone(f64, row) } by { lone_score(f64, row) }
  claim every row: List<F32> { is_certain_if_alone(f32, row) } by { lone_score(f32, row) }
}

spec fn is_certain_if_alone<T: Real>(version: RowVersion<T>, row: [T]) -> Bool {
  if choices(row).size == 1 and choices(row)[0].is_finite() {
    (winner, padding) = (choices(row)[0], -T.infinity())
    identical(
      version.result_in(row, winner),
      certain_answer(version.function, version.temperature, winner, winner),
    )
      and identical(
        version.result_in(row, padding),
        certain_answer(version.function, version.temperature, winner, padding),
      )
  }
}

// At any temperature, a choice that's ruled out never gets a chance. Its results are 0 and minus
// infinity, or else NaN.
pub proof fn ruled_out_stays_ruled_out(f64: RowVersion<F64>, f32: RowVersion<F32>) {
  claim every row: List<F64> { gives_no_chance(f64, row) } by { no_chance(f64, row) }
  claim every row: List<F32> { gives_no_chance(f32, row) } by { no_chance(f32, row) }
}

spec fn gives_no_chance<T: Real>(version: RowVersion<T>, row: [T]) -> Bool {
  is_no_chance(version.function, version.result_in(row, -T.infinity()))
}

spec fn is_no_chance<T: Real>(function: RowFunction, found: T) -> Bool {
  match function {
    :softmax => found == 0.0 or found.is_nan()
    :log_softmax => found == -T.infinity() or found.is_nan()
    :log_sum_exp => true
  }
}

// What a score gets in a row where only the winner counts.
spec fn certain_answer<T: Real>(function: RowFunction, temperature: T, winner: T, score: T) -> T {
  match function {
    :softmax => if score == winner { T(1) } else { T(0) }
    :log_softmax => if score == winner { T(0) } else { -T.infinity() }
    :log_sum_exp => if temperature == 1.0 { winner } else { winner / temperature }
  }
}

// The logarithm of one is exactly zero, and not -0.
pub proof fn log_of_one_is_zero(f64: Version<F64>, f32: Version<F32>) {
  claim has_zero_log_of_one(f64) and has_zero_log_of_one(f32)
}

spec fn has_zero_log_of_one<T: Real>(version: Version<T>) -> Bool {
  if version.function is :ln | :log2 | :log10 { identical(version.result_for(1.0), T(0)) }
}

// The infinities, the zeros and NaN get their true answers, with the right sign.
pub proof fn special_values_are_right(f64: Version<F64>, f32: Version<F32>) {
  claim has_right_special_values(f64) and has_right_special_values(f32)
}

spec fn has_right_special_values<T: Real>(version: Version<T>) -> Bool {
  (infinity, nan) = (T.infinity(), T.nan())
  match version.function {
    :exp | :exp2 => gives(version, [0.0, 1.0, 1.0, infinity])
    :expm1 => gives(version, [-1.0, -0.0, 0.0, infinity])
    :ln | :log2 | :log10 => gives(version, [nan, -infinity, -infinity, infinity])
    :log1p => gives(version, [nan, -0.0, 0.0, infinity])
    :logistic => gives(version, [0.0, 0.5, 0.5, 1.0])
    :tanh => gives(version, [-1.0, -0.0, 0.0, 1.0])
    // These depend on the exponent or the edges.
    :power(_) | :smoothstep(_, _) | :smootherstep(_, _) => true
  }
}

// Whether a version gives these answers for minus infinity, -0, 0 and infinity, and NaN for NaN.
spec fn gives<T: Real>(version: Version<T>, answers: [T; 4]) -> Bool {
  identical(version.result_for(-T.infinity()), answers[0])
    and identical(version.result_for(-0.0), answers[1])
    and identical(version.result_for(0.0), answers[2])
    and identical(version.result_for(T.infinity()), answers[3])
    and version.result_for(T.nan()).is_nan()
}

// An input far too large for the formulas gets the answer for the infinity on its side. The prover
// can't follow mul_add on an F64 of any size, so this stops at 1e50.
pub proof fn huge_inputs_reach_the_limit(f64: Version<F64>, f32: Version<F32>) {
  claim every x: F64 { reaches_the_limit(f64, x) } by { huge_input_overshoots(x) }
  claim every x: F32 { reaches_the_limit(f32, x) } by { huge_input_overshoots(x) }
}

spec fn reaches_the_limit<T: Real>(version: Version<T>, x: T) -> Bool {
  found = version.result_for(x)
  if version.function is :exp | :exp2 | :expm1 | :logistic | :tanh {
    (if x >= 2100.0 and F64(x) <= 1e50 { found == version.result_for(T.infinity()) })
      and (if x <= -2100.0 and F64(x) >= -1e50 { found == version.result_for(-T.infinity()) })
  }
}

// A logarithm that doesn't exist is NaN, and never a plausible number.
pub proof fn invalid_logarithms_are_nan(f64: Version<F64>, f32: Version<F32>) {
  claim every x: F64 { refuses_invalid_log(f64, x) }
  claim every x: F32 { refuses_invalid_log(f32, x) }
}

spec fn refuses_invalid_log<T: Real>(version: Version<T>, x: T) -> Bool {
  match version.function {
    :ln | :log2 | :log10 if x < 0.0 => version.result_for(x).is_nan()
    :log1p if x < -1.0 => version.result_for(x).is_nan()
    :log1p if x == -1.0 => version.result_for(-1.0) == -T.infinity()
    else => true
  }
}

// A base that's a zero, an infinity or NaN gets C's answer for every exponent, and so does every
// base for an exponent of NaN.
pub proof fn special_powers_are_right(f64: Version<F64>, f32: Version<F32>) {
  claim every base: F64 { has_right_special_power(f64, base) } by {
    if f64.function is :power(exponent) { special_power_at_every_level(base, exponent) }
  }

  claim every base: F32 { has_right_special_power(f32, base) } by {
    if f32.function is :power(exponent) { special_power_at_every_level(base, exponent) }
  }
}

spec fn has_right_special_power<T: Real>(version: Version<T>, base: T) -> Bool {
  if version.function is :power(exponent) and special_power(base, exponent) is some(answer) {
    identical(version.result_for(base), answer)
  }
}

// C's x^y, if x is a zero, an infinity or NaN, or y is NaN.
spec fn special_power<T: Real>(x: T, y: T) -> T? {
  if x != 0.0 and x.is_finite() and not y.is_nan() { return none }
  if y == 0.0 or x == 1.0 { return T(1) }
  if x.is_nan() or y.is_nan() { return T.nan() }
  size = if (x == 0.0) == (y > 0.0) { T(0) } else { T.infinity() }
  if x < 0.0 or identical(x, -T(0)) { flipped_if_odd(y, size) } else { size }
}

spec fn flipped_if_odd<T: Real>(y: T, size: T) -> T {
  if y.trunc() == y and (0.5 * y).trunc() != 0.5 * y { -size } else { size }
}

// A step is exactly 0 at its first edge and exactly 1 at its second.
// - This holds because `versions` checks it, and would panic. That it never does is only tested.
pub proof fn steps_are_exact_at_their_edges(f64: Version<F64>, f32: Version<F32>) {
  claim is_exact_at_edges(f64) and is_exact_at_edges(f32)
}

spec fn is_exact_at_edges<T: Real>(version: Version<T>) -> Bool {
  if version.function is :smoothstep(start, end) | :smootherstep(start, end) {
    identical(version.result_for(start), T(0)) and version.result_for(end) == 1.0
  }
}

// A step never overshoots: its result is from 0 to 1, unless it's NaN.
pub proof fn steps_stay_in_range(f64: Version<F64>, f32: Version<F32>) {
  claim every x: F64 { stays_in_range(f64, x) }
  claim every x: F32 { stays_in_range(f32, x) }
}

spec fn stays_in_range<T: Real>(version: Version<T>, x: T) -> Bool {
  if version.function is :smoothstep(_, _) | :smootherstep(_, _) {
    not (version.result_for(x) < 0.0 or version.result_for(x) > 1.0)
  }
}

// A generic function is proved for the types that it's used with, so all are used with both.
fn use_all<T: Real>(function: Function<T>, max_error: F64, edit xs: [T]) -> List<T> {
  version = choose(function, max_error)
  version.map_in_place(edit xs)
  for pairs in pair_versions<T>() { _ = pairs.survey() }
  _ = version.survey().max_error()
  row_version = choose_rows<T>(:softmax, max_error)
  row_version.map_in_place(edit xs)
  row_version.map_into(row_version.map(xs), edit xs)
  _ = row_version.survey().max_error()
  choose_pairs<T>(max_error).map(xs, version.map(xs))
}

pub fn use_f64(function: Function<F64>, max_error: F64, edit xs: [F64]) -> List<F64> {
  use_all(function, max_error, edit xs)
}

pub fn use_f32(function: Function<F32>, max_error: F64, edit xs: [F32]) -> List<F32> {
  use_all(function, max_error, edit xs)
}
