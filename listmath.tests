import sim
import ./reference/functions { answer_by_std, every_function }
import ./reference/plain
import ./tests/helpers { does_panic, infinity, is_same, nan, refusal }

fn all_versions<T: Real>() -> List<Version<T>> {
  functions = every_function<T>(exponents: [2.2, -3.0], edges: [(0.1, 2.3), (2.0, -0.5)])
  functions.flat_map(function => versions(function))
}

// Expects every version of a function, for both types, to give exactly these results.
fn expect_exactly(f64: Function<F64>, f32: Function<F32>, xs: [F64], expected: [F64]) {
  for version in versions(f64) { expect is_same(version.map(xs), expected) }
  for version in versions(f32) {
    expect is_same(version.map(xs.map(x => F32(x))), expected.map(y => F32(y)))
  }
}

test "a function prints as it's written" {
  names = all_versions<F32>()
    .filter(version => version.level == :single)
    .map(version => "{version.function}")
  expect names.join(" ")
    == "exp exp2 expm1 ln log1p log2 log10 power(2.2) power(-3) logistic tanh "
      + "smoothstep(0.1, 2.3) smootherstep(0.1, 2.3) smoothstep(2, -0.5) smootherstep(2, -0.5)"
}

// Choosing a version

test "a looser request gets a cheaper version" {
  levels = [infinity, 1e-3, 1e-4, 1e-6, 1e-9, 1e-15].map(error => choose<F64>(:exp, error).level)
  expect levels == [:rough, :rough, :fair, :single, :fine, :double]
}

fn expect_each_is_chosen_for_its_own_error<T: Real>() {
  for version in all_versions<T>() {
    expect choose(version.function, version.max_error).level == version.level
  }
}

test "every version is the cheapest for some request" {
  expect_each_is_chosen_for_its_own_error<F64>()
  expect_each_is_chosen_for_its_own_error<F32>()
}

test "a request that no version meets is refused" {
  expect refusal(() => choose<F64>(:exp, each(2.9e-16, 0.0, -1.0, nan))) == :too_accurate(3e-16)
  expect refusal(() => choose<F32>(:exp, 1e-9)) == :too_accurate(2e-7)
  expect "{Refusal.too_accurate(2e-7)}"
    == "no version is that accurate: the best has an error of up to 2e-7"
}

fn expect_refusals_can_be_acted_on<T: Real>() {
  for version in all_versions<T>() {
    expect refusal(() => choose(version.function, 0.0)) is some(:too_accurate(best))
      and choose(version.function, best).max_error == best
      and refusal(() => choose(version.function, best.nextafter(0.0))) == :too_accurate(best)
  }
}

test "a refusal names the smallest error that can be asked for" {
  expect_refusals_can_be_acted_on<F64>()
  expect_refusals_can_be_acted_on<F32>()
}

// Lists

// A pick below 200 is an everyday number, so that lists have rows with no extreme one too.
fn number_for<T: Real>(pick: u8) -> T {
  extremes = [nan, infinity, -infinity, 0.0, -0.0, -1.0, 1e-310, 1e-40, -100.0, -720.0, 3e38, 1e308]
  T(if pick < 200 { F64(pick) / 77.0 + 0.01 } else { extremes[Int(pick) % extremes.size] })
}

fn expect_same_as_alone<T: Real>(picks: [u8]) {
  xs = picks.map(pick => number_for<T>(pick))
  for version in all_versions<T>() {
    expect is_same(version.map(xs), xs.map(x => version.map([x])[0]))
  }
}

test "a number's result is the same in any list as it is alone" (picks: [u8; 70], size: u8) {
  expect_same_as_alone<F64>(picks[..Int(size) % 71])
  expect_same_as_alone<F32>(picks[..Int(size) % 71])
}

fn expect_same_as_plain<T: Real>(xs: [T]) {
  for version in all_versions<T>() {
    expect is_same(version.map(xs), xs.map(x => plain.result(version.function, version.level, x)))
  }
}

test "every version gives the plain one's results" (numbers: List<F64>, picks: List<u8>) {
  xs = numbers + picks.map(pick => number_for<F64>(pick))
  expect_same_as_plain(xs)
  expect_same_as_plain(xs.map(x => F32(x)))
}

fn expect_undisturbed<T: Real>(intruder: T) {
  xs = List.filled_by(37, i => number_for<T>(u8(5 * i)))
  for version in all_versions<T>() {
    for at in [0, 15, 16, 25, 36] {
      var spoiled = copy xs, expected = version.map(xs)
      spoiled[at] = intruder
      expected[at] = version.map([intruder])[0]
      expect is_same(version.map(spoiled), expected)
    }
  }
}

test "an invalid input never disturbs its neighbors" {
  intruder = each(nan, infinity, -infinity, -5.0)
  expect_undisturbed(intruder)
  expect_undisturbed(F32(intruder))
}

test "mapping in place gives the same results, though the last row overlaps another" {
  xs = List.filled_by(
    each(0, 1, 15, 16, 17, 33, 255, 256, 257, 530),
    i => number_for<F32>(u8(i * 7 % 251)),
  )
  for version in all_versions<F32>() {
    var changed = copy xs
    version.map_in_place(edit changed)
    expect is_same(changed, version.map(xs))
  }
}

test "a new list is the same whether it's made whole, in pieces or in shares" {
  size = each(piece_size, piece_size + 1, 3 * piece_size - 1, long_power_list_size + 3)
  xs = List.filled_by(size, i => F32(i) / 9000.0)
  var expected = copy xs
  power = choose<F32>(:power(2.2), 1e-3)
  power.map_into(xs, edit expected)
  expect is_same(power.map(xs), expected)

  pairs = choose_pairs<F32>(1e-3)
  exponents = xs.reversed()
  pairs.map_into(xs, exponents, edit expected)
  expect is_same(pairs.map(xs, exponents), expected)
}

test "several cores can share a version, each with its own part of a list" {
  xs = List.filled_by(5003, i => F32(i % 700) / 700.0)
  version = choose<F32>(:power(2.2), 1e-6)
  var given = List.filled(xs.size, F32(7)), in_place = copy xs
  given.parallel_chunks(500, (start, edit share) => {
    version.map_into(xs[start..start + share.size], edit share)
  })

  in_place.parallel_chunks(500, (_, edit share) => version.map_in_place(edit share))
  expect is_same(given, version.map(xs))
  expect is_same(in_place, version.map(xs))
}

test "lists of different lengths panic" {
  sim.allow_panics(3)
  (exp, pairs) = (choose<F64>(:exp, 1e-3), choose_pairs<F64>(1e-3))
  size = each(2, 3, 4)
  xs = [1.0, 2.0, 3.0].list()
  other = List.filled(size, 1.0)
  expect does_panic(() => { _ = pairs.map(xs, other) }) == (size != 3)
  expect does_panic(() => {
    var out = List.filled(size, 0.0)
    exp.map_into(xs, edit out)
  }) == (size != 3)

  expect does_panic(() => {
    var out = List.filled(size, 0.0)
    pairs.map_into(xs, xs, edit out)
  }) == (size != 3)
}

test "an empty list gives an empty list" {
  for version in all_versions<F64>() { expect version.map([]).is_empty() }
}

// Exponentials

test "exp is within its error" (n: i16) {
  for version in versions<F64>(:exp) {
    x = F64(n) / 43.0
    expect series.exp(x).error_of(version.map([x])[0]) <= version.max_error
  }

  for version in versions<F32>(:exp) {
    x = F32(n) / 301.0
    expect series.exp(x).error_of(version.map([x])[0]) <= version.max_error
  }
}

test "exp of special values" {
  expect_exactly(
    :exp,
    :exp,
    [0.0, -0.0, 1e-30, 710.0, 1e30, infinity, -746.0, -1e30, -infinity, nan],
    [1.0, 1.0, 1.0, infinity, infinity, infinity, 0.0, 0.0, 0.0, nan],
  )
}

test "at every level, exp and expm1 overflow exactly where the true answer does" {
  for version in versions<F64>(:exp) + versions<F64>(:expm1) {
    expect version.map([709.782712893384, 709.7827128933841]).map(y => y.is_finite())
      == [true, false]
  }

  for version in versions<F32>(:exp) + versions<F32>(:expm1) {
    expect version.map([88.72283, 88.72284]).map(y => y.is_finite()) == [true, false]
  }
}

test "at every level, exp2 overflows exactly where the true answer does" {
  for version in versions<F64>(:exp2) {
    expect version.map([1023.9999999999999, 1024.0]).map(y => y.is_finite()) == [true, false]
  }

  for version in versions<F32>(:exp2) {
    expect version.map([127.99999, 128.0]).map(y => y.is_finite()) == [true, false]
  }
}

test "at every level, exp fades through the subnormal numbers" {
  for version in versions<F64>(:exp) { expect version.map([-744.0, -745.0]) == [1e-323, 5e-324] }
  for version in versions<F32>(:exp) { expect version.map([-102.5, -103.5]) == [3e-45, 1e-45] }
}

test "exp2 of an integer is exact at every level" {
  for version in versions<F64>(:exp2) {
    expect version.map(List.filled_by(2120, n => F64(n - 1090)))
      == List.filled_by(2120, n => F64(1).ldexp(n - 1090))
  }

  for version in versions<F32>(:exp2) {
    expect version.map(List.filled_by(300, n => F32(n - 160)))
      == List.filled_by(300, n => F32(1).ldexp(n - 160))
  }
}

test "exp2 and expm1 of special values" {
  xs = [0.0, -0.0, 1e-30, -1e-30, 1024.0, infinity, -1e30, -infinity, nan]
  expect_exactly(:exp2, :exp2, xs, [1.0, 1.0, 1.0, 1.0, infinity, infinity, 0.0, 0.0, nan])
  expect_exactly(:expm1, :expm1, xs, [
    0.0,
    -0.0,
    1e-30,
    -1e-30,
    infinity,
    infinity,
    -1.0,
    -1.0,
    nan,
  ])
}

// Logarithms

test "the logarithm of one is exactly zero, in every version" {
  ones = List.filled(each(1, 40), 1.0)
  zeros = ones.map(_ => 0.0)
  expect_exactly(:ln, :ln, ones, zeros)
  expect_exactly(:log2, :log2, ones, zeros)
  expect_exactly(:log10, :log10, ones, zeros)
  expect_exactly(:log1p, :log1p, zeros, zeros)
}

test "logarithms of special values" {
  xs = [0.0, -0.0, infinity, -1e-40, -1.0, -infinity, nan]
  expected = [-infinity, -infinity, infinity, nan, nan, nan, nan]
  expect_exactly(:ln, :ln, xs, expected)
  expect_exactly(:log2, :log2, xs, expected)
  expect_exactly(:log10, :log10, xs, expected)
  expect_exactly(
    :log1p,
    :log1p,
    [-0.0, 1e-40, -1e-30, -1.0, -1.000001, infinity, -infinity, nan],
    [-0.0, 1e-40, -1e-30, -infinity, nan, infinity, nan, nan],
  )
}

test "log1p of a tiny number is that number" {
  for version in versions<F64>(:log1p) {
    expect version.map([1e-158, -1e-158]) == [1e-158, -1e-158]
  }
}

fn expect_tiny_log1p_is_exact<T: Real>(digits: u32) {
  lowest = (T.smallest_normal() * T.epsilon()).frexp().1 - 1
  sizes = List.filled_by(-60 - lowest, i => T((1.0 + F64(digits).ldexp(-32)).ldexp(lowest + i)))
  xs = sizes + sizes.map(size => -size)
  for version in versions<T>(:log1p) { expect is_same(version.map(xs), xs) }
}

test "so is log1p of any number below 2^-60, of either sign" (digits: u32) {
  expect_tiny_log1p_is_exact<F64>(digits)
  expect_tiny_log1p_is_exact<F32>(digits)
}

test "log2 of a power of two is exact at every level, even a subnormal one" {
  for version in versions<F64>(:log2) {
    expect version.map(List.filled_by(2098, n => F64(1).ldexp(n - 1074)))
      == List.filled_by(2098, n => F64(n - 1074))
  }

  for version in versions<F32>(:log2) {
    expect version.map(List.filled_by(277, n => F32(1).ldexp(n - 149)))
      == List.filled_by(277, n => F32(n - 149))
  }
}

// Powers

const odd_numbers = [
  0.0,
  -0.0,
  1.0,
  -1.0,
  0.5,
  -0.5,
  2.0,
  -2.0,
  3.0,
  -3.0,
  1e-40,
  -1e-310,
  16777215.0,
  -9007199254740991.0,
  3e38,
  -1e308,
  infinity,
  -infinity,
  nan,
]

fn expect_powers_like_std<T: Real>(y: T) {
  xs = odd_numbers.map(x => T(x))
  for version in versions<T>(:power(y)) {
    for i, found in version.map(xs) {
      expected = xs[i].pow(y)
      if expected.is_finite() and expected != 0.0 and expected.abs() != 1.0 {
        expect found != 0.0 and version.survey_of([xs[i]]).max_error() <= version.max_error
      } else {
        expect is_same([found], [expected])
      }
    }
  }
}

test "powers have C's special values, for every pair of odd numbers" {
  for y in odd_numbers {
    expect_powers_like_std(y)
    expect_powers_like_std(F32(y))
  }
}

fn expect_exact_powers<T: Real>(x: T) {
  for version in pair_versions<T>() {
    expect version.map([x, x, 1.0], [0.0, -0.0, x]) == [1.0, 1.0, 1.0]
  }
}

test "any number to the power 0 is 1, and so is 1 to any power" (bits: u64, x: F64) {
  expect_exact_powers(x)
  expect_exact_powers(F64.from_bits(bits))
  expect_exact_powers(F32.from_bits(u32.wrap(bits)))
}

fn expect_negative_base_mirrored<T: Real>(size: T, whole: Int) {
  if not (0.0 < size < T.infinity()) { return }
  for version in pair_versions<T>() {
    found = version.map([size, -size, -size], [T(whole), T(whole), T(whole) + 0.25])
    expected = if whole % 2 == 0 { found[0] } else { -found[0] }
    expect is_same(found[1..], [expected, T.nan()])
  }
}

test "a negative base only has whole powers, whose sign alternates" (
  bits: u64,
  size: F64,
  whole: i16,
) {
  expect_negative_base_mirrored(size.abs(), whole)
  expect_negative_base_mirrored(F64.from_bits(bits).abs(), whole)
  expect_negative_base_mirrored(F32.from_bits(u32.wrap(bits)).abs(), whole)
}

fn expect_overflow_within_margin<T: Real>(exponent: T) {
  edge = F64(T.max_value()).pow(1.0 / F64(exponent))
  best = versions<T>(:power(exponent))[T.best_level]
  for version in versions<T>(:power(exponent)) {
    // These powers are off the largest float by twice that error, and by what rounds the base.
    step = (2.0 * best.max_error + 2000.0 * F64(T.epsilon())) / F64(exponent)
    found = version.map([T(edge * (1.0 - step)), T(edge * (1.0 + step))])
    expect found[0].is_finite() and found[1] == T.infinity()
  }
}

test "a power overflows where the true answer does, give or take the best level's error" {
  exponent = each(1.5, 2.0, 2.2, 255.0, -1.0, -3.0, -255.0)
  expect_overflow_within_margin(exponent)
  expect_overflow_within_margin(F32(exponent))
}

test "a base near 1 keeps its accuracy under a huge exponent" {
  growth = choose<F64>(:power(3e18), 1e-15)
  expect growth.survey_of([1.0000000000000002, 0.9999999999999999]).max_error() < 2e-16
}

fn expect_pairs_match_powers<T: Real>(picks: [(u8, u8)]) {
  bases = picks.map(pick => number_for<T>(pick.0))
  exponents = picks.map(pick => number_for<T>(pick.1))
  for version in pair_versions<T>() {
    alone = List.filled_by(picks.size, i => {
      choose<T>(:power(exponents[i]), version.max_error).map([bases[i]])[0]
    })

    expect is_same(version.map(bases, exponents), alone)
  }
}

test "a pair's power is the same in any list as it is alone" (picks: [(u8, u8); 50], size: u8) {
  expect_pairs_match_powers<F64>(picks[..Int(size) % 51])
  expect_pairs_match_powers<F32>(picks[..Int(size) % 51])
}

test "pairs get the cheapest version too, or are refused" {
  expect choose_pairs<F32>(1e-3).level == :rough and choose_pairs<F64>(1e-3).level == :fair
  expect choose_pairs<F64>(1e-15).map([2.0, -2.0, 16.0], [10.0, -1.0, 0.5]) == [1024.0, -0.5, 4.0]
  expect choose_pairs<F32>(1e-15) fails :too_accurate(best) and best == 2e-7
  expect choose_pairs<F64>(each(3.9e-16, 0.0, -1.0, nan)) fails :too_accurate(least)
    and least == 4e-16
}

// Curves

test "logistic and tanh of special values" {
  xs = [0.0, -0.0, 1e-30, 40.0, 800.0, infinity, -800.0, -infinity, nan]
  expect_exactly(:logistic, :logistic, xs, [0.5, 0.5, 0.5, 1.0, 1.0, 1.0, 0.0, 0.0, nan])
  expect_exactly(:tanh, :tanh, xs, [0.0, -0.0, 1e-30, 1.0, 1.0, 1.0, -1.0, -1.0, nan])
}

test "logistic keeps its left tail where e^-x would overflow" {
  for version in versions<F64>(:logistic) { expect version.map([-745.0]) == [5e-324] }
}

fn expect_curves_in_range<T: Real>(xs: [T]) {
  for version in versions<T>(:logistic) { expect version.map(xs).all(y => 0.0 <= y <= 1.0) }
  for version in versions<T>(:tanh) {
    expect version.map(xs).all(y => -1.0 <= y <= 1.0)
    expect is_same(version.map(xs.map(x => -x)), version.map(xs).map(y => -y))
  }
}

test "no level takes logistic or tanh out of its range, and tanh is odd" (picks: List<i16>) {
  expect_curves_in_range(picks.map(pick => F64(pick) / 700.0))
  expect_curves_in_range(picks.map(pick => F32(pick) / 700.0))
}

test "a step is flat outside its edges, which can be in either order" {
  xs = [-infinity, -1e30, 2.0, 3.0, 4.0, 6.0, 1e30, infinity, nan]
  expect_exactly(:smoothstep(2.0, 6.0), :smoothstep(2.0, 6.0), xs, [
    0.0,
    0.0,
    0.0,
    0.15625,
    0.5,
    1.0,
    1.0,
    1.0,
    nan,
  ])
  expect_exactly(:smootherstep(6.0, 2.0), :smootherstep(6.0, 2.0), xs, [
    1.0,
    1.0,
    1.0,
    0.896484375,
    0.5,
    0.0,
    0.0,
    0.0,
    nan,
  ])
}

fn expect_sound_steps<T: Real>(start: T, end: T) {
  functions: List<Function<T>> = [:smoothstep(start, end), :smootherstep(start, end)]
  for function in functions {
    if start == end or not (start.is_finite() and end.is_finite()) {
      expect refusal(() => choose(function, 1.0)) == :bad_edges
      continue
    }

    version = choose(function, 1.0)
    expect is_same(version.map([start, end]), [0.0, 1.0])
    expect version.map([start.nextafter(end), end.nextafter(start)]).all(y => 0.0 <= y <= 1.0)
    expect version.survey(50).max_error() <= version.max_error
  }
}

test "a step works between any two finite edges, and others are refused" (start: F64, end: F64) {
  expect_sound_steps(start, end)
  expect_sound_steps(F32(start), F32(end))
}

fn expect_sound_extreme_steps<T: Real>() {
  tiny = T.smallest_normal() * T.epsilon()
  edges = [
    T(0),
    tiny,
    7.0 * tiny,
    1.0,
    1.0 + T.epsilon(),
    T.max_value(),
    -T.max_value(),
    T.infinity(),
    T.nan(),
  ]
  for start in edges {
    for end in edges { expect_sound_steps(start, end) }
  }
}

test "a step's edges can be as close or as far apart as floats get" {
  expect_sound_extreme_steps<F64>()
  expect_sound_extreme_steps<F32>()
  expect "{Refusal.bad_edges}" == "a step's edges have to be finite and different"
}

// The survey

fn expect_promises_kept<T: Real>(seed: Int) {
  for version in all_versions<T>() {
    expect version.survey(100, seed).worst.filter(found => found.error > version.max_error) == []
  }
}

test "a short survey finds every version within its error" (seed: Int) {
  expect_promises_kept<F64>(seed)
  expect_promises_kept<F32>(seed)
}

test "a survey of given inputs reports the worst of them, once each" (picks: List<i8>) {
  version = choose<F64>(:exp, 1e-3)
  xs = picks.map(pick => F64(pick) / 7.0)
  errors = Set.of(picks).keys().map(pick => {
    x = F64(pick) / 7.0
    (version.map([x])[0] / x.exp() - 1.0).abs()
  })

  expected = errors.sorted_by(error => -error)
  survey = version.survey_of(xs, keep: 3)
  expect survey.tried == xs.size and survey.worst.size == min(errors.size, 3)
  for i, finding in survey.worst {
    expect (finding.error - expected[i]).abs() < 1e-15
    expect xs.has(finding.input) and [finding.result] == version.map([finding.input])
  }
}

// tanh is odd, so x and -x tie, and the list has each of its inputs two or three times.
test "a survey of several batches has the worst inputs once each, with ties in their order" {
  version = choose<F32>(:tanh, 1e-3)
  xs = List.filled_by(3 * min_batch_size + 7, i => F32(i * 37 % 301 - 150) / 64.0)
  expected = xs[..301].map(x => version.survey_of([x]).worst[0]).sorted_by(found => -found.error)
  for keep in [1, 5, min_batch_size, min_batch_size + 1, 301, Int.max_value()] {
    survey = version.survey_of(xs, keep)
    expect survey.tried == xs.size and survey.worst[..] == expected.first_items(keep)
  }
}

// This is only right for an answer that's special, or well within the type's range.
fn error_by_std<T: Real>(function: Function<T>, x: T, found: T) -> F64 {
  answer = answer_by_std(function, F64(x))
  if F64(found) == answer or (found.is_nan() and answer.is_nan()) { return 0.0 }
  ((F64(found) - answer) / answer).abs()
}

// Expects a survey to have the three largest of these errors, each with the input that it's for.
fn expect_top_three<T: Real>(survey: Survey<T>, errors: [F64]) {
  std_error = 1e-15
  expected = errors.sorted_by(error => -error)
  expect survey.worst.size == min(errors.size, 3)
  for i, finding in survey.worst {
    expect (finding.error - expected[i]).abs() < std_error
    own_error = error_by_std(finding.function, finding.input, finding.result)
    expect (finding.error - own_error).abs() < std_error
    expect error_by_std(finding.function, finding.input, T(finding.expected))
      <= 4.0 * F64(T.epsilon())
  }
}

fn expect_every_version_ranked<T: Real>(picks: [i8]) {
  xs = picks.map(pick => T(pick) / 16.0 + T(pick % 3) / 49.0)
  different = Set.of(picks).keys().map(pick => T(pick) / 16.0 + T(pick % 3) / 49.0)
  for version in all_versions<T>() {
    errors = different.map(x => error_by_std(version.function, x, version.map([x])[0]))
    expect_top_three(version.survey_of(xs, keep: 3), errors)
  }
}

test "every version's survey ranks its inputs as std's answers do" (picks: [i8; 12], size: u8) {
  expect_every_version_ranked<F64>(picks[..Int(size) % 13])
  expect_every_version_ranked<F32>(picks[..Int(size) % 13])
}

fn pair_for<T: Real>(pick: (i8, i8)) -> (T, T) { (T(pick.0) / 23.0, T(pick.1) / 8.0) }

fn expect_pairs_ranked<T: Real>(picks: [(i8, i8)]) {
  for version in pair_versions<T>() {
    errors = Set.of(picks).keys().map(pick => {
      (base, exponent) = pair_for<T>(pick)
      error_by_std<T>(:power(exponent), base, version.map([base], [exponent])[0])
    })

    var survey = Survey<T> { keep: 3 }
    survey.judge_pairs(version, picks.map(pick => pair_for<T>(pick)))
    expect survey.tried == picks.size
    expect_top_three(survey, errors)
  }
}

test "a survey of pairs ranks them as std's answers do" (picks: List<(i8, i8)>) {
  expect_pairs_ranked<F64>(picks)
  expect_pairs_ranked<F32>(picks)
}

test "a survey reports an input once, even if the exponent is NaN" {
  survey = choose<F64>(:power(nan), 1e-3).survey_of([2.0, 2.0, nan, nan])
  expect is_same(survey.worst.map(finding => finding.input), [2.0, nan])
}

test "a survey tells the exponents 0 and -0 apart" {
  var survey = Survey<F64> { keep: 5 }
  survey.judge_pairs(choose_pairs<F64>(1e-3), [(2.0, 0.0), (2.0, -0.0), (2.0, 0.0)])
  expect survey.tried == 3 and survey.worst.size == 2
}

test "a survey doesn't drop a worse result for an input that it has seen" {
  var survey = Survey<F64> { keep: 5 }
  for result in [1.0, 1.5] { survey.record([judge<F64>(:exp, 0.0, result)]) }
  expect survey.max_error() == 0.5
}

test "a survey catches a version that promises too much" {
  // Only a test can make this one, since it breaks Version's claim.
  boastful = Version<F64> { function: :exp, level: :fine, max_error: 1e-15 }
  expect 1e-12 < boastful.survey(500).max_error() < 3e-12
}

test "a survey of pairs finds the large exponents that magnify an error" {
  worst = choose_pairs<F64>(0.01).survey(1000).worst[0]
  expect 5e-3 < worst.error < 7e-3
  expect worst.function is :power(exponent) and exponent.abs() > 500.0
}

test "a seed repeats a survey, which tries as many samples as it's told to" {
  version = choose<F32>(:exp, 1e-6)
  expect version.survey(300, seed: 1).worst == version.survey(300, seed: 1).worst
  expect version.survey(300, seed: 1).worst != version.survey(300, seed: 2).worst
  expect version.survey(300).tried == version.survey(0).tried + 300
}

test "a survey prints its findings" {
  expect "{choose<F32>(:exp, 1e-3).survey_of([0.0, 1.0])}" == """
    the worst of 2 inputs:
      exp of 1 gave 2.7182083 for 2.718281828459045, an error of 2.71e-5
      exp of 0 gave 1 for 1, an error of 0
    """
  expect [1.2301e-16, 0.5, 9.9901e-3, infinity].map(three_digits)
    == ["1.24e-16", "5.00e-1", "1.00e-2", "Infinity"]
}

test "a printed error is never too small, nor more than 1% too large" (bits: u64, digits: u16) {
  for error in [F64.from_bits(bits % F64(1e300).bits()), F64(digits) * 1e-18] {
    printed = try three_digits(error).to_float()
    expect error <= printed <= 1.01 * error
  }
}
