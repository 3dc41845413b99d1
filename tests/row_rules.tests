// The rules that hold for any row of scores, at every level and temperature.
import listmath { Real, RowVersion }
import random { Rng }
import /reference/inputs
import /reference/plain
import /reference/wide { Wide, exact_sum }
import ./helpers { infinity, is_same, nan }
import ./row_helpers { all_row_versions, any_temperature }

// Small picks make ties, and a few make edges.
fn score_for(pick: u8) -> F64 {
  extremes = [nan, infinity, -infinity, 0.0, -0.0, 1e-310, -100.0, -720.0, 3e38, -3e38, -1e308]
  if pick < 234 { F64(pick) / 7.0 - 20.0 } else { extremes[Int(pick) % extremes.size] }
}

// A temperature of 1, an ordinary one and any at all.
fn temperatures<T: Real>(edit rng: Rng) -> List<T> {
  [1.0, T(0.05 + 3.0 * rng.float()), any_temperature<T>(edit rng)]
}

// Expects the same results from a row that has the scores at these positions, or else padding.
fn expect_same_when_moved<T: Real>(scores: [T], sources: [Int?], temperature: T = 1.0) {
  moved = sources.map(source => if source is some(at) { scores[at] } else { -T.infinity() })
  for version in all_row_versions(temperature) {
    (before, after) = (version.map(scores), version.map(moved))
    if version.function is :log_sum_exp {
      expect is_same(after, before)
      continue
    }

    for i, source in sources {
      if source is some(at) { expect F64(after[i]).bits() == F64(before[at]).bits() }
    }
  }
}

test "3, 1 and 2 with padding get the bits that 1, 2 and 3 do" {
  sources: List<Int?> = [2, none, 0, none, 1]
  expect_same_when_moved<F64>([1.0, 2.0, 3.0], sources)
  expect_same_when_moved<F32>([1.0, 2.0, 3.0], sources)
}

fn expect_order_is_ignored<T: Real>(edit rng: Rng, picks: [u8], temperature: T) {
  for scores in [picks.map(pick => T(score_for(pick))), inputs.any_row(edit rng, temperature)] {
    var sources =
      List.filled_by(scores.size + rng.below(40), i => if i < scores.size { some(i) } else { none })
    rng.shuffle(edit sources)
    expect_same_when_moved(scores, sources, temperature)
  }
}

test "shuffling and padding a row changes no bit" (picks: List<u8>, seed: Int) {
  var rng = random.new(seed)
  for temperature in temperatures<F64>(edit rng) {
    expect_order_is_ignored(edit rng, picks, temperature)
  }

  for temperature in temperatures<F32>(edit rng) {
    expect_order_is_ignored(edit rng, picks, temperature)
  }
}

fn expect_same_as_plain<T: Real>(scores: [T], width: Int, temperature: T) {
  for version in all_row_versions(temperature) {
    var expected = List<T>()
    for row in scores.chunks(width) { expected.append(plain.row_results(version, row)) }

    expect is_same(version.map(scores, width), expected)
    var given = List.filled(expected.size, T(7)), in_place = copy scores
    version.map_into(scores, edit given, width)
    expect is_same(given, expected)
    if version.function is :log_sum_exp { continue }
    version.map_in_place(edit in_place, width)
    expect is_same(in_place, expected)
  }
}

test "however it's called, a row gets the plain results that it would alone" (seed: Int) {
  var rng = random.new(seed)
  width = 1 + rng.below(if rng.chance(0.7) { 6 } else { 70 })
  scores = List.filled_by(width * rng.below(36), _ => {
    score_for(u8(rng.below(if rng.chance(3.0 / F64(width + 3)) { 256 } else { 234 })))
  })

  for temperature in temperatures<F64>(edit rng) {
    expect_same_as_plain(scores, width, temperature)
  }

  for temperature in temperatures<F32>(edit rng) {
    expect_same_as_plain(scores.map(score => F32(score)), width, temperature)
  }
}

fn expect_in_range<T: Real>(version: RowVersion<T>, scores: [T]) {
  top_at = scores.find_max_by(score => score) else return
  if not scores.all(score => score.is_finite()) { return }
  (results, top, temperature) = (version.map(scores), scores[top_at], version.temperature)
  for i, result in results {
    match version.function {
      :softmax => expect 0.0 <= result <= results[top_at] <= 1.0
      :log_softmax => {
        expect result <= results[top_at] <= 0.0 and not is_same([result], [-T(0)])
        expect result.is_finite() == is_finite_gap(scores[i], top, temperature)
      }
      :log_sum_exp => {
        expect top / temperature <= result
        expect result.is_finite() == (top / temperature).is_finite()
      }
    }
  }
}

// Whether (score - top) / temperature, worked out with twice the digits, rounds to a finite float.
fn is_finite_gap<T: Real>(score: T, top: T, temperature: T) -> Bool {
  if temperature == 1.0 { return (score - top).is_finite() }
  shrink = if temperature > 1.0 { 0.25 } else { 1.0 }
  gap = exact_sum(F64(score) * shrink, -F64(top) * shrink)
  if not gap.high.is_finite() { return false }
  (fraction, twos) = F64(temperature).frexp()
  exponent = gap.high.frexp().1
  T(gap.scaled(-exponent).over(Wide(fraction * shrink)).high.ldexp(exponent - twos)).is_finite()
}

fn expect_rows_in_range<T: Real>(edit rng: Rng, temperature: T) {
  top = inputs.any_number<T>(edit rng)
  rows: List<List<T>> = [
    inputs.any_row(edit rng, temperature),
    [top.nextafter(-T.infinity()), top, inputs.near(edit rng, top)],
    [top, -top, T.max_value(), -T.max_value()],
  ]
  for version in all_row_versions(temperature) {
    for row in rows { expect_in_range(version, row) }
  }
}

test "finite scores give results in range, and none beats the top score's" (seed: Int) {
  var rng = random.new(seed)
  for temperature in temperatures<F64>(edit rng) { expect_rows_in_range(edit rng, temperature) }
  for temperature in temperatures<F32>(edit rng) { expect_rows_in_range(edit rng, temperature) }
}

fn expect_ruled_out<T: Real>(edit rng: Rng, temperature: T) {
  lowest = -T.max_value()
  rows: List<List<T>> = [inputs.any_row(edit rng, temperature), [lowest], [lowest, lowest, -lowest]]
  for row in rows {
    if not (row.max() else T.nan()).is_finite() { continue }
    scores = [-T.infinity()].list() + row
    for version in all_row_versions(temperature) {
      if version.function is :log_sum_exp { continue }
      expected = if version.function is :softmax { T(0) } else { -T.infinity() }
      expect is_same(version.map(scores)[..1], [expected])
    }
  }
}

test "a choice that's ruled out stays ruled out" (seed: Int) {
  var rng = random.new(seed)
  for temperature in temperatures<F64>(edit rng) { expect_ruled_out(edit rng, temperature) }
  for temperature in temperatures<F32>(edit rng) { expect_ruled_out(edit rng, temperature) }
}
