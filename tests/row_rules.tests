// The rules that hold for any row of scores, at every level.
import listmath { Real, RowVersion }
import random { Rng }
import /reference/inputs
import /reference/plain
import ./helpers { all_row_versions, infinity, is_same, nan }

// Small picks make ties, and a few make edges.
fn score_for(pick: u8) -> F64 {
  extremes = [nan, infinity, -infinity, 0.0, -0.0, 1e-310, -100.0, -720.0, 3e38, -3e38, -1e308]
  if pick < 234 { F64(pick) / 7.0 - 20.0 } else { extremes[Int(pick) % extremes.size] }
}

// Expects the same results from a row that has the scores at these positions, or else padding.
fn expect_same_when_moved<T: Real>(scores: [T], sources: [Int?]) {
  moved = sources.map(source => if source is some(at) { scores[at] } else { -T.infinity() })
  for version in all_row_versions<T>() {
    (before, after) = (version.map(scores), version.map(moved))
    if version.function is :log_sum_exp {
      expect is_same(after, before)
      continue
    }

    for i, source in sources {
      if source is some(at) { expect F64(after[i]).bits() == F64(before[at]).bits() }
    }
  }
}

test "3, 1 and 2 with padding get the bits that 1, 2 and 3 do" {
  sources: List<Int?> = [2, none, 0, none, 1]
  expect_same_when_moved<F64>([1.0, 2.0, 3.0], sources)
  expect_same_when_moved<F32>([1.0, 2.0, 3.0], sources)
}

fn expect_order_is_ignored<T: Real>(edit rng: Rng, picks: [u8]) {
  for scores in [picks.map(pick => T(score_for(pick))), inputs.any_row<T>(edit rng)] {
    var sources =
      List.filled_by(scores.size + rng.below(40), i => if i < scores.size { some(i) } else { none })
    rng.shuffle(edit sources)
    expect_same_when_moved(scores, sources)
  }
}

test "shuffling and padding a row changes no bit" (picks: List<u8>, seed: Int) {
  var rng = random.new(seed)
  expect_order_is_ignored<F64>(edit rng, picks)
  expect_order_is_ignored<F32>(edit rng, picks)
}

fn expect_same_as_plain<T: Real>(scores: [T], width: Int) {
  for version in all_row_versions<T>() {
    var expected = List<T>()
    for row in scores.chunks(width) {
      expected.append(plain.row_results(version.function, version.level, row))
    }

    expect is_same(version.map(scores, width), expected)
    var given = List.filled(expected.size, T(7)), in_place = copy scores
    version.map_into(scores, edit given, width)
    expect is_same(given, expected)
    if version.function is :log_sum_exp { continue }
    version.map_in_place(edit in_place, width)
    expect is_same(in_place, expected)
  }
}

test "however it's called, a row gets the plain results that it would alone" (seed: Int) {
  var rng = random.new(seed)
  width = 1 + rng.below(if rng.chance(0.7) { 6 } else { 70 })
  scores = List.filled_by(width * rng.below(36), _ => {
    score_for(u8(rng.below(if rng.chance(3.0 / F64(width + 3)) { 256 } else { 234 })))
  })

  expect_same_as_plain(scores, width)
  expect_same_as_plain(scores.map(score => F32(score)), width)
}

fn expect_in_range<T: Real>(version: RowVersion<T>, scores: [T]) {
  top_at = scores.find_max_by(score => score) else return
  if not scores.all(score => score.is_finite()) { return }
  results = version.map(scores)
  for i, result in results {
    match version.function {
      :softmax => expect 0.0 <= result <= results[top_at] <= 1.0
      :log_softmax => {
        expect result <= results[top_at] <= 0.0
        expect result.is_finite() == (scores[i] - scores[top_at]).is_finite()
      }
      :log_sum_exp => expect scores[top_at] <= result < T.infinity()
    }
  }
}

fn expect_rows_in_range<T: Real>(edit rng: Rng) {
  top = inputs.any_number<T>(edit rng)
  rows: List<List<T>> = [
    inputs.any_row<T>(edit rng),
    [top.nextafter(-T.infinity()), top, inputs.near(edit rng, top)],
    [top, -top, T.max_value(), -T.max_value()],
  ]
  for version in all_row_versions<T>() {
    for row in rows { expect_in_range(version, row) }
  }
}

test "finite scores give results in range, and none beats the top score's" (seed: Int) {
  var rng = random.new(seed)
  expect_rows_in_range<F64>(edit rng)
  expect_rows_in_range<F32>(edit rng)
}
