// On real vector instructions and several cores, every way to map rows of scores gives each row the
// plain version's results, bit for bit.
import listmath { Real, RowFunction, RowVersion }
import random { Rng }
import /reference/inputs
import /reference/plain

// Returns drawn rows and landmarks, each cut, repeated or padded to the width.
fn rows_to_try<T: Real>(edit rng: Rng, count: Int, width: Int, temperature: T) -> List<T> {
  landmarks = inputs.landmark_rows(temperature)
  var scores = List<T>()
  for _ in 0..count {
    var row = inputs.any_row(edit rng, temperature)
    if rng.chance(0.5) { row = row.repeat(width.ceil_div(row.size)) }
    if rng.chance(0.05) { row = landmarks[rng.below(landmarks.size)] }
    row.truncate(width)
    row.grow_to(width, -T.infinity())
    rng.shuffle(edit row)
    scores.append(row)
  }

  scores
}

fn is_same_as_plain<T: Real>(version: RowVersion<T>, scores: [T], width: Int) -> Bool {
  var expected = List<T>(), alone = List<T>()
  for row in scores.chunks(width) {
    expected.append(plain.row_results(version, row))
    alone.append(version.map(row))
  }

  var given = List.filled(expected.size, T(7))
  version.map_into(scores, edit given, width)
  var ways = [alone, given, version.map(scores, width)].list()
  if version.function is not :log_sum_exp {
    var in_place = copy scores
    version.map_in_place(edit in_place, width)
    ways.push(in_place)
  }

  ways.all(found => found.map(x => F64(x).bits()) == expected.map(x => F64(x).bits()))
}

fn count_differences<T: Real>(temperature: T) -> Int {
  var rng = random.new(1), differences = 0

  // The last three are long enough for `map` to share them among the cores.
  shapes = List.filled_by(70, i => (83, i + 1))
    + [(5, 2047), (5, 2048), (5, 2049), (14_003, 10), (141, 1000), (3, 50_000)]
  for (count, width) in shapes {
    scores = rows_to_try<T>(edit rng, count, width, temperature)
    for version in RowFunction.all.flat_map(
      function => listmath.row_versions(function, temperature)
    ) {
      if is_same_as_plain(version, scores, width) { continue }
      name = "F{T.float_bits()} {version.function} {version.level}"
      Console.print("{name} at a temperature of {temperature}, in rows of {width}")
      differences += 1
    }
  }

  differences
}

fn main() -> u8 {
  differences = [1.0, 0.7, 1.9, 3e-320, 1e306].sum(
    temperature => count_differences<F64>(temperature)
  ) + [F32(1), 0.7, 1.9, 3e-42, 1e36].sum(temperature => count_differences<F32>(temperature))
  Console.print("{differences} lists differ")
  u8(differences > 0)
}
