// On real vector instructions, every version gives a number the same result wherever it is in a
// list of millions, among invalid neighbors, as it does alone.
import listmath { Real }
import random
import /reference/functions { every_function }

const list_size = 2_000_003

fn count_differences<T: Real>() -> Int {
  extremes = [
    F64.nan(),
    F64.infinity(),
    -F64.infinity(),
    0.0,
    -0.0,
    -3.0,
    1e-40,
    1e-310,
    -100.0,
    -720.0,
  ]
  var rng = random.new(1)
  numbers = List.filled_by(1000, i => T(extremes.get(i) else { 9.0 * rng.float() }))
  picks = List.filled_by(list_size, _ => rng.below(numbers.size))
  xs = picks.map(pick => numbers[pick])
  functions = every_function<T>(exponents: [2.2, -3.0], edges: [(1.0, 7.0), (8.0, 0.5)])

  var differences = 0
  for version in functions.flat_map(function => listmath.versions(function)) {
    alone = numbers.map(x => F64(version.map([x])[0]).bits())
    var in_place = copy xs
    version.map_in_place(edit in_place)
    for i, result in version.map(xs) {
      differences += Int(F64(result).bits() != alone[picks[i]])
      differences += Int(F64(in_place[i]).bits() != alone[picks[i]])
    }
  }

  exponents = xs.reversed()
  for version in listmath.pair_versions<T>() {
    for i, result in version.map(xs, exponents) {
      alone = version.map([xs[i]], [exponents[i]])[0]
      differences += Int(F64(result).bits() != F64(alone).bits())
    }
  }

  differences
}

fn main() -> u8 {
  differences = count_differences<F64>() + count_differences<F32>()
  Console.print("{differences} results differ")
  u8(differences > 0)
}
