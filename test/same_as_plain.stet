// On real vector instructions, every way to map a list gives the plain version's results, bit for
// bit.
import listmath { Real, Version }
import random { Rng }
import /reference/functions { every_function }
import /reference/inputs
import /reference/plain

const list_size = 30_011

// One extreme number sends its whole vector down another path, so each kind also gets a list.
fn lists_to_try<T: Real>(edit rng: Rng) -> List<List<T>> {
  landmarks = inputs.landmarks<T>()
  [
    landmarks,
    List.filled_by(list_size, _ => inputs.any_number<T>(edit rng)),
    List.filled_by(list_size, _ => if rng.chance(0.2) { T(0) } else { T(rng.float()) }),
    List.filled_by(list_size, _ => T(80.0 * rng.float() - 40.0)),
    List.filled_by(list_size, _ => T(1600.0 * rng.float() - 800.0)),
    List.filled_by(list_size, _ => if rng.chance(0.3) {
      -T.infinity()
    } else {
      T(-30.0 * rng.float())
    }),
    List.filled_by(list_size, _ => T((1.0 + rng.float()).ldexp(rng.between(-160, 130)))),
    List.filled_by(list_size, _ => {
      if rng.chance(0.01) { landmarks[rng.below(landmarks.size)] } else { T(10.0 * rng.float()) }
    }),
    // To the power of 1, 2 or 3, these are close to overflow.
    List.filled_by(list_size, _ => {
      edge = F64(T.max_value()).pow(1.0 / F64(1 + rng.below(3)))
      inputs.near(edit rng, T(if rng.chance(0.5) { edge } else { -edge }))
    }),
  ]
}

fn count_differences<T: Real>(name: Str, xs: [T], found: [T], expected: [T]) -> Int {
  if found.size != expected.size { return 1 }
  for i, x in xs {
    if F64(found[i]).bits() != F64(expected[i]).bits() {
      Console.print("F{T.float_bits()} {name} of {x} gave {found[i]}, and not {expected[i]}")
      return 1
    }
  }

  0
}

// Maps xs in all three ways, both whole and cut into lists of every short length.
fn check_version<T: Real>(version: Version<T>, xs: [T]) -> Int {
  expected = xs.map(x => plain.result(version.function, version.level, x))
  var differences = 0
  for first_size in [xs.size, 0] {
    var new = List<T>(), given = List.filled(xs.size, T(7)), in_place = copy xs
    var start = 0, size = first_size
    while start < xs.size {
      end = min(start + size, xs.size)
      new.append(version.map(xs[start..end]))
      version.map_into(xs[start..end], edit given[start..end])
      version.map_in_place(edit in_place[start..end])
      (start, size) = (end, size + 1)
    }

    for found in [new, given, in_place] {
      differences += count_differences("{version.function} {version.level}", xs, found, expected)
    }
  }

  differences
}

fn check_pairs<T: Real>(bases: [T], exponents: [T]) -> Int {
  var differences = 0
  for version in listmath.pair_versions<T>() {
    expected = List.filled_by(bases.size, i => {
      plain.result<T>(:power(exponents[i]), version.level, bases[i])
    })

    for first_size in [bases.size, 0] {
      var new = List<T>(), given = List.filled(bases.size, T(7)), start = 0, size = first_size
      while start < bases.size {
        end = min(start + size, bases.size)
        new.append(version.map(bases[start..end], exponents[start..end]))
        version.map_into(bases[start..end], exponents[start..end], edit given[start..end])
        (start, size) = (end, size + 1)
      }

      for found in [new, given] {
        differences += count_differences("pairs {version.level}", bases, found, expected)
      }
    }
  }

  differences
}

fn check_type<T: Real>() -> Int {
  var rng = random.new(1)
  lists = lists_to_try<T>(edit rng)
  functions = every_function<T>(
    exponents: [2.2, 1.0 / 2.2, 0.75, 0.0, 1.0, 2.0, 3.0, -3.0, -0.5, 40.0, 2040.0, 1e-30, 1e30],
    edges: [(0.0, 1.0), (0.1, 0.9), (30.0, -7.0), (-3e38, 3e38), (0.0, 1e-40)],
  )

  var differences = 0
  for version in functions.flat_map(function => listmath.versions(function)) {
    for xs in lists { differences += check_version(version, xs) }
  }

  for y in lists[0] {
    for version in listmath.versions<T>(:power(y)) {
      differences += check_version(version, lists[0])
    }

    differences += check_pairs(lists[0], List.filled(lists[0].size, y))
  }

  for bases in lists[1..] {
    for exponents in lists[1..] { differences += check_pairs(bases, exponents.reversed()) }
  }

  differences
}

fn main() -> u8 {
  differences = check_type<F64>() + check_type<F32>()
  Console.print("{differences} lists differ")
  u8(differences > 0)
}
