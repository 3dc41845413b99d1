// The rules that hold for any list, whichever function maps it.
import listmath { Real, choose, choose_pairs }
import sim
import /reference/plain
import ./helpers { all_versions, does_panic, infinity, is_same, nan, number_for }

fn expect_same_as_alone<T: Real>(picks: [u8]) {
  xs = picks.map(pick => number_for<T>(pick))
  for version in all_versions<T>() {
    expect is_same(version.map(xs), xs.map(x => version.map([x])[0]))
  }
}

test "a number's result is the same in any list as it is alone" (picks: [u8; 70], size: u8) {
  expect_same_as_alone<F64>(picks[..Int(size) % 71])
  expect_same_as_alone<F32>(picks[..Int(size) % 71])
}

fn expect_same_as_plain<T: Real>(xs: [T]) {
  for version in all_versions<T>() {
    expect is_same(version.map(xs), xs.map(x => plain.result(version.function, version.level, x)))
  }
}

test "every version gives the plain one's results" (numbers: List<F64>, picks: List<u8>) {
  xs = numbers + picks.map(pick => number_for<F64>(pick))
  expect_same_as_plain(xs)
  expect_same_as_plain(xs.map(x => F32(x)))
}

fn expect_undisturbed<T: Real>(intruder: T) {
  xs = List.filled_by(37, i => number_for<T>(u8(5 * i)))
  for version in all_versions<T>() {
    for at in [0, 15, 16, 25, 36] {
      var spoiled = copy xs, expected = version.map(xs)
      spoiled[at] = intruder
      expected[at] = version.map([intruder])[0]
      expect is_same(version.map(spoiled), expected)
    }
  }
}

test "an invalid input never disturbs its neighbors" {
  intruder = each(nan, infinity, -infinity, -5.0)
  expect_undisturbed(intruder)
  expect_undisturbed(F32(intruder))
}

test "mapping in place gives the same results, though the last vector overlaps another" {
  xs = List.filled_by(
    each(0, 1, 15, 16, 17, 33, 255, 256, 257, 530),
    i => number_for<F32>(u8(i * 7 % 251)),
  )
  for version in all_versions<F32>() {
    var changed = copy xs
    version.map_in_place(edit changed)
    expect is_same(changed, version.map(xs))
  }
}

test "several cores can share a version, each with its own part of a list" {
  xs = List.filled_by(5003, i => F32(i % 700) / 700.0)
  version = choose<F32>(:power(2.2), 1e-6)
  var given = List.filled(xs.size, F32(7)), in_place = copy xs
  given.parallel_chunks(500, (start, edit share) => {
    version.map_into(xs[start..start + share.size], edit share)
  })

  in_place.parallel_chunks(500, (_, edit share) => version.map_in_place(edit share))
  expect is_same(given, version.map(xs))
  expect is_same(in_place, version.map(xs))
}

test "lists of different lengths panic" {
  sim.allow_panics(3)
  (exp, pairs) = (choose<F64>(:exp, 1e-3), choose_pairs<F64>(1e-3))
  size = each(2, 3, 4)
  xs = [1.0, 2.0, 3.0].list()
  other = List.filled(size, 1.0)
  expect does_panic(() => { _ = pairs.map(xs, other) }) == (size != 3)
  expect does_panic(() => {
    var out = List.filled(size, 0.0)
    exp.map_into(xs, edit out)
  }) == (size != 3)

  expect does_panic(() => {
    var out = List.filled(size, 0.0)
    pairs.map_into(xs, xs, edit out)
  }) == (size != 3)
}

test "an empty list gives an empty list" {
  for version in all_versions<F64>() { expect version.map([]).is_empty() }
}
