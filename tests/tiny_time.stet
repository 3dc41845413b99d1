// Tiny inputs mustn't be slow if they and their results are normal. A processor can take 50 times
// as long over a subnormal number, even one that only comes up partway through a formula.
import listmath { Real, Version }
import /bench/timing { time_of }
import /reference/functions { every_function }

const list_size = 2000

// It's a ratio of two times on the same machine.
const allowed_ratio = 2.0

fn seconds_to_map<T: Real>(version: Version<T>, xs: [T], edit out: [T]) -> F64 {
  time_of(() => for _ in 0..20 { version.map_into(xs, edit out) }).float_seconds()
}

// Whether numbers from size to twice that take too long, beside those from 1 to 2. The two are
// timed in turns, and more often if it looks bad, so that a busy machine can't fail the test.
fn is_slow<T: Real>(version: Version<T>, size: T) -> Bool {
  usual_xs = List.filled_by(list_size, i => 1.0 + T(i) / T(list_size))
  xs = usual_xs.map(x => x * size)
  var out = version.map(xs), usual = F64.infinity(), tiny = F64.infinity()
  if not out.all(y => y.abs() >= T.smallest_normal()) { return false }
  for round in 1..=100 {
    usual = min(usual, seconds_to_map(version, usual_xs, edit out))
    tiny = min(tiny, seconds_to_map(version, xs, edit out))
    if round >= 2 and tiny <= allowed_ratio * usual { return false }
  }

  name = "F{T.float_bits()} {version.function} {version.level}"
  Console.print("{name} near {size}: {(tiny / usual).to_fixed(0)} times as long")
  true
}

// Tries every power of two from the smallest normal float to 1/4, with both signs.
fn count_slow<T: Real>() -> Int {
  var slow = 0
  for version in every_function<T>().flat_map(function => listmath.versions(function)) {
    // README.md says that these two are slow below twice the smallest normal float.
    lowest = T.smallest_normal().frexp().1 - 1 + Int(version.function is :exp2 | :expm1)
    for exponent in lowest..=-2 {
      size = T(1).ldexp(exponent)
      slow += Int(is_slow(version, size)) + Int(is_slow(version, -size))
    }
  }

  slow
}

fn main() -> u8 {
  slow = count_slow<F64>() + count_slow<F32>()
  Console.print("{slow} lists are too slow")
  u8(slow > 0)
}
