// Tries all 2^32 F32s in every version of each function, against std's F64 functions, which makes
// this a check that's independent of the package's own series. It takes a few minutes.
import listmath { Function, Version }
import parallel
import /reference/functions { answer_by_std, every_function }

const chunk_size = 1 << 14
const chunk_count = (1 << 32) / chunk_size

data Worst { error: F64 = 0.0, input: F32 = 0.0 }

// The error as README.md defines it.
fn error_of(result: F32, truth: F64) -> F64 {
  found = F64(result)
  if found.bits() == truth.bits() { return 0.0 }
  if found.is_nan() or truth.is_nan() or found.bits() >> 63 != truth.bits() >> 63 {
    return F64.infinity()
  }

  largest = F64(F32.max_value())
  if not found.is_finite() and truth.abs() >= largest { return 0.0 }
  if truth == 0.0 or not truth.is_finite() { return F64.infinity() }
  (min(found.abs(), largest) - truth.abs()).abs() / max(truth.abs(), F64(F32.smallest_normal()))
}

fn worst_in_chunk(function: Function<F32>, versions: [Version<F32>], chunk: Int) -> List<Worst> {
  xs = List.filled_by(chunk_size, i => F32.from_bits(u32(chunk * chunk_size + i)))
  truths = xs.map(x => answer_by_std(function, F64(x)))
  versions.map(version => {
    var worst = Worst {}
    for i, result in version.map(xs) {
      error = error_of(result, truths[i])
      if error > worst.error { worst = Worst { error, input: xs[i] } }
    }

    worst
  })
}

// Returns how many of a function's versions break their promise.
fn sweep(function: Function<F32>) -> Int {
  versions = listmath.versions(function)
  chunks = parallel.filled_by(chunk_count, chunk => worst_in_chunk(function, versions, chunk))
  var broken = 0
  for i, version in versions {
    worst = chunks.map(found => found[i]).max_by(found => found.error) else panic("no chunks")
    verdict = if worst.error <= version.max_error { "ok" } else { "BAD" }
    Console.print("{verdict} {function} {version.level} promises {version.max_error}: {worst}")
    broken += Int(worst.error > version.max_error)
  }

  broken
}

fn main() -> u8 {
  functions = every_function<F32>(exponents: [2.2, -255.0], edges: [(-1.0, 6.0)])
  u8(functions.sum(function => sweep(function)) > 0)
}
