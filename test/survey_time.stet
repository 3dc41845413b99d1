// Reporting many findings mustn't make a survey much slower, since the series are its real work.
import listmath

const input_count = 50_000

// It's a ratio of two times on the same machine, with room for a busy one.
const allowed_ratio = 10.0

// Returns the shortest of three runs, in seconds.
fn time_of(work: fn()) -> F64 {
  var shortest = F64.infinity()
  for _ in 0..3 {
    start = Clock.monotonic()
    work()
    shortest = min(shortest, (Clock.monotonic() - start).float_seconds())
  }

  shortest
}

fn main() -> u8 {
  ln = listmath.choose<F64>(:ln, 1e-6)
  xs = List.filled_by(input_count, i => 1.0 + F64(i) / 1000.0)
  usual = time_of(() => { _ = ln.survey_of(xs) })
  ratio = time_of(() => { _ = ln.survey_of(xs, keep: xs.size) }) / usual
  Console.print("keeping every finding takes {ratio.to_fixed(1)} times as long as keeping 5")
  u8(ratio > allowed_ratio)
}
