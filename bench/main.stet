// Times every version against a loop that calls std's function, in nanoseconds for each number.
// The argument is the length of the list.
import listmath { Function, Real }
import random
import ./timing { Table, time_of }

// How many numbers each cell of the table is timed on in all, and in each round at least.
const numbers_per_cell = 30_000_000
const numbers_per_round = 200_000

data BadArguments {}

BadArguments is Shown {
  fn text(self) -> Text { "usage: bench [LENGTH], where LENGTH is at least 1" }
}

type Bench { size: Int where it >= 1, times: Table = Table(label_width: 26, cell_width: 8) }

// Times work on one list, which is repeated so that a short list takes long enough to measure.
fn Bench.time(edit self, row: Str, column: Str, work: fn()) {
  repeats = numbers_per_round.ceil_div(@size)
  @times.record(row, column, repeats * @size, time_of(() => for _ in 0..repeats { work() }))
}

fn Bench.time_row<T: Real>(
  edit self,
  function: Function<T>,
  xs: [T],
  note: Str,
  plain: fn(T) -> T,
) {
  row = "F{T.float_bits()} {function}{note}"
  var out = copy xs
  @time(row, "std", () => for i, x in xs { out[i] = plain(x) })
  for version in listmath.versions(function) {
    @time(row, version.level.name, () => version.map_into(xs, edit out))
  }
}

fn Bench.time_pairs<T: Real>(edit self, bases: [T], exponents: [T]) {
  row = "F{T.float_bits()} pairs"
  var out = copy bases
  @time(row, "std", () => for i, base in bases { out[i] = base.pow(exponents[i]) })
  for version in listmath.pair_versions<T>() {
    @time(row, version.level.name, () => version.map_into(bases, exponents, edit out))
  }
}

fn Bench.time_round<T: Real>(edit self) {
  var rng = random.new(1)
  signed = List.filled_by(@size, _ => T(20.0 * rng.float() - 10.0))
  positive = signed.map(x => x.abs() + 0.001)
  @time_row(:exp, signed, "", x => x.exp())
  @time_row(:exp2, signed, "", x => x.exp2())
  @time_row(:expm1, signed, "", x => x.expm1())
  @time_row(:ln, positive, "", x => x.ln())
  @time_row(:log2, positive, "", x => x.log2())
  @time_row(:log10, positive, "", x => x.log10())
  @time_row(:log1p, positive, "", x => x.log1p())
  @time_row<T>(:power(2.2), positive, "", x => x.pow(2.2))
  @time_pairs(positive, signed)
  @time_row(:logistic, signed, "", x => 1.0 / (1.0 + (-x).exp()))
  @time_row(:tanh, signed, "", x => x.tanh())
  @time_row<T>(:smoothstep(-3.0, 4.0), signed, "", x => {
    t = ((x + 3.0) / 7.0).clamp(0.0, 1.0)
    t * t * (3.0 - 2.0 * t)
  })

  // Masked scores and zeros should cost nothing extra.
  masked = signed.map(x => if rng.chance(0.3) { -T.infinity() } else { x })
  sparse = positive.map(x => if rng.chance(0.3) { T(0) } else { x })
  @time_row(:exp, masked, ", 30% -inf", x => x.exp())
  @time_row(:ln, sparse, ", 30% zeros", x => x.ln())
  @time_row<T>(:power(2.2), sparse, ", 30% zeros", x => x.pow(2.2))

  // Nearly every vector of these has an input that takes the careful path.
  missing = positive.map(x => if rng.chance(0.3) { T.nan() } else { x })
  @time_row(:exp, missing, ", 30% NaN", x => x.exp())
  @time_row(:ln, missing, ", 30% NaN", x => x.ln())
  @time_row<T>(:power(2.2), missing, ", 30% NaN", x => x.pow(2.2))
}

fn main() {
  size = match Env.args() {
    [] => 2000
    [length] => length.to_int() else fail BadArguments {}
    else => fail BadArguments {}
  }

  if size < 1 { fail BadArguments {} }
  var bench = Bench { size }
  for _ in 0..numbers_per_cell.ceil_div(max(size, numbers_per_round)) {
    bench.time_round<F64>()
    bench.time_round<F32>()
  }

  Console.print("{bench.times}")
}
