// Times a graphics caller's work or a statistics caller's, with new lists, given lists and in
// place. It logs the nanoseconds for each number, and prints a digest of the results that two
// builds should agree on.
import listmath { Function, PairVersion, Real, Version }
import random { Rng }
import ./timing { Table, time_of }

const line_size = 1920 * 3
const frame_size = line_size * 1080
const million = 1_000_000

data BadArguments {}

BadArguments is Shown {
  fn text(self) -> Text { "usage: load graphics|statistics ROUNDS" }
}

type Mode = new | given | in_place

// Lists that lie end to end at the start of the inputs, and how many times they're all mapped.
data Batch { name: Text, ends: List<Size>, passes: Int = 1 }

fn Batch.size(self) -> Size { @ends.last() else 0 }

inline fn Batch.each_list(self, visit: fn(Size, Size, Int)) {
  var start: Size = 0
  for number, end in @ends {
    visit(start, end, number)
    start = end
  }
}

// `spent` has the time of all the rounds.
type Report {
  times: Table = Table(label_width: 26, cell_width: 15),
  spent: Duration = 0s,
  digest: u64 = 0,
}

// Times a call on each list of a batch. The call leaves at least one of its results in out.
fn Report.time<T: Real>(
  edit self,
  row: Str,
  mode: Mode,
  batch: Batch,
  xs: [T],
  edit out: [T],
  call: fn(Size, Size, edit [T]),
) {
  var spent = 0s
  for _ in 0..batch.passes {
    if mode == :in_place { out[..batch.size()].copy_from(xs[..batch.size()]) }
    spent += time_of(
      () => batch.each_list((start, end, _) => call(start, end, edit out[start..end]))
    )
  }

  for i in 0..batch.size() by 997 { @digest = (@digest *% 31) +% F64(out[i]).bits() }
  @spent += spent
  @times.record(row, "{batch.name} {mode}", batch.size() * batch.passes, spent)
}

fn Report.time_version<T: Real>(
  edit self,
  version: Version<T>,
  batch: Batch,
  xs: [T],
  edit out: [T],
) {
  row = "{version.function} {version.level}"
  @time(row, :new, batch, xs, edit out, (start, end, edit list) => {
    list[0] = version.map(xs[start..end])[0]
  })

  @time(row, :given, batch, xs, edit out, (start, end, edit list) => {
    version.map_into(xs[start..end], edit list)
  })

  @time(row, :in_place, batch, xs, edit out, (_, _, edit list) => version.map_in_place(edit list))
}

fn Report.time_pairs(
  edit self,
  version: PairVersion<F64>,
  batch: Batch,
  bases: [F64],
  exponents: [F64],
  edit out: [F64],
) {
  row = "pairs {version.level}"
  @time(row, :new, batch, bases, edit out, (start, end, edit list) => {
    list[0] = version.map(bases[start..end], exponents[start..end])[0]
  })

  @time(row, :given, batch, bases, edit out, (start, end, edit list) => {
    version.map_into(bases[start..end], exponents[start..end], edit list)
  })
}

fn Report.print(self) {
  _ = Stderr.write("{@times}\n{@spent.float_seconds().to_fixed(2)} s in the package\n")
  Console.print(@digest.hex(16))
}

// A fifth of the values are 0. Half of those are scattered, and half are in runs.
fn new_frame(edit rng: Rng) -> List<F32> {
  var frame = List.filled_by(frame_size, _ => if rng.chance(0.11) { 0.0 } else { F32(rng.float()) })
  var at = 0
  while at < frame_size {
    run = min(rng.between(3, 3000), frame_size - at)
    if rng.chance(0.1) { frame[at..at + run].fill(0.0) }
    at += run
  }

  frame
}

fn graphics(edit report: Report, rounds: Int) {
  var rng = random.new(1), out = List.filled(frame_size, F32(0))
  frame = new_frame(edit rng)
  batches = [
    Batch { name: "frame", ends: [frame_size] },
    Batch { name: "rows", ends: List.filled_by(frame_size / line_size, i => (i + 1) * line_size) },
  ]
  functions: List<Function<F32>> = [:power(2.2), :power(1.0 / 2.2), :exp, :log2]
  versions = functions.flat_map(f => [1e-3, 1e-6].map(error => listmath.choose(f, error)))
    + listmath.versions<F32>(:smoothstep(0.1, 0.9))
    + listmath.versions<F32>(:smootherstep(0.1, 0.9))
  for _ in 0..rounds {
    for batch in batches {
      for version in versions { report.time_version(version, batch, frame, edit out) }
    }
  }
}

// Scores from -30 to 0. In every other list, 30% are minus infinity.
fn masked_scores(edit rng: Rng, batch: Batch) -> List<F64> {
  var scores = List.filled_by(batch.size(), _ => -30.0 * rng.float())
  batch.each_list((start, end, number) => {
    for edit score in scores[start..end] {
      if number % 2 == 1 and rng.chance(0.3) { score = -F64.infinity() }
    }
  })

  scores
}

fn statistics(edit report: Report, rounds: Int) {
  var rng = random.new(1), short_ends = List<Size>(), size = 0
  while size < 2 * million {
    size += rng.between(3, 50)
    short_ends.push(size)
  }

  batches = [
    Batch { name: "10000", ends: [10_000, 20_000], passes: 100 },
    Batch { name: "1e6", ends: [million, 2 * million] },
    Batch { name: "short", ends: short_ends },
  ]
  chances = List.filled_by(size, _ => if rng.chance(0.1) { 0.0 } else { rng.float() })
  scores = List.filled_by(size, _ => 80.0 * rng.float() - 40.0)
  exponents = List.filled_by(size, _ => 10.0 * rng.float())
  masked = batches.map(batch => masked_scores(edit rng, batch))
  functions: List<Function<F64>> = [:exp, :ln, :log1p, :logistic, :tanh, :power(0.75)]
  var out = List.filled(size, 0.0)
  for _ in 0..rounds {
    for error in [1e-6, 1e-15] {
      for i, batch in batches {
        for function in functions {
          xs = match function {
            :exp => masked[i][..]
            :logistic | :tanh => scores[..]
            else => chances[..]
          }

          report.time_version(listmath.choose(function, error), batch, xs, edit out)
        }

        report.time_pairs(listmath.choose_pairs<F64>(error), batch, chances, exponents, edit out)
      }
    }
  }
}

fn main() {
  [caller, count] = Env.args() else fail BadArguments {}
  rounds = count.to_int() else fail BadArguments {}
  var report = Report {}
  match caller {
    "graphics" => graphics(edit report, rounds)
    "statistics" => statistics(edit report, rounds)
    else => fail BadArguments {}
  }

  report.print()
}
