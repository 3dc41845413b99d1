// Surveys every version in a built program, where the kernels run on real vector instructions.
import listmath { Level, Real, RowFunction, RowVersion, Survey }
import /reference/functions { every_function }

// A promise that's far too loose would send callers to a slower version than they need, so one
// that should be tight also has to be within four times the error that was found.
fn is_sound<T: Real>(level: Level, promised: F64, survey: Survey<T>, is_tight: Bool) -> Bool {
  is_good = survey.max_error() <= promised and (not is_tight or survey.max_error() > promised / 4.0)
  verdict = if is_good { "ok" } else { "BAD" }
  Console.print("{verdict} F{T.float_bits()} {level} promises {promised}: {survey.worst[0]}")
  is_good
}

// A promise for rows is a sum of worst cases that seldom meet, so it gets twice the room.
fn is_sound_for_rows<T: Real>(version: RowVersion<T>) -> Bool {
  samples = if version.temperature == 1.0 { 2000 } else { 500 }
  (survey, promised) = (version.survey(samples), version.max_error)
  is_good = promised / 8.0 < survey.max_error() <= promised
  verdict = if is_good { "ok" } else { "BAD" }
  Console.print(
    "{verdict} F{T.float_bits()} {version.level} promises {promised}: {survey.worst[0]}"
  )
  is_good
}

fn count_unsound<T: Real>() -> Int {
  functions = every_function<T>(exponents: [2040.0, -255.0, 2.2, 1e6], edges: [
    (0.1, 0.7),
    (3e38, -3e38),
    (0.0, 1.0),
    (-0.3, 1.6),
  ])
  unsound_lists = functions.flat_map(function => listmath.versions(function)).count(version => {
    // These promises cover every exponent and all edges, so most do better.
    is_tight = version.function is not :power(_) | :smoothstep(_, _) | :smootherstep(_, _)
    not is_sound(version.level, version.max_error, version.survey(50_000), is_tight)
  })

  unsound_pairs = listmath.pair_versions<T>().count(version => {
    not is_sound(version.level, version.max_error, version.survey(200_000), is_tight: true)
  })

  temperatures: List<T> = [1.0, 0.7, 1.9, T.smallest_normal() / 3000.0, T.max_value() / 30.0]
  row_versions = temperatures.flat_map(temperature => {
    RowFunction.all.flat_map(function => listmath.row_versions(function, temperature))
  })

  unsound_lists + unsound_pairs + row_versions.count(version => not is_sound_for_rows(version))
}

fn main() -> u8 { u8(count_unsound<F64>() + count_unsound<F32>() > 0) }
