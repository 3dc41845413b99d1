// Surveys every version in a built program, where the kernels run on real vector instructions.
import listmath { Function }

fn is_sound<T: listmath.Real>(function: Function<T>) -> Bool {
  var is_good = true
  for version in listmath.versions(function) {
    survey = version.survey(100_000, keep: 1)
    Console.print(
      "F{T.float_bits()} {version.level} promises {version.max_error}: {survey.worst[0]}"
    )

    // A promise that's far too loose would send callers to a slower version than they need.
    is_good &= version.max_error / 4.0 < survey.max_error() <= version.max_error
  }

  is_good
}

fn count_unsound<T: listmath.Real>() -> Int {
  functions: List<Function<T>> = [:exp, :exp2, :expm1, :ln, :log2, :log10, :log1p]
  functions.count(function => not is_sound(function))
}

fn main() -> u8 { u8(count_unsound<F64>() + count_unsound<F32>() > 0) }
