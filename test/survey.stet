// Surveys every version in a built program, where the kernels run on real vector instructions.
import listmath { Function }

fn is_sound<T: listmath.Real>(function: Function<T>) -> Bool {
  var is_good = true
  for version in listmath.versions(function) {
    survey = version.survey(100_000, keep: 1)
    Console.print(
      "F{T.float_bits()} {version.level} promises {version.max_error}: {survey.worst[0]}"
    )

    // A promise that's far too loose would send callers to a slower version than they need.
    is_good &= version.max_error / 4.0 < survey.max_error() <= version.max_error
  }

  is_good
}

fn main() -> u8 {
  results = [is_sound<F64>(:exp), is_sound<F32>(:exp)]
  if results.has(false) { 1 } else { 0 }
}
