// The one list of the package's functions, for every check that goes through them all.
import /listmath { Function, Real }

// Returns each function that has no parameter, a power for each exponent, and both steps for each
// pair of edges.
pub fn every_function<T: Real>(
  exponents: [F64] = [],
  edges: [(F64, F64)] = [],
) -> List<Function<T>> {
  var functions: List<Function<T>> = [:exp, :exp2, :expm1, :ln, :log1p, :log2, :log10]
  for exponent in exponents { functions.push(:power(T(exponent))) }
  functions.extend([:logistic, :tanh])
  for (start, end) in edges {
    functions.extend([:smoothstep(T(start), T(end)), :smootherstep(T(start), T(end))])
  }

  functions
}

// A function's answer by std, which shares nothing with the kernels or the series.
pub fn answer_by_std<T: Real>(function: Function<T>, x: F64) -> F64 {
  match function {
    :exp => x.exp()
    :exp2 => x.exp2()
    :expm1 => x.expm1()
    :ln => x.ln()
    :log2 => x.log2()
    :log10 => x.log10()
    :log1p => x.log1p()
    :power(exponent) => x.pow(F64(exponent))
    :logistic => 1.0 / (1.0 + (-x).exp())
    :tanh => x.tanh()
    :smoothstep(start, end) => {
      t = ((x - F64(start)) / (F64(end) - F64(start))).clamp(0.0, 1.0)
      t * t * (3.0 - 2.0 * t)
    }
    :smootherstep(start, end) => {
      t = ((x - F64(start)) / (F64(end) - F64(start))).clamp(0.0, 1.0)
      t * t * t * (1.0 + 3.0 * (1.0 - t) + 6.0 * (1.0 - t) * (1.0 - t))
    }
  }
}
