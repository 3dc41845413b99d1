// What each version gives for one number, for the claims to use. Nothing here can see a list, so a
// list that's proved to hold these results has no neighbors that disturb each other.
part of listmath

pub spec fn Version.result_for(self, x: T) -> T { result_at_level(@function, @level, x) }

pub spec fn PairVersion.result_for(self, base: T, exponent: T) -> T {
  result_at_level<T>(:power(exponent), @level, base)
}

spec fn result_at_level<T: Real>(function: Function<T>, level: Level, x: T) -> T {
  match level {
    :rough => result_at<T, real.rough>(function, x)
    :fair => result_at<T, real.fair>(function, x)
    :single => result_at<T, real.single>(function, x)
    :fine => result_at<T, real.fine>(function, x)
    :double => result_at<T, real.double>(function, x)
  }
}

spec fn result_at<T: Real, level>(function: Function<T>, x: T) -> T {
  match function {
    :exp => result_of(Exp<T, level> {}, x)
    :exp2 => result_of(Exp2<T, level> {}, x)
    :expm1 => result_of(Expm1<T, level> {}, x)
    :ln => result_of(Ln<T, level> {}, x)
    :log2 => result_of(Log2<T, level> {}, x)
    :log10 => result_of(Log10<T, level> {}, x)
    :log1p => result_of(Log1p<T, level> {}, x)
    :power(exponent) => result_of(Power<T, level>(exponent), x)
    :logistic => result_of(Logistic<T, level> {}, x)
    :tanh => result_of(Tanh<T, level> {}, x)
    :smoothstep(start, end) => result_of(Smoothstep { ramp: Ramp(start, end) }, x)
    :smootherstep(start, end) => result_of(Smootherstep { ramp: Ramp(start, end) }, x)
  }
}

// What a score gets in a row, or the row's log-sum-exp. This can't see any other row.
pub spec fn RowVersion.result_in(self, row: [T], score: T) -> T {
  temperature = Temperature(@temperature)
  match @level {
    :rough => result_in<T, real.rough>(@function, temperature, row, score)
    :fair => result_in<T, real.fair>(@function, temperature, row, score)
    :single => result_in<T, real.single>(@function, temperature, row, score)
    :fine => result_in<T, real.fine>(@function, temperature, row, score)
    :double => result_in<T, real.double>(@function, temperature, row, score)
  }
}

// Whether out has what each row of a list gets by itself, and nothing else.
pub spec fn RowVersion.has_results(self, scores: [T], width: Int?, out: [T]) -> Bool {
  out.size == @result_count(scores.size, width) and every at in 0..out.size {
    identical(out[at], @output_at(width else scores.size, scores, at))
  }
}

spec fn RowVersion.result_count(self, size: Int, width: Int?) -> Int {
  if @function is not :log_sum_exp { return size }
  if width is some(given_width) and given_width > 0 { size / given_width } else { 1 }
}

spec fn RowVersion.output_at(self, width: Int, scores: [T], at: Int) -> T {
  @result_in(row_behind(@function, width, scores, at), scores.get(at) else 0.0)
}
