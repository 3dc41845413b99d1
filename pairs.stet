// Powers where each base has its own exponent.
part of listmath

// A version of :power that takes a list of exponents. It has the same levels and errors, and gives
// the same result for each pair.
pub type PairVersion<T: Real> { pub readonly level: Level, pub readonly max_error: F64 }
  claim Int(@level) <= T.best_level
  claim every exponent: T { promised_error<T>(:power(exponent), @level) == @max_error }

// Returns the versions, from the cheapest to the most accurate.
pub fn pair_versions<T: Real>() -> List<PairVersion<T>> {
  claim result.size == T.best_level + 1
  claim every i, version in result { Int(version.level) == i }
  claim every i in 1..result.size { result[i - 1].max_error > result[i].max_error }

  versions(any_power<T>()).map(for_pairs)
}

// Returns the cheapest version whose relative error is never more than max_error.
pub fn choose_pairs<T: Real>(max_error: F64) -> PairVersion<T> fails Refusal {
  claim fails == not versions(any_power<T>()).any(version => version.max_error <= max_error)
  claim if succeeds {
    any version in pair_versions<T>() { identical(version, result) }
  }

  claim if succeeds { result.max_error <= max_error }
  claim if succeeds {
    every version in versions(any_power<T>()) {
      if version.max_error <= max_error { Int(result.level) <= Int(version.level) }
    }
  }

  claim if fails {
    fails :too_accurate(best) and is_best_error(any_power<T>(), best) and not (best <= max_error)
  }

  for_pairs(choose(any_power<T>(), max_error))
}

// A power's errors are promised for every exponent, so this one stands for them all.
fn any_power<T: Real>() -> Function<T> { :power(1.0) }

fn for_pairs<T: Real>(version: Version<T>) -> PairVersion<T> {
  proved require version.function is :power(_)

  PairVersion { level: version.level, max_error: version.max_error }
}

// Returns each base to the exponent at the same position. A long list is shared among the idle
// cores.
pub fn PairVersion.map(self, bases: [T], exponents: [T]) -> List<T> {
  require exponents.size == bases.size

  claim result.size == bases.size
  claim every i in 0..bases.size { identical(result[i], @result_for(bases[i], exponents[i])) }

  claim never panics

  new_list<T>(bases.size, long_power_list_size, (start, edit part) => {
    end = start + part.size
    @map_into(bases[start..end], exponents[start..end], edit part)
  })
}

// Writes each power to the same position in out, and allocates nothing.
pub fn PairVersion.map_into(self, bases: [T], exponents: [T], edit out: [T]) {
  require exponents.size == bases.size, out.size == bases.size

  claim every i in 0..bases.size { identical(out[i], @result_for(bases[i], exponents[i])) }
  claim never panics
  claim never allocates

  match @level {
    :rough => fill_pairs_at<T, real.rough>(bases, exponents, edit out)
    :fair => fill_pairs_at<T, real.fair>(bases, exponents, edit out)
    :single => fill_pairs_at<T, real.single>(bases, exponents, edit out)
    :fine => fill_pairs_at<T, real.fine>(bases, exponents, edit out)
    :double => fill_pairs_at<T, real.double>(bases, exponents, edit out)
  }
}

fn fill_pairs_at<T: Real, level>(bases: [T], exponents: [T], edit out: [T]) {
  require exponents.size == bases.size, out.size == bases.size

  claim every i in 0..bases.size {
    identical(out[i], result_at<T, level>(:power(exponents[i]), bases[i]))
  }

  if level > T.best_level { panic("the type has no such level") }
  fill_pairs<T, level>(bases, exponents, edit out)
}
