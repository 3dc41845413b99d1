// Ranks and prints the findings of a survey, whether it's of a list, of pairs or of rows.
part proofs/ranking

pub type KeepCount = Int where it >= 0

// A kind of finding. This is all that differs between the report of a list or pairs and that of
// rows.
internal trait Judged: Owned + Copy + Shown {
  // What's counted in `tried`.
  const noun: Str

  // Whether each input is reported just once, with its worst finding.
  const drops_repeats: Bool

  // The finding's `error`, by which it's ranked.
  error_size(self) -> F64 uses nothing

  // What makes a repeat, for the code and for its claims. Only a kind that drops them needs these.
  input_bits(self) -> (u64, u64) uses nothing { (0, 0) }
  spec has_same_input(self, _other: Self) -> Bool { false }
}

// How many inputs or rows were tried, and the worst findings in them, starting with the very worst.
pub type Report<F: Judged> {
  pub readonly tried: Int = 0,
  pub readonly worst: List<F> = [],
  internal readonly keep: KeepCount,
  // The finding with the largest error, which is held even if none are kept.
  internal readonly very_worst: F? = none,
  // Every finding, including those that are left out.
  pub readonly judged: ProofOnly<List<F>> = proof_only([]),
}
  claim @worst.size <= @keep and is_ranked(@worst)
  // No finding is made up.
  claim every kept in @worst { is_among(kept, @judged) }
  claim if @very_worst is some(first) { is_among(first, @judged) } else { @judged.size == 0 }
  // None is worse than the very worst, or than the first that's reported.
  claim every finding in @judged { finding.error_size() <= (@very_worst?.error_size() else 0.0) }
  claim if @keep > 0 {
    every finding in @judged {
      @worst.size > 0 and finding.error_size() <= @worst[0].error_size()
    }
  }

  claim if F.drops_repeats { has_worst_inputs(@worst, @judged, @keep) }

// Whether no input is listed twice, and none is left out in favor of a better one.
internal spec fn has_worst_inputs<F: Judged>(worst: [F], judged: [F], keep: KeepCount) -> Bool {
  has_no_repeats(worst) and every finding in judged { is_covered(finding, worst, keep) }
}

spec fn is_among<F: Judged>(finding: F, findings: [F]) -> Bool {
  any other in findings { identical(other, finding) }
}

spec fn is_ranked<F: Judged>(worst: [F]) -> Bool {
  every i in 0..worst.size {
    worst[i].error_size() >= 0.0
      and every j in 0..i { worst[j].error_size() >= worst[i].error_size() }
  }
}

spec fn has_no_repeats<F: Judged>(worst: [F]) -> Bool {
  every i in 0..worst.size {
    every j in 0..i { not worst[j].has_same_input(worst[i]) }
  }
}

// Whether a finding's input is reported with no smaller an error, or the report is full of others
// that are at least as bad.
spec fn is_covered<F: Judged>(finding: F, worst: [F], keep: KeepCount) -> Bool {
  (worst.size == keep and (keep == 0 or worst[keep - 1].error_size() >= finding.error_size()))
    or any kept in worst {
      kept.has_same_input(finding) and kept.error_size() >= finding.error_size()
    }
}

internal fn Report.new(keep: KeepCount) -> Report<F> { Report { keep } }

// The largest error that was found, even if no findings are kept.
pub fn Report.max_error(self) -> F64 {
  claim every finding in @judged { finding.error_size() <= result }
  claim if @judged.size == 0 {
    result == 0.0
  } else {
    @judged.any(finding => finding.error_size() == result)
  }

  @very_worst?.error_size() else 0.0
}

// Adds the findings for some more inputs or rows, and keeps those that are among the worst. Of
// equal errors, the earlier comes first. Each call sorts all that are kept, so pass findings in
// batches that are at least that long, or a long report will take quadratic time.
internal fn Report.record(edit self, tried: Int, take findings: List<F>) {
  proved require every finding in findings { finding.error_size() >= 0.0 }

  claim identical(@judged, old @judged + old findings)
  claim @tried == old @tried + tried and @keep == old @keep

  spec before = @worst
  spec added = findings
  var ranked = replace(edit @worst, [])
  ranked.append(findings)
  ranked.sort_with((a, b) => a.error_size() > b.error_size())
  if ranked.first() is some(first) and is_worse(first, @very_worst) { @very_worst = first }

  if F.drops_repeats {
    ranked = first_of_each_input(ranked, @keep)
    prove every finding in before { is_covered(finding, ranked, @keep) }
    prove every finding in added { is_covered(finding, ranked, @keep) }
    proof full_report_stays_full(before, ranked, @keep)
  } else {
    ranked.truncate(min(@keep, ranked.size))
  }

  @worst = ranked
  @tried += tried
  @judged = proof_only(@judged + added)
}

fn is_worse<F: Judged>(finding: F, so_far: F?) -> Bool {
  if so_far is some(other) { finding.error_size() > other.error_size() } else { true }
}

// Returns the first finding for each input, until it has as many as it should keep.
fn first_of_each_input<F: Judged>(ranked: [F], keep: KeepCount) -> List<F> {
  proved require F.drops_repeats, is_ranked(ranked)

  claim result.size <= keep and is_ranked(result) and has_no_repeats(result)
  claim every kept in result {
    any finding in ranked { identical(finding, kept) }
  }

  claim every finding in ranked { is_covered(finding, result, keep) }

  var worst = List<F>(), seen = Set<(u64, u64)>()
  for at, finding in ranked {
    invariant worst.size <= keep and is_ranked(worst) and has_no_repeats(worst)
    invariant every kept in worst { seen.has(kept.input_bits()) }
    invariant every bits in seen { worst.any(kept => kept.input_bits() == bits) }
    invariant every kept in worst {
      any i in 0..at { identical(ranked[i], kept) }
    }

    invariant every i in 0..at {
      any kept in worst {
        kept.has_same_input(ranked[i]) and kept.error_size() >= ranked[i].error_size()
      }
    }

    if worst.size == keep { break }
    if seen.add(finding.input_bits()) { worst.push(finding) }
  }

  worst
}

pub Report<F> is Shown {
  fn text(self) -> Text {
    var text = "the worst of {@tried.with_noun(F.noun, "{F.noun}s")}:"
    if @keep == 0 and @tried > 0 { text.add(" an error of {three_digits(@max_error())}") }
    for finding in @worst { text.add("\n  {finding}") }
    text
  }
}

// Writes an error with three digits. It rounds up, so that a report never understates one.
internal fn three_digits(error: F64) -> Text {
  (digits, exponent) = error.decimal_digits() else return "{error}"
  if digits == 0 { return "0" }
  extra = max("{digits}".size - 3, 0)
  kept = "{digits.ceil_div(10.pow(extra))}"
  "{kept[..1]}.{kept[1..].pad_end(2, '0')[..2]}e{exponent + extra + kept.size - 1}"
}
