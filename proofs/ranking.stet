// A lemma for the survey's ranking.
part of report

// A full report that's ranked again along with new findings stays full, and its last finding gets
// no better. Otherwise its inputs, which all differ, would have to fit in fewer places.
proof fn full_report_stays_full<F: Judged>(before: [F], after: [F], keep: KeepCount) {
  require bits_tell_inputs<F>(), is_ranked(before), has_no_repeats(before)
  require after.size <= keep, every finding in before { is_covered(finding, after, keep) }

  claim if 0 < keep and before.size == keep {
    after.size == keep and after[keep - 1].error_size() >= before[keep - 1].error_size()
  }

  if keep == 0 or before.size != keep { return }
  if after.size == keep and after[keep - 1].error_size() >= before[keep - 1].error_size() { return }
  spec places = after[..min(after.size, keep - 1)].map(kept => kept.input_bits())

  // None of the old findings was left out for a worse one, so each still has a place.
  prove every finding in before { places.has(finding.input_bits()) }
  pigeonhole(before, finding => finding.input_bits(), places)
}

// Whether the code's test for a repeat agrees with the claims'.
spec fn bits_tell_inputs<F: Judged>() -> Bool {
  every a: F {
    every b: F { a.has_same_input(b) == (a.input_bits() == b.input_bits()) }
  }
}
