// A lemma for the survey's ranking.
part of listmath

// A full report that's ranked again along with new findings stays full, and its last finding gets
// no better. Otherwise its inputs, which all differ, would have to fit in fewer places.
proof fn full_report_stays_full<T: Real>(
  before: [Finding<T>],
  after: [Finding<T>],
  keep: KeepCount,
) {
  require keep > 0, before.size == keep, is_ranked(before), has_no_repeats(before)
  require after.size <= keep, every finding in before { is_covered(finding, after, keep) }

  claim after.size == keep and after[keep - 1].error >= before[keep - 1].error

  if after.size == keep and after[keep - 1].error >= before[keep - 1].error { return }
  spec places = after[..min(after.size, keep - 1)].map(kept => kept.input_bits())

  // None of the old findings was left out for a worse one, so each still has a place.
  prove every finding in before { places.has(finding.input_bits()) }
  pigeonhole(before, finding => finding.input_bits(), places)
}
