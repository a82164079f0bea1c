// Rounds a reference's counts, so that no number of answers can show anything finer.
import ./histogram { Count, WideCount, WideCounts, max_bins }

// It's the running totals that are rounded. If each count were rounded alone, a team that knew the
// true total could often work back from it to the counts.
pub fn rounded(counts: [Count], step: Count) -> WideCounts {
  require counts.size <= max_bins

  if step <= 1 { return counts.map(count => WideCount(count)) }

  var rounded_counts = List<WideCount>(), total = 0, rounded_before = 0
  for count in counts {
    total += count
    rounded_total = (total + step / 2) / step * step
    rounded_counts.push(rounded_total - rounded_before)
    rounded_before = rounded_total
  }

  rounded_counts
}
