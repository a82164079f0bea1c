// Rounds a reference's counts, so that no number of answers can show anything finer.
import ./histogram { Count, WideCount, WideCounts, max_bins }

// It's the running totals that are rounded. If each count were rounded alone, a team that knew the
// true total could often work back from it to the counts.
pub fn rounded(counts: [Count], step: Count) -> WideCounts {
  require counts.size <= max_bins

  claim result.size == counts.size
  claim every n in 0..=counts.size { is_rounded(counts[..n].sum(), step, result[..n].sum()) }

  // No bin that meets the minimum is rounded below it, so rounding can't empty one.
  claim every at, count in counts { count < step or result[at] >= step }

  if step <= 1 { return counts.map(count => WideCount(count)) }

  var rounded_counts = List<WideCount>(), total = 0, rounded_before = 0
  for at, count in counts {
    invariant rounded_counts.size == at and total == counts[..at].sum()
    invariant rounded_before == rounded_counts.sum() and is_rounded(total, step, rounded_before)
    invariant every n in 0..=at {
      is_rounded(counts[..n].sum(), step, rounded_counts[..n].sum())
    }

    total += count
    rounded_total = (total + step / 2) / step * step
    rounded_counts.push(rounded_total - rounded_before)
    rounded_before = rounded_total
  }

  rounded_counts
}

// Whether `to` is the multiple of the step that's nearest to the total, with halves going up.
spec fn is_rounded(total: Int, step: Int, to: Int) -> Bool {
  if step <= 1 { to == total } else { to % step == 0 and -step < 2 * (to - total) <= step }
}
