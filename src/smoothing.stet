// Turns counts into shares, and smooths the empty bins. The index in psi.stet and the order of the
// bins in ranking.stet are both worked out from these shares, which are exact fractions.
import ./histogram { WideCount, WideCounts, max_bins, max_wide_count }

// An empty bin is given at most one part in this many. Its true share of 0 would make the index
// infinite.
const empty_parts = 10_000

type Whole = Int where 0 <= it <= 2 * max_bins * max_wide_count
pub data Share { part: WideCount, whole: Whole }

// One bin's shares of the reference and of the batch.
pub data BinShares { expected: Share, actual: Share }

// The reference has a count for each of the batch's.
pub fn shares_of(reference: WideCounts, batch: WideCounts) -> List<BinShares> {
  require reference.size == batch.size

  claim result.size == batch.size
  claim every at, bin in result {
    r = Share { part: reference[at], whole: reference.sum() }
    b = Share { part: batch[at], whole: batch.sum() }
    bin == BinShares { expected: smoothed(r, b), actual: smoothed(b, r) }
      and identical(bin.expected.to_float(), defined_smoothing(r, b))
      and identical(bin.actual.to_float(), defined_smoothing(b, r))
  }

  // The index never takes the logarithm of 0.
  claim every bin in result { is_share(bin.expected) and is_share(bin.actual) }

  (reference_total, batch_total) = (reference.sum(), batch.sum())
  List.filled_by(batch.size, at => {
    expected = Share { part: reference[at], whole: reference_total }
    actual = Share { part: batch[at], whole: batch_total }
    BinShares { expected: smoothed(expected, actual), actual: smoothed(actual, expected) }
  })
}

// Both sides are smoothed here, so they're smoothed in the same way. `opposite` is the same bin's
// share on the other side.
fn smoothed(share: Share, opposite: Share) -> Share {
  // An empty bin has a share of 0.0001, or half of the opposite one if that's less and isn't 0.
  claim if share.part > 0 {
    result == share
  } else if opposite.part > 0 and 10_000 * opposite.part < 2 * opposite.whole {
    (result.part, result.whole) == (opposite.part, 2 * opposite.whole)
  } else {
    (result.part, result.whole) == (1, 10_000)
  }

  claim identical(result.to_float(), defined_smoothing(share, opposite))

  // An empty bin never counts as being as large as one that has something in it.
  claim if share.part == 0 and is_share(opposite) { result.to_float() < opposite.to_float() }

  if share.part > 0 { return share }

  half = Share { part: opposite.part, whole: 2 * opposite.whole }
  if 0 < half.part * empty_parts < half.whole {
    half
  } else {
    Share { part: 1, whole: empty_parts }
  }
}

pub spec fn is_share(share: Share) -> Bool { 0 < share.part <= share.whole }

pub fn Share.to_float(self) -> F64 {
  claim identical(result, F64(@part) / F64(@whole))
  claim if is_share(self) { 0.0 < result <= 1.0 }

  F64(@part) / F64(@whole)
}

// References with the same shares have the same lowest terms, and so get the very same answers.
pub fn lowest_terms(counts: WideCounts) -> WideCounts {
  claim result.size == counts.size
  claim any divisor: Int {
    divisor >= 1 and every at, count in counts { result[at] * divisor == count }
  }

  var common = 0
  for at, count in counts {
    invariant common >= 0
      and every earlier in counts[..at] { earlier == 0 or (common > 0 and earlier % common == 0) }

    common = common.gcd(count)
  }

  counts.map(count => WideCount(count / max(common, 1)))
}

// The definition in README.md, for the claims.
pub spec fn defined_smoothing(own: Share, other: Share) -> F64 {
  if own.part != 0 {
    F64(own.part) / F64(own.whole)
  } else if other.part != 0 and 5_000 * other.part < other.whole {
    F64(other.part) / F64(2 * other.whole)
  } else {
    0.0001
  }
}
