// The population stability index. The index stays in this module, and only a band and bin names
// leave it.
import ./histogram { Histogram, Name, WideCount, WideCounts }
import ./ranking
import ./smoothing { BinShares, Share, defined_smoothing, lowest_terms }

// These are the thresholds that are customary for the index.
const shifting_from = 0.1
const drifted_from = 0.25

const max_moved_bins = 3

pub type Band = stable | shifting | drifted

// All that a team learns from an answer. The bin that moved most is first.
pub data Drift { band: Band, moved: List<Name> }

// The reference has a count for each of the batch's bins, in the same order.
pub fn compare(reference: WideCounts, batch: Histogram) -> Drift {
  require reference.size == batch.bins.size

  // An answer names three bins, or all of them if there are fewer, and none is made up or repeated.
  claim result.moved.size == min(batch.bins.size, 3)
  claim every name in result.moved {
    any bin in batch.bins { bin.name == name }
  }

  claim every place, name in result.moved { not result.moved[..place].has(name) }

  // The band is the one for the index, as README.md defines them.
  claim result.band == defined_band(defined_terms(lowest_terms(reference), counts_of(batch)).sum())

  // The bins are those that add most to it, largest first, and in order of name if they tie.
  claim ranking.is_ranked(
    result.moved,
    batch,
    ranking.additions_of(smoothing.shares_of(lowest_terms(reference), counts_of(batch))),
  )

  shares = smoothing.shares_of(lowest_terms(reference), counts_of(batch))
  prove identical(terms_of(shares), defined_terms(lowest_terms(reference), counts_of(batch)))

  // Bins that didn't move are ranked too, so that the list's length says nothing about them.
  Drift {
    band: band_of(terms_of(shares).sum()),
    moved: ranking.largest(batch, ranking.additions_of(shares), min(shares.size, max_moved_bins)),
  }
}

// An answer depends on the reference only through its shares.
pub proof fn only_shares_matter(one: WideCounts, other: WideCounts, batch: Histogram) {
  require one.size == batch.bins.size, have_same_shares(one, other)

  claim if compare(one, batch) returns first and compare(other, batch) returns second {
    first == second
  }
}

// Each bin's part of the index.
fn terms_of(shares: [BinShares]) -> List<F64> {
  // The index never takes the logarithm of 0.
  proved require every bin in shares {
    0.0 < bin.expected.to_float() <= 1.0 and 0.0 < bin.actual.to_float() <= 1.0
  }

  claim result.size == shares.size and every at, bin in shares {
    (r, b) = (bin.expected.to_float(), bin.actual.to_float())
    identical(result[at], (b - r) * (b.ln() - r.ln()))
  }

  shares.map(bin => {
    (expected, actual) = (bin.expected.to_float(), bin.actual.to_float())
    (actual - expected) * (actual.ln() - expected.ln())
  })
}

fn counts_of(batch: Histogram) -> WideCounts {
  claim result.size == batch.bins.size
  claim every at, bin in batch.bins { result[at] == bin.count }

  batch.bins.map(bin => WideCount(bin.count))
}

fn band_of(index: F64) -> Band {
  require index.is_finite()

  if index < shifting_from { :stable } else if index < drifted_from { :shifting } else { :drifted }
}

// ## The definitions in README.md, for the claims

pub spec fn have_same_shares(one: WideCounts, other: WideCounts) -> Bool {
  lowest_terms(one) == lowest_terms(other)
}

spec fn defined_share(counts: WideCounts, at: Int) -> Share {
  Share { part: counts.get(at) else 0, whole: counts.sum() }
}

spec fn defined_terms(reference: WideCounts, batch: WideCounts) -> [F64] {
  range_list(0, batch.size).map(at => {
    (expected, actual) = (defined_share(reference, at), defined_share(batch, at))
    (r, b) = (defined_smoothing(expected, actual), defined_smoothing(actual, expected))
    (b - r) * (b.ln() - r.ln())
  })
}

spec fn defined_band(index: F64) -> Band {
  if index >= 0.25 { :drifted } else if index >= 0.1 { :shifting } else { :stable }
}
