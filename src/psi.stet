// The population stability index. The index and the shares stay in this module, and only a band
// and bin names leave it.
import ./histogram { Histogram, Name, WideCount, WideCounts, max_bins, max_wide_count }
import ./ranking

// These are the thresholds that are customary for the index.
const shifting_from = 0.1
const drifted_from = 0.25

// The most that an empty bin is given. Its true share of 0 would make the index infinite.
const max_empty_share = 0.0001

const max_moved_bins = 3

pub type Band = stable | shifting | drifted

// All that a team learns from an answer. The bin that moved most is first.
pub data Drift { band: Band, moved: List<Name> }

// One bin's part of the index.
data Term { bin: Name, size: F64 }

// The reference has a count for each of the batch's bins, in the same order.
pub fn compare(reference: WideCounts, batch: Histogram) -> Drift {
  require reference.size == batch.bins.size

  // An answer names three bins, or all of them if there are fewer, and none is made up or repeated.
  claim result.moved.size == min(batch.bins.size, 3)
  claim every name in result.moved {
    any bin in batch.bins { bin.name == name }
  }

  claim every place, name in result.moved { not result.moved[..place].has(name) }

  // The band is the one for the index, as README.md defines them.
  claim result.band == defined_band(defined_terms(reference, batch).sum(term => term.size))

  // The bins are those that add most to it, largest first, and in order of name if they tie.
  claim ranking.is_ranked(
    result.moved,
    batch,
    ranking.additions_of(ranking.lowest_terms(reference), counts_of(batch)),
  )

  // Bins that didn't move are ranked too, so that the list's length says nothing about them.
  additions = ranking.additions_of(ranking.lowest_terms(reference), counts_of(batch))
  Drift {
    band: band_of(index_of(terms_of(reference, batch))),
    moved: ranking.largest(batch, additions, min(additions.size, max_moved_bins)),
  }
}

// An answer depends on the reference only through its shares.
pub proof fn only_shares_matter(one: WideCounts, other: WideCounts, batch: Histogram) {
  require one.size == batch.bins.size, have_same_shares(one, other)

  claim if compare(one, batch) returns first and compare(other, batch) returns second {
    first == second
  }

  prove identical(terms_of(one, batch), terms_of(other, batch))
}

fn terms_of(reference: WideCounts, batch: Histogram) -> List<Term> {
  require reference.size == batch.bins.size

  claim identical(result, defined_terms(reference, batch))

  reference_shares = shares_of(reference)
  batch_shares = shares_of(counts_of(batch))
  List.filled_by(batch.bins.size, i => {
    expected = smoothed(reference_shares[i], batch_shares[i])
    actual = smoothed(batch_shares[i], reference_shares[i])
    Term { bin: batch.bins[i].name, size: (actual - expected) * (actual.ln() - expected.ln()) }
  })
}

// Both sides are smoothed here, so they're smoothed in the same way. `opposite` is the same bin's
// share on the other side.
fn smoothed(share: F64, opposite: F64) -> F64 {
  proved require is_share(share) and is_share(opposite)

  claim identical(result, defined_smoothing(share, opposite))

  // The index never takes the logarithm of 0.
  claim 0.0 < result <= 1.0

  // An empty bin never counts as being as large as one that has something in it.
  claim if share == 0.0 and opposite > 0.0 { result < opposite }

  if share > 0.0 { return share }
  if opposite > 0.0 { min(max_empty_share, opposite / 2.0) } else { max_empty_share }
}

spec fn is_share(share: F64) -> Bool { share == 0.0 or 1e-16 <= share <= 1.0 }

fn counts_of(batch: Histogram) -> WideCounts {
  claim result.size == batch.bins.size
  claim every at, bin in batch.bins { result[at] == bin.count }

  batch.bins.map(bin => WideCount(bin.count))
}

fn shares_of(counts: WideCounts) -> List<F64> {
  claim result.size == counts.size
  claim every share in result { is_share(share) }
  claim every i, share in result { identical(share, defined_share(counts, i)) }

  total = counts.sum()
  counts.map(count => share_of(count, total))
}

fn share_of(count: WideCount, total: Int) -> F64 {
  require count <= total <= max_bins * max_wide_count

  claim is_share(result) and (result == 0.0) == (count == 0)

  if count == 0 { 0.0 } else { F64(count) / F64(total) }
}

fn index_of(terms: [Term]) -> F64 { terms.sum(term => term.size) }

fn band_of(index: F64) -> Band {
  require index.is_finite()

  if index < shifting_from { :stable } else if index < drifted_from { :shifting } else { :drifted }
}

// ## The definitions in README.md, for the claims

spec fn defined_share(counts: WideCounts, at: Int) -> F64 {
  count = counts.get(at) else 0
  if count == 0 { 0.0 } else { F64(count) / F64(counts.sum()) }
}

// Counts that are in the same proportions meet both conditions.
pub spec fn have_same_shares(one: WideCounts, other: WideCounts) -> Bool {
  one.size == other.size
    and ranking.lowest_terms(one) == ranking.lowest_terms(other)
    and every at in 0..one.size { identical(defined_share(one, at), defined_share(other, at)) }
}

spec fn defined_smoothing(own: F64, other: F64) -> F64 {
  if own != 0.0 { own } else if other == 0.0 { 0.0001 } else { min(0.0001, other / 2.0) }
}

spec fn defined_terms(reference: WideCounts, batch: Histogram) -> [Term] {
  range_list(0, batch.bins.size).map(at => {
    r = defined_smoothing(defined_share(reference, at), defined_share(counts_of(batch), at))
    b = defined_smoothing(defined_share(counts_of(batch), at), defined_share(reference, at))
    Term { bin: batch.bins[at].name, size: (b - r) * (b.ln() - r.ln()) }
  })
}

spec fn defined_band(index: F64) -> Band {
  if index >= 0.25 { :drifted } else if index >= 0.1 { :shifting } else { :stable }
}
