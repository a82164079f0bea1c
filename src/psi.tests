import ./histogram { Bin, Count, max_bins, max_count, max_wide_count }

// The bins are named a, b, c and so on.
fn lettered(counts: [Count]) -> Histogram {
  Histogram(List.filled_by(counts.size, i => Bin { name: "{Char(u8(i) + 'a')}", count: counts[i] }))
}

fn numbered(counts: [Count]) -> Histogram {
  Histogram(List.filled_by(counts.size, i => Bin { name: i.zero_pad(4), count: counts[i] }))
}

fn wide(counts: [Count]) -> WideCounts { counts.map(count => WideCount(count)) }

fn terms_for(reference: WideCounts, batch: [Count]) -> List<F64> {
  terms_of(smoothing.shares_of(lowest_terms(reference), wide(batch)))
}

fn index(reference: [Count], batch: [Count]) -> F64 { terms_for(wide(reference), batch).sum() }

fn answer(reference: [Count], batch: [Count]) -> Text {
  drift = compare(wide(reference), lettered(batch))
  "{drift.band.name} {drift.moved.join(" ")}"
}

// These indexes were worked out apart from this program.
test "the index has its textbook value" {
  expect index([500, 300, 200], [50, 30, 20]) == 0.0
  expect (index([500, 300, 200], [35, 35, 30]) - 0.1017552864).abs() < 1e-9
  expect (index([500, 300, 200], [20, 30, 50]) - 0.5497744391).abs() < 1e-9
  expect (index([500, 300, 200], [60, 40, 0]) - 1.5664207646).abs() < 1e-9
}

test "each band begins at its threshold" {
  expect band_of(0.0) == :stable and band_of(0.099_999) == :stable
  expect band_of(0.1) == :shifting and band_of(0.249_999) == :shifting
  expect band_of(0.25) == :drifted and band_of(70.0) == :drifted
}

test "an answer has the three bins that add most to the index, and ties go by name" {
  expect answer([400, 300, 200, 100], [25, 33, 22, 20]) == "shifting a d b"
  expect answer([400, 300, 200, 100], [40, 30, 20, 10]) == "stable a b c"
  expect answer([900, 100], [10, 90]) == "drifted a b"
  expect answer([7], [1_000]) == "stable a"
}

test "a bin that's empty on both sides adds nothing, whatever their sizes" {
  expect index([5_000_000, 0, 5_000_000], [1, 0, 1]) == 0.0
}

// The rare bins hold 12 rows in a million, so a fair sample of 10,000 seldom has any of them.
test "a batch that misses only the reference's rarest bins is stable" {
  reference = List<Count>.filled_by(402, i => if i < 2 { 50_000_000 } else { 3 })
  batch = List<Count>.filled_by(402, i => if i < 2 { 5_000 } else { 0 })
  expect compare(wide(reference), numbered(batch)).band == :stable
}

test "a bin that lost 1,000 rows has moved more than one that lost a single row" {
  expect answer([5_000_000, 5_000_000, 1, 1_000], [5_000_000, 5_000_000, 0, 0]) == "stable d c a"
}

test "the index is finite for the most lopsided histograms" {
  extremes: List<List<Count>> = [
    List.filled_by(max_bins, i => if i == 0 { 1 } else { max_count }),
    List.filled_by(max_bins, i => if i == 0 { max_count } else { 0 }),
    List.filled_by(max_bins, i => if i == 0 { max_count } else { 1 }),
    List.filled_by(max_bins, i => if i == 1 { 1 } else { 0 }),
  ]
  for reference in extremes {
    widest =
      reference.map(count => WideCount(if count == max_count { max_wide_count } else { count }))
    for batch in extremes {
      expect 0.0 <= index(reference, batch) < 100.0
      expect 0.0 <= terms_for(widest, batch).sum() < 100.0
    }
  }
}

data Pair { reference: Count, batch: Count }

// Returns the two sides, or none if the desk wouldn't take one of them.
fn sides(pairs: [Pair]) -> (List<Count>, List<Count>)? {
  (reference, batch) = (pairs.map(pair => pair.reference), pairs.map(pair => pair.batch))
  if pairs.size > max_bins or reference.sum() == 0 or batch.sum() == 0 { return none }
  (reference, batch)
}

test "the index is finite, and the same with its sides swapped" (pairs: List<Pair>) {
  (reference, batch) = sides(pairs) else return
  expect index(reference, batch).is_finite()
  expect index(reference, batch) == index(batch, reference)
}

test "an answer says nothing about the reference's size" (pairs: List<Pair>) {
  (reference, batch) = sides(pairs) else return
  tripled = reference.filter_map(count => Count.of(3 * count))
  if tripled.size < reference.size { return }
  expect compare(wide(tripled), numbered(batch)) == compare(wide(reference), numbered(batch))
}

// The definition of one bin's term, written plainly.
fn plain_term(reference: [Count], batch: [Count], at: Int) -> F64 {
  if reference[at] == 0 and batch[at] == 0 { return 0.0 }
  var expected = F64(reference[at]) / F64(reference.sum())
  var actual = F64(batch[at]) / F64(batch.sum())
  if expected == 0.0 { expected = min(0.0001, actual / 2.0) }
  if actual == 0.0 { actual = min(0.0001, expected / 2.0) }
  (actual - expected) * (actual / expected).ln()
}

test "an answer agrees with the definition" (pairs: List<Pair>) {
  (reference, batch) = sides(pairs) else return
  drift = compare(wide(reference), numbered(batch))
  terms = List.filled_by(pairs.size, at => plain_term(reference, batch, at))
  total = terms.sum()
  expect drift.band
    == if total >= 0.25 { :drifted } else if total >= 0.1 { :shifting } else { :stable }

  // The bin in each place has the term that belongs there. The two formulas round differently.
  largest_first = terms.sorted_by(term => -term)
  expect Set.of(drift.moved).size == min(pairs.size, 3)
  for place, name in drift.moved {
    at = name.to_int() else panic("the bins are numbered")
    expect (terms[at] - largest_first[place]).abs() < 1e-12
  }
}

// ## What smoothing must never do, whatever its rule

// A count of any size, so that empty, rare and common bins often meet.
type Digit = Int where 0 <= it <= 2
type Zeros = Int where 0 <= it <= 11
data RoundCount { digit: Digit, zeros: Zeros }
data RoundPair { reference: RoundCount, batch: RoundCount }

fn RoundCount.value(self) -> Count { @digit * 10.pow(@zeros) }

fn round_sides(pairs: [RoundPair]) -> (List<Count>, List<Count>)? {
  sides(pairs.map(pair => Pair { reference: pair.reference.value(), batch: pair.batch.value() }))
}

// No share is below 10^-15, so no two are further apart than a factor of e^35.
test "a bin adds to the index only as much as its share moved" (pairs: List<RoundPair>) {
  (reference, batch) = round_sides(pairs) else return
  for at, term in terms_for(wide(reference), batch) {
    moved = F64(batch[at]) / F64(batch.sum()) - F64(reference[at]) / F64(reference.sum())
    expect 0.0 <= term <= 35.0 * moved.abs()
  }
}

test "of the bins that emptied, a larger one has always moved more" (pairs: List<RoundPair>) {
  (reference, batch) = round_sides(pairs) else return
  terms = terms_for(wide(reference), batch)
  emptied = List.filled_by(pairs.size, at => at).filter(at => batch[at] == 0)
  for one in emptied {
    for other in emptied {
      expect (terms[one] > terms[other]) == (reference[one] > reference[other])
    }
  }
}

// ## Smoothing in floating point

// The shares that go into the index are fractions in lowest terms. The same floats come of
// smoothing in floating point, with the counts as they are.
fn float_smoothed(own: F64, other: F64) -> F64 {
  if own != 0.0 { own } else if other == 0.0 { 0.0001 } else { min(0.0001, other / 2.0) }
}

fn expect_float_terms(reference: [Count], batch: [Count]) {
  for at, term in terms_for(wide(reference), batch) {
    (r, b) = (F64(reference[at]) / F64(reference.sum()), F64(batch[at]) / F64(batch.sum()))
    (expected, actual) = (float_smoothed(r, b), float_smoothed(b, r))
    expect term.bits() == ((actual - expected) * (actual.ln() - expected.ln())).bits()
  }
}

test "the terms are those of floating-point smoothing, to the last bit" (pairs: List<RoundPair>) {
  (reference, batch) = round_sides(pairs) else return
  expect_float_terms(reference, batch)
}

test "the two agree where half of a share is just under, at or just over 0.0001" {
  rare = each(1, 3, 7, 199_999_999)
  expect_float_terms([rare, 4_999 * rare + each(-1, 0, 1)], [0, 1])
}

// ## Ties

test "an addition's bits are those of a finite float that isn't negative" (pairs: List<RoundPair>) {
  (reference, batch) = round_sides(pairs) else return
  for added in ranking.additions_of(smoothing.shares_of(wide(reference), wide(batch))) {
    expect 0 <= added < Int(F64.infinity().bits())
  }
}

// A number of any size, so that some moves are too small for the shares' own rounding.
type Lead = Int where 4 <= it <= 999
type Exponent = Int where 0 <= it <= 8
data Scale { lead: Lead, zeros: Exponent }

fn Scale.value(self) -> Int { @lead * 10.pow(@zeros) + 1 }

// Returns the order that two bins are listed in, as a and b. A third makes up the totals.
fn order_of(a: (Int, Int), b: (Int, Int), totals: (Int, Int)) -> Text {
  reference: List<Count> = [a.0, b.0, totals.0 - a.0 - b.0]
  batch: List<Count> = [a.1, b.1, totals.1 - a.1 - b.1]
  compare(wide(reference), lettered(batch)).moved.filter(name => name != "c").join(" ")
}

// Each side's counts are scaled, and then one bin's are made larger by one part in `parts`.
fn expect_tie(one: (Int, Int), other: (Int, Int), totals: (Int, Int), parts: Int) {
  expect order_of(one, other, totals) == "a b" and order_of(other, one, totals) == "a b"
  if max(totals.0, totals.1) > max_count / (2 * parts) { return }

  wider = (totals.0 * 2 * parts, totals.1 * 2 * parts)
  for (lesser, greater) in [(one, other), (other, one)] {
    a = (lesser.0 * parts, lesser.1 * parts)
    expect order_of(a, (greater.0 * (parts + 1), greater.1 * (parts + 1)), wider) == "b a"
  }
}

// One bin's share is multiplied by q = (k + 1) / k, and the other's by its square. If the first's
// share is 2 (q + 1) times the second's, they add exactly the same.
test "bins that tie go by name however little they moved, and others don't" (
  k: Scale,
  parts: Scale,
) {
  n = k.value()
  same = 2 * (2 * n + 1)
  expect_tie((same, same), (n, n + 1), (6 * (n + 1), 6 * n), min(parts.value(), 900_000_000))
}

// One bin's share is multiplied by q = p / s, and the other's is divided by q squared.
test "a bin that grew can tie with one that shrank" (p: Lead, s: Lead, parts: Scale) {
  if p == s { return }
  grown = (2 * s * (p + s), 2 * p * (p + s))
  total = 5 * (p + s) * (p + s)
  expect_tie(grown, (p * p, s * s), (total, total), min(parts.value(), 900_000_000))
}
