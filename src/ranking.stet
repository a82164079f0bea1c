// Puts the bins in order of what each adds to the index. The index's own terms are too rough for
// that: bins that tie can differ in them by a part in 100,000, if they have hardly moved.
import ./histogram { Histogram, Name, max_bins }
import ./smoothing { BinShares, Share }

// What a bin adds, as the bits of an F64. Those sort as the floats do, since an addition is never
// negative or NaN: the sign bit is 0, and the exponent's bits are above the fraction's. A step of 1
// is the next float, which is at most 2.3 parts in 10^16 away, so one width suits ties of any size.
pub type Addition = Int where it >= 0

// This is far more than the rounding error of an addition.
const tie_width = 256

// Returns the names of the `count` bins that add most, with the largest first and ties by name.
pub fn largest(batch: Histogram, additions: [Addition], count: Size) -> List<Name> {
  require count <= additions.size == batch.bins.size

  claim result.size == count and is_ranked(result, batch, additions)
  claim every place, name in result {
    not result[..place].has(name) and any bin in batch.bins { bin.name == name }
  }

  prove every j, later in batch.bins {
    every earlier in batch.bins[..j] { earlier.name < later.name }
  }

  var listed = List<Int>(), names = List<Name>()
  for done in 0..count {
    invariant names.size == done and is_ranked(names, batch, additions)
    invariant every at, bin in batch.bins { names.has(bin.name) == listed.has(at) }

    at = next_largest(additions, listed) else panic("some bins are left")
    listed.push(at)
    names.push(batch.bins[at].name)
  }

  names
}

// No bin comes before a named one, unless it's named earlier. The bins are in order of name.
pub spec fn is_ranked(names: [Name], batch: Histogram, additions: [Addition]) -> Bool {
  every place, name in names {
    every at, bin in batch.bins {
      bin.name != name or every other, rival in batch.bins {
        names[..place].has(rival.name) or not comes_before(additions, other, at)
      }
    }
  }
}

fn next_largest(additions: [Addition], listed: [Int]) -> Int? {
  require additions.size <= max_bins

  claim if result is some(at) {
    0 <= at < additions.size and not listed.has(at) and every other in 0..additions.size {
      listed.has(other) or not comes_before(additions, other, at)
    }
  }

  var best: Int? = none
  for at in reverse 0..additions.size {
    invariant if best is some(held) {
      at <= held < additions.size and not listed.has(held) and every other in at..additions.size {
        listed.has(other)
          or if other < held {
            additions[other] < additions[held] - tie_width
          } else {
            additions[other] <= additions[held] + tie_width * (additions.size - held)
          }
      }
    } else {
      every other in at..additions.size { listed.has(other) }
    }

    if listed.has(at) { continue }
    if best is not some(held) or additions[at] >= additions[held] - tie_width { best = at }
  }

  best
}

// One is larger by over 6 parts in 10^11, or it's earlier and isn't smaller by 2 parts in 10^14.
spec fn comes_before(additions: [Addition], one: Int, other: Int) -> Bool {
  (ours, theirs) = (additions.get(one) else 0, additions.get(other) else 0)
  ours > theirs + 256_000 or (one < other and ours >= theirs - 256)
}

pub fn additions_of(shares: [BinShares]) -> List<Addition> {
  claim result.size == shares.size
  claim every at, bin in shares { result[at] == addition(bin.expected, bin.actual) }

  shares.map(bin => addition(bin.expected, bin.actual))
}

// This is (b - r) * ln(b / r). The shares are subtracted exactly, so no digits are lost.
fn addition(r: Share, b: Share) -> Addition {
  (expected, actual) = (i128(r.part) * b.whole, i128(b.part) * r.whole)
  gap = F64((actual - expected).abs())
  added = gap / (F64(r.whole) * F64(b.whole)) * (gap / F64(min(expected, actual))).log1p()
  Int(added.bits())
}
