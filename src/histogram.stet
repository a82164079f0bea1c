// Named bins with a count in each. A reference and a batch are both one of these.
import bytes { Bytes }

pub const max_name_size = 64
pub const max_bins = 1_000

// With these limits, a total of counts is exact as an F64. Rounding can take a count past the
// first.
pub const max_count = 1_000_000_000_000
pub const max_wide_count = 2 * max_count

// The name of a bin, a baseline or a team. It's one word of a line, and safe to show on a terminal.
pub type Name = Text where is_name(it)

fn is_name(text: Str) -> Bool {
  1 <= text.size <= max_name_size
    and text.char_list().all(c => c != ' ' and c != '=' and not c.is_unsafe_to_print())
}

pub type Count = Int where 0 <= it <= max_count
pub type WideCount = Int where 0 <= it <= max_wide_count
pub type WideCounts = List<WideCount> where it.size <= max_bins
pub data Bin { name: Name, count: Count }

// The bins are kept in order of name, so the order that they were sent in can't affect an answer.
pub type Histogram { pub readonly bins: List<Bin> }
  claim 1 <= @bins.size <= max_bins
  claim every i in 1..@bins.size { @bins[i - 1].name < @bins[i].name }
  claim @bins.any(bin => bin.count > 0)

pub Histogram is Bytes

pub type Invalid = too_many_bins | repeated_bin | no_counts

pub fn Histogram.new(bins: [Bin]) -> Histogram {
  // No bin is lost, added or given another's count.
  claim if succeeds { is_permutation(result.bins, bins) }

  // Only a list that can't be a histogram is turned away.
  claim succeeds
    == (bins.size <= 1_000 and bins.any(bin => bin.count > 0) and every j, bin in bins {
      every earlier in bins[..j] { earlier.name != bin.name }
    })

  if bins.size > max_bins { fail Invalid.too_many_bins }

  sorted = bins.sorted_by(bin => bin.name[..])
  for i in 1..sorted.size {
    if sorted[i - 1].name == sorted[i].name { fail Invalid.repeated_bin }
  }

  if not sorted.any(bin => bin.count > 0) { fail Invalid.no_counts }
  Histogram { bins: sorted }
}

fn Histogram.names(self) -> List<Name> { @bins.map(bin => bin.name) }

pub fn Histogram.counts(self) -> List<Count> {
  claim result.size == @bins.size and every at, bin in @bins { result[at] == bin.count }

  @bins.map(bin => bin.count)
}

pub spec fn Histogram.has_every_bin_of(self, other: Histogram) -> Bool {
  every theirs in other.bins {
    any ours in @bins { ours.name == theirs.name }
  }
}

pub fn Histogram.has_same_bins(self, other: Histogram) -> Bool {
  claim result == (@has_every_bin_of(other) and other.has_every_bin_of(self))

  // Both lists are in order, so they're equal if they have the same names in them.
  prove if @has_every_bin_of(other) and other.has_every_bin_of(self) {
    @names() == other.names()
  } by {
    same_members_sorted(@names(), other.names(), (a, b) => a < b)
  }

  @names() == other.names()
}
