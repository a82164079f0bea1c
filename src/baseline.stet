// A baseline's reference counts. They're sealed, so no other module can read, compare or print
// them. Keep this module small, since all that it returns may be shown to a team.
import ./desk { Shared }
import ./histogram { Count, Histogram, WideCounts }
import ./psi { Drift }
import ./refusal { Refusal }
import ./rounding

// A seal may be kept in the shared state, and can't be passed to any other port, such as the log.
sealed Confidential from host to Shared.commit

type Reference { histogram: Confidential<Histogram> }

// A seal can't be copied, so the state's drafts share it through a Frozen.
pub type Baseline { reference: Frozen<Reference>, pub minimum: Count }

pub fn Baseline.new(take reference: Histogram, minimum: Count) -> Baseline {
  claim result.revealed() == reference and result.minimum == minimum

  Baseline { reference: Frozen.of(Reference { histogram: Confidential(reference) }), minimum }
}

// A baseline is saved with its counts as loaded. A claim in main.stet says who may write it so.
pub data Unsealed { reference: Histogram, minimum: Count }

pub Baseline is StandIn {
  fn stand_in(self) -> Unsealed { Unsealed { reference: @revealed(), minimum: @minimum } }

  // A list that has just been read has spare places, and a copy of it has none.
  fn from_stand_in(take saved: Unsealed) -> Baseline? {
    Baseline(copy saved.reference, saved.minimum)
  }
}

// The one place where the seal is opened.
fn Baseline.revealed(self) -> read Histogram { reveal @reference.histogram }

pub fn Baseline.bin_count(self) -> Size uses nothing {
  claim result == @counts().bins.size

  @revealed().bins.size
}

// This uses no port, so nothing that it shows the reference to can log or send it.
pub fn Baseline.assess(self, batch: Histogram) -> Drift fails Refusal uses nothing {
  // A batch is answered exactly when it has the baseline's bins, and no bin on either side is thin.
  claim succeeds == @can_answer(batch)

  // The answer compares that batch with the rounded reference. A refusal is the first that applies.
  claim if succeeds { @is_answer_to(batch, result) }
  claim if fails Refusal(reason) { @is_refusal_of(batch, reason) }

  // No answer is ever about a thin bin.
  claim if succeeds {
    every name in result.moved {
      any bin in @revealed().bins { bin.name == name and bin.count >= @minimum }
    }
  }

  reference = @revealed()
  if not batch.has_same_bins(reference) { fail Refusal.wrong_bins }
  if batch.bins.any(bin => bin.count < @minimum) { fail Refusal.thin_batch }
  if reference.bins.any(bin => bin.count < @minimum) { fail Refusal.thin_reference }
  psi.compare(rounding.rounded(reference.counts(), @minimum), batch)
}

// The reference, for other modules' claims. Code can't call a spec function.
pub spec fn Baseline.counts(self) -> Histogram { @revealed() }

pub spec fn Baseline.rounded_counts(self) -> WideCounts {
  rounding.rounded(@revealed().counts(), @minimum)
}

// Whether two baselines agree in all that a refusal may give away: their bins' names, their minimum
// and whether they're thin. Their counts may differ in any other way.
pub spec fn Baseline.looks_like(self, other: Baseline) -> Bool {
  (ours, theirs) = (@revealed(), other.revealed())
  @minimum == other.minimum
    and ours.has_every_bin_of(theirs)
    and theirs.has_every_bin_of(ours)
    and ours.bins.any(bin => bin.count < @minimum) == theirs.bins.any(bin => bin.count < @minimum)
}

// The spec's condition for an answer, in its own terms.
pub spec fn Baseline.can_answer(self, batch: Histogram) -> Bool {
  reference = @revealed()
  reference.has_every_bin_of(batch)
    and batch.has_every_bin_of(reference)
    and every bin in batch.bins { bin.count >= @minimum }
    and every bin in reference.bins { bin.count >= @minimum }
}

pub spec fn Baseline.is_answer_to(self, batch: Histogram, drift: Drift) -> Bool {
  @can_answer(batch) and drift == psi.compare(@rounded_counts(), batch)
}

// The order of the refusals is the one in NOTES.md.
pub spec fn Baseline.is_refusal_of(self, batch: Histogram, reason: Refusal) -> Bool {
  reference = @revealed()
  if not (reference.has_every_bin_of(batch) and batch.has_every_bin_of(reference)) {
    reason is :wrong_bins
  } else if any bin in batch.bins { bin.count < @minimum } {
    reason is :thin_batch
  } else {
    reason is :thin_reference and any bin in reference.bins { bin.count < @minimum }
  }
}
