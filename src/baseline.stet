// A baseline's reference counts. They're sealed, so no other module can read, compare or print
// them. Keep this module small, since all that it returns may be shown to a team.
import ./histogram { Count, Histogram }
import ./psi { Drift }
import ./refusal { Refusal }
import ./state { Shared }

// A seal may be kept in the shared state, and can't be passed to any other port, such as the log.
sealed Confidential from host to Shared.stage

type Reference { histogram: Confidential<Histogram> }

// A seal can't be copied, so the state's drafts share it through a Frozen.
pub type Baseline { reference: Frozen<Reference>, pub minimum: Count }

pub fn Baseline.new(take reference: Histogram, minimum: Count) -> Baseline {
  claim result.revealed() == reference and result.minimum == minimum

  Baseline { reference: Frozen.of(Reference { histogram: Confidential(reference) }), minimum }
}

// The one place where the seal is opened.
fn Baseline.revealed(self) -> read Histogram { reveal @reference.histogram }

// This uses no port, so nothing that it shows the reference to can log or send it.
pub fn Baseline.assess(self, batch: Histogram) -> Drift fails Refusal uses nothing {
  // A batch is answered exactly when it has the baseline's bins, and no bin on either side is thin.
  claim succeeds == @can_answer(batch)

  // No answer is ever about a thin bin.
  claim if succeeds {
    every name in result.moved {
      any bin in @revealed().bins { bin.name == name and bin.count >= @minimum }
    }
  }

  reference = @revealed()
  if not batch.has_same_bins(reference) { fail Refusal.wrong_bins }
  if batch.bins.any(bin => bin.count < @minimum) { fail Refusal.thin_batch }
  if reference.bins.any(bin => bin.count < @minimum) { fail Refusal.thin_reference }
  psi.compare(reference, batch)
}

// The spec's condition for an answer, in its own terms.
pub spec fn Baseline.can_answer(self, batch: Histogram) -> Bool {
  reference = @revealed()
  reference.has_every_bin_of(batch)
    and batch.has_every_bin_of(reference)
    and every bin in batch.bins { bin.count >= @minimum }
    and every bin in reference.bins { bin.count >= @minimum }
}
