// A baseline's reference counts. They're sealed, so no other module can read, compare or print
// them. Keep this module small, since all that it returns may be shown to a team.
import ./histogram { Count, Histogram }
import ./state { Shared }

// A seal may be kept in the shared state, and can't be passed to any other port, such as the log.
sealed Confidential from host to Shared.stage

type Reference { histogram: Confidential<Histogram> }

// A seal can't be copied, so the state's drafts share it through a Frozen.
pub type Baseline { reference: Frozen<Reference>, pub minimum: Count }

pub fn Baseline.new(take reference: Histogram, minimum: Count) -> Baseline {
  Baseline { reference: Frozen.of(Reference { histogram: Confidential(reference) }), minimum }
}
