// The state that all connections share. A change runs on a draft, so if it fails or panics, the
// state stays as it was and the other connections carry on.
import shared_state { SharedState, Table, Visitor }
import ./access { Admin, Team }
import ./baseline { Baseline }
import ./histogram { Count, Histogram, Name }
import ./psi { Drift }
import ./refusal { Refusal }

const max_baselines = 10_000

pub shared port Shared = SharedState<State>

pub type State { baselines: Table<Name, Baseline> }

fn State.new() -> State { State { baselines: Table() } }

fn State.visit_tables(edit self, edit visitor: Visitor) { @baselines.visit(edit visitor) }

pub fn new() -> SharedState<State> { shared_state.new(State(), State.visit_tables) }

// Adds a baseline, or replaces the one that has this name.
pub fn State.load(edit self, _admin: Admin, name: Name, take baseline: Baseline) {
  if @baselines.size() >= max_baselines and not @baselines.has(name) { fail Refusal.full }
  @baselines.put(name, baseline)
}

pub fn State.set_minimum(edit self, _admin: Admin, name: Name, minimum: Count) {
  edit baseline = @baselines.get_to_edit(name) else fail Refusal.no_such_baseline
  baseline.minimum = minimum
}

pub fn State.query(self, _team: Team, name: Name, batch: Histogram) -> Drift {
  baseline = @baselines.get(name) else fail Refusal.no_such_baseline
  baseline.assess(batch)
}
