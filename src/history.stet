// A team's recent queries, for administrators to read. A batch's counts aren't kept.
import ./histogram { Name }
import ./psi { Drift }
import ./refusal { Refusal }

const max_of_each_kind = 100

// How a query ended.
pub type Outcome = answered(Drift) | refused(Refusal)

// Whether it uses up one of the team's queries.
pub fn Outcome.is_counted(self) -> Bool {
  self is not :refused(:no_such_baseline | :full_for_query | :over_allowance(_))
}

// Folders have always had `over_allowance` as a case of its own, so it's still saved as one.
pub type SavedOutcome = answered(Drift) | refused(Refusal) | over_allowance(wait: Duration)

pub Outcome is StandIn {
  fn stand_in(self) -> SavedOutcome {
    match self {
      :answered(drift) => :answered(drift)
      :refused(:over_allowance(wait)) => :over_allowance(wait)
      :refused(reason) => :refused(reason)
    }
  }

  fn from_stand_in(take saved: SavedOutcome) -> Outcome? {
    match take saved {
      :answered(drift) => Outcome.answered(drift)
      :over_allowance(wait) => Outcome.refused(:over_allowance(wait))
      :refused(reason) => Outcome.refused(reason)
    }
  }
}

pub data Query { at: Moment, baseline: Name, outcome: Outcome }

fn Query.was_answered(self) -> Bool { @outcome is :answered(_) }

// The oldest query is first.
pub type History { pub readonly queries: List<Query> = [] }
  claim count_of_kind(@queries, true) <= 100 and count_of_kind(@queries, false) <= 100

spec fn count_of_kind(queries: [Query], answered: Bool) -> Int {
  queries.count(query => (query.outcome is :answered(_)) == answered)
}

pub fn History.new() -> History { History {} }

// Answers and refusals are limited separately. A team can be refused as often as it likes, and
// could otherwise hide its probing by pushing the answers out of the list.
pub fn History.record(edit self, take query: Query) {
  // The query goes last. Only one of its own kind can make way for it, and only if there are 100.
  spec kind = old query.outcome is :answered(_)
  claim @queries.last() == some(old query)
  claim count_of_kind(@queries, kind) == min(count_of_kind(old @queries, kind) + 1, 100)
  claim count_of_kind(@queries, not kind) == count_of_kind(old @queries, not kind)

  was_answered = query.was_answered()
  if @queries.count(other => other.was_answered() == was_answered) == max_of_each_kind {
    oldest = @queries.find_where(other => other.was_answered() == was_answered)
      else panic("some were just counted")
    _ = @queries.remove(oldest)
  }

  @queries.reserve_exact(1)  // At a restart, nothing else would trim the list's spare places.
  @queries.push(query)
}
