// A team's recent queries, for administrators to read. A batch's counts aren't kept.
import ./histogram { Name }
import ./psi { Drift }
import ./refusal { Refusal }

const max_of_each_kind = 100

// How a query ended.
pub type Outcome = answered(Drift) | refused(Refusal) | over_allowance(wait: Duration)

pub data Query { at: Moment, baseline: Name, outcome: Outcome }

fn Query.was_answered(self) -> Bool { @outcome is :answered(_) }

// The oldest query is first.
pub type History { pub readonly queries: List<Query> = [] }

pub fn History.new() -> History { History {} }

// Answers and refusals are limited separately. A team can be refused as often as it likes, and
// could otherwise hide its probing by pushing the answers out of the list.
pub fn History.record(edit self, take query: Query) {
  was_answered = query.was_answered()
  if @queries.count(other => other.was_answered() == was_answered) == max_of_each_kind {
    oldest = @queries.find_where(other => other.was_answered() == was_answered)
      else panic("some were just counted")
    _ = @queries.remove(oldest)
  }

  @queries.push(query)
}
