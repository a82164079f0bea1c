// Proves what a team's queries about a baseline add up to, whatever else happens between them.
// Nothing calls this code.
import ./access { Admin, Team }
import ./allowance { Allowance, Limit }
import ./baseline { Baseline }
import ./clock { DeskTime }
import ./histogram { Count, Histogram, Name }
import ./room { Room }
import ./state { State }

pub type Event =
  | query(team: Team, name: Name, batch: Histogram, room: Room)
  | load(admin: Admin, name: Name, baseline: Baseline)
  | set_minimum(admin: Admin, name: Name, minimum: Count)
  | remove(admin: Admin, name: Name)
  | forget(keys: List<(Name, Name)>)
  | wait_until(DeskTime)

// Runs any events on a new desk, and notes when the team used up a query about the baseline.
pub fn allowance_holds(limit: Limit, team: Name, baseline: Name, events: [Event]) -> ProofOnly<Bool>
    fails nothing {
  claim result

  var state = State(limit), now: DeskTime = 0
  spec var used: [Int] = []
  for event in events {
    invariant is_within(limit, used)
    invariant state.query_limit == limit
    invariant accounts_for(state.allowance(team, baseline), limit, used, now)

    match event {
      :query(asker, name, batch, room) => {
        outcome = state.query(asker, name, batch, now, room)
        spec used = if (asker.name, name) == (team, baseline) and outcome.is_counted() {
          used + [now]
        } else {
          used
        }
      }
      :load(admin, name, loaded) => state.load(admin, name, loaded) catch _ {}
      :set_minimum(admin, name, minimum) => state.set_minimum(admin, name, minimum) catch _ {}
      :remove(admin, name) => state.remove(admin, name) catch _ {}
      :forget(keys) => state.forget(keys, limit.cutoff(now))
      :wait_until(later) => now = max(now, later)
    }
  }

  // Queries come back: the team has none left only if it used the limit's worth that recently.
  proof state.allowance(team, baseline).bounds_are_close(limit, limit.cutoff(now))
  spec recent = used.count(at => at > now - limit.per.micros() - limit.grace())
  spec is_fair = state.queries_left(team, baseline, now) > 0 or recent >= limit.n
  proof_only(is_within(limit, used) and is_fair)
}

// No period, wherever it ends, has more queries in it than the limit.
spec fn is_within(limit: Limit, used: [Int]) -> Bool {
  every end: Int {
    used.count(at => end - limit.per.micros() < at <= end) <= limit.n
  }
}

// The allowance has every query of the last period, and none that wasn't made.
spec fn accounts_for(allowance: Allowance, limit: Limit, used: [Int], now: Int) -> Bool {
  allowance.has_short_groups(limit)
    and every at in used { at <= now }
    and every t: Int {
      t < now - limit.per.micros() or used.count(at => at > t) <= allowance.most_after(t)
    }
    and every t: Int { allowance.least_after(t) <= used.count(at => at > t) }
}
