// Proves what a team's queries about a baseline add up to, whatever else happens between them.
// Nothing calls this code.
import ./access { Admin, Team }
import ./allowance { Allowance, Limit }
import ./baseline { Baseline }
import ./clock { DeskTime }
import ./histogram { Count, Histogram, Name }
import ./room { QueryRoom }
import ./state { State }

pub type Event =
  | query(team: Team, name: Name, batch: Histogram, room: QueryRoom)
  | load(admin: Admin, name: Name, baseline: Baseline)
  | set_minimum(admin: Admin, name: Name, minimum: Count)
  | rename(admin: Admin, old_name: Name, new_name: Name, has_room: Bool, is_followed: Bool)
  | remove(admin: Admin, name: Name)
  | forget(keys: List<(Name, Name)>)
  | wait_until(DeskTime)

// Runs any events on a new desk, and notes when the team used up a query about the baseline. When
// that's renamed, `is_followed` picks whether to go on with the baseline or with its old name, so
// the limit holds for both.
pub fn allowance_holds(limit: Limit, team: Name, baseline: Name, events: [Event]) -> ProofOnly<Bool>
    fails nothing {
  claim result

  var state = State(limit), now: DeskTime = 0, watched = copy baseline
  spec var used: [Int] = []
  spec var has_inherited = false  // Whether a rename may have added queries that aren't in `used`.
  for event in events {
    invariant is_within(limit, used)
    invariant counts_all(state.allowance(team, watched), limit, used, now)
    invariant has_inherited or counts_only(state.allowance(team, watched), limit, used)

    match event {
      :query(asker, name, batch, room) => {
        outcome = state.query(asker, name, batch, now, room)
        spec used = if (asker.name, name) == (team, watched) and outcome.is_counted() {
          used + [now]
        } else {
          used
        }
      }
      :load(admin, name, loaded) => state.load(admin, name, loaded) catch _ {}
      :set_minimum(admin, name, minimum) => state.set_minimum(admin, name, minimum) catch _ {}
      :rename(admin, old_name, new_name, has_room, is_followed) => {
        moves = is_followed and watched == old_name
        spec inherits = (moves and not state.allowance(team, new_name).is_empty())
          or (watched == new_name and not state.allowance(team, old_name).is_empty())
        _ = state.rename(admin, old_name, new_name, has_room) catch _ { continue }
        spec has_inherited = has_inherited or inherits
        if moves { watched = new_name }
      }
      :remove(admin, name) => state.remove(admin, name) catch _ {}
      :forget(keys) => state.forget(keys, limit.cutoff(now))
      :wait_until(later) => now = max(now, later)
    }
  }

  // Queries come back: the team has none left only if it used the limit's worth that recently.
  proof if not has_inherited {
    state.allowance(team, watched).bounds_are_close(limit, limit.cutoff(now))
  }

  spec recent = used.count(at => at > now - limit.per.micros() - limit.grace())
  spec is_fair = has_inherited or state.queries_left(team, watched, now) > 0 or recent >= limit.n
  proof_only(is_within(limit, used) and is_fair)
}

// No period, wherever it ends, has more queries in it than the limit.
spec fn is_within(limit: Limit, used: [Int]) -> Bool {
  every end: Int {
    used.count(at => end - limit.per.micros() < at <= end) <= limit.n
  }
}

// The allowance has every query of the last period.
spec fn counts_all(allowance: Allowance, limit: Limit, used: [Int], now: Int) -> Bool {
  every at in used { at <= now } and every t: Int {
    t < now - limit.per.micros() or used.count(at => at > t) <= allowance.most_after(t)
  }
}

// The allowance has no query that wasn't made.
spec fn counts_only(allowance: Allowance, limit: Limit, used: [Int]) -> Bool {
  allowance.has_short_groups(limit)
    and every t: Int { allowance.least_after(t) <= used.count(at => at > t) }
}
