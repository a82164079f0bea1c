// The state that all connections share. A change runs on a draft, so if it fails or panics, the
// state stays as it was and the other connections carry on.
import shared_state { Table, Visitor }
import ./access { Admin, Team }
import ./allowance { Allowance, Limit }
import ./baseline { Baseline }
import ./clock { DeskClock, DeskTime, Reading }
import ./histogram { Count, Histogram, Name }
import ./history { History, Outcome, Query }
import ./journal { Edit }
import ./ledger { Ledger }
import ./refusal { Refusal }
import ./room { QueryRoom }

const max_baselines = 10_000

// This bounds the memory that forgetting takes on a full desk.
const max_forgotten_at_once = 200

pub type State {
  pub readonly baselines: Table<Name, Baseline>,
  pub readonly query_limit: Limit,
  pub readonly clock: DeskClock,

  // These are apart from the baselines, so that loading one again doesn't refill them.
  allowances: Ledger,
  histories: Table<Name, History> = Table(),  // The key is the team.
}
  // These bind every method, including one that's added later. `restore` and `resume` are for
  // startup.
  claim every method { @query_limit == old @query_limit }
  claim every method except [resume] { @clock == old @clock }

  // Only a query, its coming back, or a rename changes an allowance.
  claim every method except [query, forget, rename, move_baseline, restore] {
    every key: (Name, Name) { identical(@allowances.get(key), (old @allowances).get(key)) }
  }

  // Only an administrator's commands change a baseline.
  claim every method except [load, set_minimum, rename, move_baseline, remove, restore] {
    every name: Name { identical(@baselines.get(name), (old @baselines).get(name)) }
  }

  claim every method except [record, restore] {
    every team: Name { identical(@histories.get(team), (old @histories).get(team)) }
  }

pub fn State.visit_tables(edit self, edit visitor: Visitor) {
  @baselines.visit(edit visitor)
  @allowances.visit(edit visitor)
  @histories.visit(edit visitor)
}

pub fn State.new(query_limit: Limit) -> State {
  claim result.query_limit == query_limit
  claim every key: (Name, Name) { not result.allowances.has(key) }

  State { baselines: Table(), query_limit, clock: DeskClock(), allowances: Ledger() }
}

// Adds a baseline, or replaces the one that has this name.
pub fn State.load(edit self, _admin: Admin, name: Name, take baseline: Baseline) {
  // What's stored is what was given, and it's refused only if it's one too many.
  claim fails == ((old @baselines).size() >= 10_000 and not (old @baselines).has(name))
  claim if succeeds {
    identical(@baselines.get(name), some(old baseline))
  } else {
    fails Refusal.full and identical(@baselines, old @baselines)
  }

  claim @has_same_other_baselines(old self, name)

  if @baselines.size() >= max_baselines and not @baselines.has(name) { fail Refusal.full }
  @baselines.put(name, baseline)
}

pub fn State.set_minimum(edit self, _admin: Admin, name: Name, minimum: Count) {
  // The baseline gets the minimum that was asked for, and keeps its reference.
  claim if (old @baselines).get(name) is some(before) {
    succeeds
      and @baselines.get(name) is some(after)
      and after.minimum == minimum
      and after.counts() == before.counts()
  } else {
    fails Refusal.no_such_baseline and not @baselines.has(name)
  }

  claim @has_same_other_baselines(old self, name)

  edit baseline = @baselines.get_to_edit(name) else fail Refusal.no_such_baseline
  baseline.minimum = minimum
}

// About the most memory that a rename takes, which is some for each team that has used queries.
pub fn State.bytes_to_rename(self, old_name: Name, new_name: Name) -> Int {
  // A row takes about 300 bytes apart from its queries. The rest of this is a round figure for the
  // copy of its bucket, and its places in the lists below. test/renames.stet fails if the whole
  // estimate is much too high or too low.
  row_overhead = 512

  var bytes = 0
  @allowances.each(((team, name), used) => if name == old_name {
    // The new row may have the queries of both names, in a block that's rounded up by an eighth.
    queries = used.bytes_in_memory() + @allowance(team, new_name).bytes_in_memory()

    // The team's name is in the list of old keys, the list of teams, the new key and the journal's
    // entry. Each of those keys has a baseline's name too.
    names = 4 * team.size + old_name.size + new_name.size
    bytes += queries + queries / 8 + names + row_overhead
  })

  bytes
}

// Returns the teams whose used queries went with the baseline, so that a replay needn't find them.
pub fn State.rename(
  edit self,
  _admin: Admin,
  old_name: Name,
  new_name: Name,
  has_room: Bool,
) -> List<Name> {
  // A refusal is the first that applies, and changes nothing.
  claim if not (old @baselines).has(old_name) {
    fails Refusal.no_such_baseline
  } else if (old @baselines).has(new_name) {
    fails Refusal.name_taken
  } else if not has_room {
    fails Refusal.full_for_rename
  } else {
    succeeds
  }

  claim if fails { identical(self, old self) }

  claim if succeeds { @has_renamed(old self, old_name, new_name) }

  // Each team has the smaller of what the two names had left it, now and later.
  claim if succeeds {
    every team: Name, now: DeskTime {
      @queries_left(team, new_name, now) == min(
        (old self).queries_left(team, old_name, now),
        (old self).queries_left(team, new_name, now),
      )
    }
  }

  claim if succeeds {
    every team: Name {
      @allowance(team, new_name)
        .is_stricter_of((old self).allowance(team, old_name), (old self).allowance(team, new_name))
    }
  }

  // The old name keeps its used queries too, or loading the baseline again would refill them.
  claim every key: (Name, Name) {
    key.1 == new_name or identical(@allowances.get(key), (old @allowances).get(key))
  }

  if not @baselines.has(old_name) { fail Refusal.no_such_baseline }
  if @baselines.has(new_name) { fail Refusal.name_taken }
  if not has_room { fail Refusal.full_for_rename }

  teams = @allowances.teams_that_used(old_name)
  @move_baseline(old_name, new_name, teams)
  teams
}

fn State.move_baseline(edit self, old_name: Name, new_name: Name, teams: [Name]) {
  require @baselines.has(old_name) and not @baselines.has(new_name)

  claim @has_renamed(old self, old_name, new_name)
  claim every key: (Name, Name) {
    key.1 == new_name or identical(@allowances.get(key), (old @allowances).get(key))
  }

  claim every team: Name {
    @has_carried_over(old self, team, old_name, new_name, teams.has(team))
  }

  @baselines.put(new_name, @baselines.at(old_name))
  @baselines.remove(old_name)
  for at, team in teams {
    invariant every each: Name {
      @has_carried_over(old self, each, old_name, new_name, teams[..at].has(each))
    }

    used = @allowance(team, old_name).stricter(@allowance(team, new_name))
    @allowances.put((team, new_name), used)
  }
}

// It's the same baseline, under just the new name, and it takes no other's place.
spec fn State.has_renamed(self, before: State, from: Name, to: Name) -> Bool {
  identical(@baselines.get(to), before.baselines.get(from))
    and not @baselines.has(from)
    and @baselines.size() == before.baselines.size()
    and every other: Name {
      other == from or other == to or identical(@baselines.get(other), before.baselines.get(other))
    }
}

spec fn State.has_carried_over(
  self,
  before: State,
  team: Name,
  from: Name,
  to: Name,
  is_due: Bool,
) -> Bool {
  @allowance(team, from) == before.allowance(team, from)
    and if is_due {
      @allowance(team, to).is_stricter_of(before.allowance(team, from), before.allowance(team, to))
    } else {
      @allowance(team, to) == before.allowance(team, to)
    }
}

pub fn State.remove(edit self, _admin: Admin, name: Name) {
  // The baseline is gone, and its place is free. It's refused only if there was none.
  claim not @baselines.has(name)
  claim if (old @baselines).has(name) {
    succeeds and @baselines.size() == (old @baselines).size() - 1
  } else {
    fails Refusal.no_such_baseline
  }

  claim @has_same_other_baselines(old self, name)

  if not @baselines.has(name) { fail Refusal.no_such_baseline }
  @baselines.remove(name)
}

spec fn State.has_same_other_baselines(self, before: State, name: Name) -> Bool {
  every other: Name {
    other == name or identical(@baselines.get(other), before.baselines.get(other))
  }
}

pub spec fn State.has_same_allowances(self, other: State) -> Bool {
  every key: (Name, Name) { identical(@allowances.get(key), other.allowances.get(key)) }
}

// A refusal is a result and not a failure, which would drop the draft and make the query free. Even
// a refused batch tells a team something, such as which bins a baseline doesn't have.
pub fn State.query(
  edit self,
  team: Team,
  name: Name,
  batch: Histogram,
  now: DeskTime,
  room: QueryRoom,
) -> Outcome uses nothing {
  // A team is answered exactly when the batch may be answered, it has a query left, and there's
  // room to count it.
  claim (result is :answered(_))
    == ((old @baselines).get(name) is some(asked)
      and asked.can_answer(batch)
      and (old self).queries_left(team.name, name, now) > 0
      and (old self).can_count(team.name, name, room))

  // The answer is that baseline's for that batch, and a refusal is the first that applies.
  claim (old self).is_outcome_of(team.name, name, batch, now, room, result)

  // Asking about a baseline uses up one of the team's queries for it, and nobody else's.
  claim if @baselines.has(name) and result is not :refused(:full_for_query) {
    @queries_left(team.name, name, now) == max((old self).queries_left(team.name, name, now) - 1, 0)
  }

  // Each answer, and each refusal of a batch, is added to the allowance. Nothing else is.
  claim result.is_counted()
    == (@baselines.has(name) and result is not :refused(:over_allowance(_) | :full_for_query))
  claim if result.is_counted() {
    (old self).queries_left(team.name, name, now) > 0
      and @allowance(team.name, name)
        .follows((old self).allowance(team.name, name), @query_limit, now)
  } else {
    identical(@allowances, old @allowances)
  }

  claim every other: (Name, Name) {
    other == (team.name, name) or identical(@allowances.get(other), (old @allowances).get(other))
  }

  baseline = @baselines.get(name) else return :refused(:no_such_baseline)
  var allowance = @allowance(team.name, name)
  if allowance.wait(@query_limit, now) is some(wait) { return :refused(:over_allowance(wait)) }
  if not @can_count(team.name, name, room) { return :refused(:full_for_query) }

  allowance.spend(@query_limit, now)
  @allowances.put((team.name, name), allowance)

  drift = baseline.assess(batch) catch reason { return :refused(reason) }
  :answered(drift)
}

// A query that's counted is always recorded too, so there has to be room for both.
fn State.can_count(self, team: Name, baseline: Name, room: QueryRoom) -> Bool {
  // Until the room is used up, a team can go on asking about a baseline that it has asked about.
  spec has_asked = @allowances.has((team, baseline)) and @histories.has(team)
  claim result == (room is :for_new_rows or (room is :for_existing_rows and has_asked))

  room.allows_change(adds_row: not @allowances.has((team, baseline))) and @can_record(team, room)
}

pub fn State.can_record(self, team: Name, room: QueryRoom) -> Bool {
  room.allows_change(adds_row: not @histories.has(team))
}

// The order of the refusals is the one in NOTES.md.
spec fn State.is_outcome_of(
  self,
  team: Name,
  name: Name,
  batch: Histogram,
  now: DeskTime,
  room: QueryRoom,
  outcome: Outcome,
) -> Bool {
  asked = @baselines.get(name) else return outcome is :refused(:no_such_baseline)
  has_query_left = @queries_left(team, name, now) > 0
  has_room = @can_count(team, name, room)
  match outcome {
    :refused(:over_allowance(_)) => not has_query_left
    :refused(:full_for_query) => has_query_left and not has_room
    :refused(reason) => has_query_left and has_room and asked.is_refusal_of(batch, reason)
    :answered(drift) => has_query_left and has_room and asked.is_answer_to(batch, drift)
  }
}

pub fn State.allowance(self, team: Name, baseline: Name) -> Allowance {
  @allowances.get((team, baseline)) else Allowance()
}

pub spec fn State.queries_left(self, team: Name, baseline: Name, now: DeskTime) -> Int {
  @allowance(team, baseline).left(@query_limit, now)
}

// Returns the keys of some allowances that hold queries made until the cutoff. Unless it
// `may_keep_rows`, they're only those that hold no others.
pub fn State.keys_to_forget(self, cutoff: Int, may_keep_rows: Bool) -> List<(Name, Name)> {
  @allowances.some_keys(max_forgotten_at_once, whole_buckets: not may_keep_rows, allowance => {
    allowance.has_any_until(cutoff) and (may_keep_rows or not allowance.has_any_after(cutoff))
  })
}

// Drops the queries made until the cutoff from these allowances, and any that's left empty.
pub fn State.forget(edit self, keys: [(Name, Name)], cutoff: Int) {
  claim every key: (Name, Name) {
    @allowance(key.0, key.1).is_left_of((old self).allowance(key.0, key.1), cutoff)
  }

  for key in keys {
    var allowance = @allowance(key.0, key.1)
    allowance.forget(cutoff)
    if allowance.is_empty() { @allowances.remove(key) } else { @allowances.put(key, allowance) }
  }
}

pub fn State.record(edit self, team: Team, take query: Query) {
  // A query is listed under the team that made it, and no other.
  claim @histories.get(team.name) is some(history) and history.queries.last() == some(old query)
  claim every other: Name {
    other == team.name or identical(@histories.get(other), (old @histories).get(other))
  }

  @histories.get_or_insert(team.name, History()).record(query)
}

pub fn State.recent_queries(self, _admin: Admin, team: Name) -> [Query] {
  claim if @histories.get(team) is some(kept) { result == kept.queries } else { result.is_empty() }

  history = @histories.get(team) else return []
  history.queries
}

// ## Saving and restoring

// Calls `visit` with the edits that rebuild this state from an empty one.
pub fn State.each_row(self, visit: fn(take Edit)) {
  @allowances.each(((team, name), allowance) => visit(:allowance(team, name, allowance)))
  @histories.each((team, history) => for query in history.queries { visit(:query(team, query)) })
  @baselines.each((name, baseline) => visit(:baseline(name, baseline)))
}

// Replays a saved edit. Returns false if it couldn't have been made to this state.
pub fn State.restore(edit self, saved: Edit) -> Bool uses nothing {
  match saved {
    :baseline(name, baseline) => @baselines.put(name, baseline)
    :minimum(name, minimum) => {
      edit baseline = @baselines.get_to_edit(name) else return false
      baseline.minimum = minimum
    }
    :renaming(old_name, new_name, teams) => {
      if not @baselines.has(old_name) or @baselines.has(new_name) { return false }
      @move_baseline(old_name, new_name, teams)
    }
    :removal(name) => {
      if not @baselines.has(name) { return false }
      @baselines.remove(name)
    }
    :allowance(team, name, allowance) => @allowances.put((team, name), allowance)
    :forgetting(keys, cutoff) => @forget(keys, cutoff)
    :query(team, query) => @histories.get_or_insert(team, History()).record(query)
  }

  true
}

// The time matters only while some query has yet to come back.
pub fn State.needs_new_reading(self, last: Reading) -> Bool {
  not @allowances.is_empty() and last.is_outdated_by(@clock.read())
}

pub fn State.resume(edit self, last: Reading) { @clock = DeskClock.resumed(last) }
