// The queries that one team has used for one baseline. The limit is kept apart from them, since a
// restart may change it. Times are in microseconds, and probing.stet has what the claims add up to.
import bytes { Bytes }
import ./clock { DeskTime }

pub type QueryCount = Int where 1 <= it <= 0x7fff_ffff
pub type Period = Duration where 0s < it <= 8784h, "must be above 0, and at most 366 days"

// A team may make `n` queries about a baseline in any period of length `per`.
pub data Limit { n: QueryCount, per: Period }

// Past this many queries, those that are close in time share a group, to bound the memory.
const max_exact = 64

// The queries that were made until then have come back by now.
pub fn Limit.cutoff(self, now: DeskTime) -> Int { now - @per.micros() }

// How much longer than a period a query may take to come back.
pub fn Limit.grace(self) -> Int {
  claim result == if @n <= 64 { 0 } else { @per.micros() / 64 }

  if @n <= max_exact { 0 } else { @per.micros() / max_exact }
}

// Queries that were made from `first` to `last`. They all come back a period after the last.
data Group { first: DeskTime, last: DeskTime, count: QueryCount }

// The oldest group is first.
pub type Allowance { groups: List<Group> = [] }
pub Allowance is Bytes

pub fn Allowance.new() -> Allowance {
  claim result.is_empty()

  Allowance {}
}

pub fn Allowance.is_empty(self) -> Bool { @groups.is_empty() }

pub fn Allowance.bytes_in_memory(self) -> Int { 24 * @groups.size }

// These two bound how many queries were made after a time.
pub spec fn Allowance.most_after(self, t: Int) -> Int {
  @groups.sum(group => if group.last > t { group.count } else { 0 })
}

pub spec fn Allowance.least_after(self, t: Int) -> Int {
  @groups.sum(group => if group.first > t { group.count } else { 0 })
}

pub spec fn Allowance.has_short_groups(self, limit: Limit) -> Bool {
  every group in @groups { group.last - group.first <= limit.grace() }
}

pub proof fn Allowance.bounds_are_close(self, limit: Limit, t: Int) {
  require @has_short_groups(limit)
  claim @most_after(t) <= @least_after(t - limit.grace())
}

pub spec fn Allowance.left(self, limit: Limit, now: DeskTime) -> Int {
  max(limit.n - @most_after(now - limit.per.micros()), 0)
}

// Returns how long it is until there's a query left, or none if there's one now. After the limit
// has been lowered, several may have to come back first.
pub fn Allowance.wait(self, limit: Limit, now: DeskTime) -> Duration? {
  claim (result is none) == (@left(limit, now) > 0)

  cutoff = limit.cutoff(now)
  var used = 0
  for group in reverse @groups {
    if group.last > cutoff { used += group.count }
    if used >= limit.n { return 1us * (group.last - cutoff) }
  }

  none
}

// Whether this is `before` with one more query, made now, and without some that have come back.
pub spec fn Allowance.follows(self, before: Allowance, limit: Limit, now: Int) -> Bool {
  (not before.has_short_groups(limit) or @has_short_groups(limit))
    and every t: Int {
      t < now - limit.per.micros() or t >= now or @most_after(t) > before.most_after(t)
    }
    and every t: Int {
      @least_after(t) <= before.least_after(t) + if t < now { 1 } else { 0 }
    }
}

pub fn Allowance.spend(edit self, limit: Limit, now: DeskTime) {
  proved require @left(limit, now) > 0

  claim @left(limit, now) == (old self).left(limit, now) - 1
  claim @follows(old self, limit, now)

  @forget(limit.cutoff(now))
  @add(limit, now)
}

fn Allowance.add(edit self, limit: Limit, now: DeskTime) {
  claim if (old self).has_short_groups(limit) { @has_short_groups(limit) }
  claim every t: Int { t >= now or @most_after(t) > (old self).most_after(t) }
  claim every t: Int {
    @least_after(t) <= (old self).least_after(t) + if t < now { 1 } else { 0 }
  }

  claim every t: Int {
    t >= now
      or (old @groups).any(group => group.last <= t)
      or @most_after(t) == (old self).most_after(t) + 1
  }

  if @groups.size >= max_exact {
    edit newest = @groups[@groups.size - 1]
    if newest.first <= now <= newest.first + limit.grace() and newest.last <= now {
      newest.last = now
      newest.count += 1
      return
    }
  }

  @groups.push(Group { first: now, last: now, count: 1 })
}

pub spec fn Allowance.is_stricter_of(self, one: Allowance, other: Allowance) -> Bool {
  every t: Int {
    @most_after(t) == max(one.most_after(t), other.most_after(t))
  }
    and (not (other.is_empty() or other == one) or self == one)
    and (not one.is_empty() or self == other)
}

// Returns an allowance that at every moment leaves the smaller of what these two would. They aren't
// added up, since both may hold the same queries, as when a baseline gets its old name back.
pub fn Allowance.stricter(self, other: Allowance) -> Allowance {
  claim result.is_stricter_of(self, other)

  if other.is_empty() or other == self { return self }
  if @is_empty() { return other }

  var both = @groups.map(group => (group, true)) + other.groups.map(group => (group, false))
  prove every t: Int { side_after(both, true, t) == @most_after(t) }
  prove every t: Int { side_after(both, false, t) == other.most_after(t) }
  both.sort_by(((group, _)) => -group.last)

  // Going back in time, a query is kept only if it raises the larger of the two counts.
  var kept = List<Group>(), ours = 0, theirs = 0
  for at, (group, is_ours) in both {
    invariant every t: Int {
      count_after(kept, t) == max(side_after(both[..at], true, t), side_after(both[..at], false, t))
    }

    invariant every t: Int {
      at == both.size
        or t >= both[at].0.last
        or (ours == side_after(both[..at], true, t) and theirs == side_after(both[..at], false, t))
    }

    before = max(ours, theirs)
    if is_ours { ours += group.count } else { theirs += group.count }
    added = max(ours, theirs) - before
    if added > 0 { kept.push(Group { ..group, count: added }) }
  }

  Allowance { groups: kept.reversed() }
}

spec fn count_after(groups: [Group], t: Int) -> Int {
  groups.sum(group => if group.last > t { group.count } else { 0 })
}

spec fn side_after(both: [(Group, Bool)], side: Bool, t: Int) -> Int {
  both.sum(((group, is_ours)) => if is_ours == side and group.last > t { group.count } else { 0 })
}

// Whether this is `before`, without at most the queries that were made until the cutoff.
pub spec fn Allowance.is_left_of(self, before: Allowance, cutoff: Int) -> Bool {
  every limit: Limit {
    not before.has_short_groups(limit) or @has_short_groups(limit)
  }
    and every t: Int { t < cutoff or @most_after(t) == before.most_after(t) }
    and every t: Int { @least_after(t) <= before.least_after(t) }
}

// Drops the queries that were made until the cutoff.
pub fn Allowance.forget(edit self, cutoff: Int) {
  claim @is_left_of(old self, cutoff)

  @groups = @groups.filter(group => group.last > cutoff)
}

pub fn Allowance.has_any_until(self, cutoff: Int) -> Bool {
  @groups.first() is some(oldest) and oldest.last <= cutoff
}

pub fn Allowance.has_any_after(self, cutoff: Int) -> Bool {
  @groups.any(group => group.last > cutoff)
}
