// How many queries one team has left for one baseline. Times in claims are in microseconds.
import rate_limit { Decision, Window, WindowLimit }

// A sliding window, unlike a bucket, never lets more than the limit through in any one period.
pub type Allowance {
  pub readonly limit: WindowLimit,
  window: Window,

  // When each query that was ever allowed was made. Only the proofs have this list.
  pub readonly spent: ProofOnly<List<Int>> = proof_only([]),
}
  // No period, wherever it ends, has more queries in it than the limit.
  claim every end: Int {
    @spent.count(at => end - @limit.per.micros() < at <= end) <= @limit.n
  }

  // The rest tie that list to the window, which counts each query for a period, or slightly longer.
  claim @window.is_well_formed(@limit) and @window.has_short_groups(@limit)
  claim every at in @spent { at <= @window.last_seen_micros() }
  claim every t: Int { counts_enough(@window, @limit, @spent, t) }
  claim every t: Int { counts_no_more(@window, @limit, @spent, t) }

spec fn counts_enough(window: Window, limit: WindowLimit, spent: [Int], t: Int) -> Bool {
  t < window.last_seen_micros()
    or spent.count(at => t - at < limit.per.micros()) <= window.used_at(limit, t)
}

spec fn counts_no_more(window: Window, limit: WindowLimit, spent: [Int], t: Int) -> Bool {
  span = limit.per.micros() + rate_limit.merge_interval(limit)
  window.taken_in_recent_groups(span, t) <= spent.count(at => t - at < span)
}

pub fn Allowance.new(limit: WindowLimit) -> Allowance {
  claim every now: MonotonicTime {
    result.left(now) == limit.n and result.time_of(now) == rate_limit.micros_of(now)
  }

  claim result.limit == limit and result.spent.size == 0

  Allowance { limit, window: Window() }
}

pub spec fn Allowance.left(self, now: MonotonicTime) -> Int {
  @window.available_at(@limit, rate_limit.micros_of(now))
}

// When a query counts as made. That's `now`, unless the clock has gone back since the last one.
pub spec fn Allowance.time_of(self, now: MonotonicTime) -> Int {
  max(rate_limit.micros_of(now), @window.last_seen_micros())
}

// The longest that a query counts against a limit. A window groups queries to bound its memory.
spec fn longest_hold(limit: WindowLimit) -> Int {
  period = limit.per.micros()
  if limit.n <= limit.exact { period } else { period + period / limit.exact + 1_000 }
}

pub fn Allowance.spend(edit self, now: MonotonicTime) -> Decision {
  // A query is allowed exactly when there's one left. It then costs one, and otherwise nothing.
  claim (result is :allowed) == ((old self).left(now) > 0)
  claim @left(now) == max((old self).left(now) - 1, 0)
  claim @spent
    == if result is :allowed { old @spent + [(old self).time_of(now)] } else { old @spent }
  claim @limit == old @limit and @window.last_seen_micros() == (old self).time_of(now)

  // Queries come back: one is refused only if the limit's worth were allowed that recently.
  claim if result is :wait(_) {
    @spent.count(at => (old self).time_of(now) - at < longest_hold(@limit)) >= @limit.n
  }

  spec before = @window
  spec time = @time_of(now)
  spec span = @limit.per.micros() + rate_limit.merge_interval(@limit)

  // If the window is full, then that many of `spent` are recent.
  proof rate_limit.used_within_recent_groups(before, @limit, rate_limit.micros_of(now))
  prove span <= longest_hold(@limit)

  decision = @window.try_take(@limit, now)
  if decision is :allowed { @spent = proof_only(@spent + [time]) }

  // The window and the list still agree, and the window is never over its limit.
  proof rate_limit.take_keeps_well_formed(before, @window, @limit, now, 1)
  proof rate_limit.take_counts_once(before, @window, @limit, now, 1, rate_limit.micros_of(now))
  prove every t: Int { counts_enough(@window, @limit, @spent, t) } by {
    rate_limit.take_counts_once(before, @window, @limit, now, 1, t)
  }

  prove every t: Int { counts_no_more(@window, @limit, @spent, t) } by {
    rate_limit.take_merges_only_nearby(before, @window, @limit, now, 1, span, t)
  }

  prove every end: Int {
    @spent.count(at => end - @limit.per.micros() < at <= end) <= @limit.n
  } by {
    rate_limit.used_never_grows(@window, @limit, end, end)
  }

  decision
}
