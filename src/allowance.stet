// How many queries one team has left for one baseline.
import rate_limit { Decision, Window, WindowLimit }

// A sliding window, unlike a bucket, never lets more than the limit through in any one period.
pub type Allowance { limit: WindowLimit, window: Window }
  claim @window.is_well_formed(@limit)

pub fn Allowance.new(limit: WindowLimit) -> Allowance {
  claim every now: MonotonicTime { result.left(now) == limit.n }

  Allowance { limit, window: Window() }
}

pub spec fn Allowance.left(self, now: MonotonicTime) -> Int {
  @window.available_at(@limit, rate_limit.micros_of(now))
}

pub fn Allowance.spend(edit self, now: MonotonicTime) -> Decision {
  // A query is allowed exactly when there's one left. It then costs one, and otherwise nothing.
  claim (result is :allowed) == ((old self).left(now) > 0)
  claim @left(now) == max((old self).left(now) - 1, 0)

  spec before = @window
  decision = @window.try_take(@limit, now)
  proof rate_limit.take_keeps_well_formed(before, @window, @limit, now, 1)
  proof rate_limit.take_counts_once(before, @window, @limit, now, 1, rate_limit.micros_of(now))
  decision
}
