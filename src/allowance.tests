type Pause = Int where 0 <= it <= 12

// Spends a query if there's one left, and otherwise returns the wait.
fn Allowance.ask(edit self, limit: Limit, now: Duration) -> Duration? {
  wait = @wait(limit, now.micros())
  if wait is none { @spend(limit, now.micros()) }
  wait
}

test "however queries are spaced, three are allowed in any ten seconds" (pauses: List<Pause>) {
  var allowance = Allowance(), now = 0s, allowed_at = List<Duration>()
  for pause in pauses {
    now += Duration.from_seconds(pause)
    recent = allowed_at.filter(at => now - at < 10s)
    if allowance.ask(Limit { n: 3, per: 10s }, now) is some(wait) {
      expect recent.size == 3 and now + wait == recent[0] + 10s
    } else {
      expect recent.size < 3
      allowed_at.push(now)
    }
  }
}

// Asks every `pause` for three periods of 64 s, and checks each decision against the earlier ones.
// A query counts for a period, and for at most `grace` longer.
fn check_steady_asking(n: QueryCount, pause: Duration, grace: Duration) {
  limit = Limit { n, per: 64s }
  var allowance = Allowance(), now = 0s, allowed_at = List<Duration>()
  while now < 192s {
    // This is the query whose coming back makes room for another.
    blocker = allowed_at.get(allowed_at.size - n)
    if allowance.ask(limit, now) is some(wait) {
      expect wait > 0s and blocker is some(at) and at + 64s <= now + wait <= at + 64s + grace
      expect allowance.wait(limit, (now + wait - 1us).micros()) is not none
      expect allowance.wait(limit, (now + wait).micros()) is none
    } else {
      if blocker is some(at) { expect now - at >= 64s }
      allowed_at.push(now)
    }

    expect allowance.groups.size <= 130
    now += pause
  }

  expect allowed_at.size > 2 * n
}

test "with an allowance of up to 64, a query comes back after exactly a period" {
  check_steady_asking(each(1, 5, 64), pause: each(130ms, 500ms), grace: 0s)
}

test "with a larger one, it's never early, and at most a 64th of the period late" {
  check_steady_asking(each(65, 100, 300), pause: each(130ms, 200ms), grace: 1s)
}

// The five queries are a second apart, and it's now a second after the last.
test "a new limit applies to the queries that were used under the old one" {
  var allowance = Allowance()
  first_limit = Limit { n: each(5, 1_000), per: 24h }
  for i in 0..5 {
    expect allowance.ask(first_limit, Duration.from_seconds(i)) is none
  }

  now = (5s).micros()
  expect allowance.wait(Limit { n: 6, per: 24h }, now) is none
  expect allowance.wait(Limit { n: 5, per: 48h }, now) == 48h - 5s
  expect allowance.wait(Limit { n: 2, per: 1m }, now) == 58s
  expect allowance.wait(Limit { n: 2, per: 2s }, now) is none
}

// Asks after each pause, and returns what that has used.
fn used_after(pauses: [Duration], limit: Limit) -> Allowance {
  var allowance = Allowance(), now = 0s
  for pause in pauses {
    now += pause
    _ = allowance.ask(limit, now)
  }

  allowance
}

fn expect_longer_wait(one: Allowance, other: Allowance, limit: Limit, now: Duration) {
  waits = [one, other].filter_map(allowance => allowance.wait(limit, now.micros()))
  expect one.stricter(other).wait(limit, now.micros()) == waits.max()
}

// A restart may bring any limit, so each is tried.
test "the stricter of two allowances gives the longer wait" (
  first: List<Pause>,
  second: List<Pause>,
) {
  limit = Limit { n: 4, per: 30s }
  one = used_after(first.map(pause => Duration.from_seconds(pause)), limit)
  other = used_after(second.map(pause => Duration.from_seconds(pause)), limit)
  latest = Duration.from_seconds(max(first.sum(), second.sum()))
  for n in 1..=5 {
    for seconds in 0..=30 by 5 {
      expect_longer_wait(one, other, Limit { n, per: 30s }, latest + Duration.from_seconds(seconds))
    }
  }

  expect one.stricter(one) == one
}

test "it does so too when queries share groups" {
  limit = Limit { n: 300, per: 64s }
  one = used_after(List.filled(300, 130ms), limit)
  other = used_after([10s] + List.filled(250, 100ms), limit)
  for n in [1, 64, 100, 251, 300] {
    for seconds in 39..110 {
      expect_longer_wait(one, other, Limit { n, per: 64s }, Duration.from_seconds(seconds))
    }
  }

  expect one.stricter(one) == one
}
