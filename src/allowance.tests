type Pause = Int where 0 <= it <= 12

test "however queries are spaced, three are allowed in any ten seconds" (pauses: List<Pause>) {
  var allowance = Allowance(WindowLimit { n: 3, per: 10s })
  var now = Clock.monotonic(), allowed_at = List<MonotonicTime>()
  for pause in pauses {
    now += Duration.from_seconds(pause)
    recent = allowed_at.filter(at => now - at < 10s)
    match allowance.spend(now) {
      :allowed => {
        expect recent.size < 3
        allowed_at.push(now)
      }
      :wait(wait) => expect recent.size == 3 and now + wait == recent[0] + 10s
    }
  }
}

// Asks every `pause` for three periods of 64 s, and checks each decision against the earlier ones.
// A query counts for a period, and for at most `grace` longer.
fn check_steady_asking(n: Size, pause: Duration, grace: Duration) {
  var allowance = Allowance(WindowLimit { n, per: 64s })
  var now = Clock.monotonic(), allowed_at = List<MonotonicTime>()
  end = now + 192s
  while now < end {
    // This is the query whose coming back makes room for another.
    blocker = allowed_at.get(allowed_at.size - n)
    match allowance.spend(now) {
      :allowed => {
        if blocker is some(at) { expect now - at >= 64s }
        allowed_at.push(now)
      }
      :wait(wait) => {
        expect wait > 0s and blocker is some(at) and at + 64s <= now + wait <= at + 64s + grace

        var waited = copy allowance
        expect waited.spend(now + wait - 1us) is :wait(_)
        expect waited.spend(now + wait) is :allowed
      }
    }

    now += pause
  }

  expect allowed_at.size > 2 * n
}

test "with an allowance of up to 64, a query comes back after exactly a period" {
  check_steady_asking(each(1, 5, 64), pause: each(130ms, 500ms), grace: 0s)
}

test "with a larger one, it's never early, and at most a 64th of the period and 1 ms late" {
  check_steady_asking(each(65, 100, 300), pause: each(130ms, 200ms), grace: 1s + 1ms)
}
