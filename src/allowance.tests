type Pause = Int where 0 <= it <= 12

test "however queries are spaced, three are allowed in any ten seconds" (pauses: List<Pause>) {
  var allowance = Allowance(WindowLimit { n: 3, per: 10s })
  var now = Clock.monotonic(), allowed_at = List<MonotonicTime>()
  for pause in pauses {
    now += Duration.from_seconds(pause)
    recent = allowed_at.filter(at => now - at < 10s)
    match allowance.spend(now) {
      :allowed => {
        expect recent.size < 3
        allowed_at.push(now)
      }
      :wait(wait) => expect recent.size == 3 and now + wait == recent[0] + 10s
    }
  }
}
