// The time that allowances go by. A steady clock's readings mean nothing to another process, so the
// desk keeps a time of its own, which can be saved.

// Microseconds since the desk first started.
pub type DeskTime = Int where 0 <= it <= 1 << 62

// The two clocks at one instant.
pub data Reading { time: DeskTime, wall: Moment }

// While the desk runs, its time follows the steady clock.
pub type DeskClock { started: MonotonicTime, time_at_start: DeskTime }

pub fn DeskClock.new() -> DeskClock { DeskClock { started: Clock.monotonic(), time_at_start: 0 } }

// Carries on from the last reading of an earlier run. This and `read` each read their two clocks in
// the order that can't make the desk's time gain.
pub fn DeskClock.resumed(last: Reading) -> DeskClock {
  time_at_start = last.time_at(Clock.now())
  DeskClock { started: Clock.monotonic(), time_at_start }
}

// Time since a reading goes by the wall clock, and is never less than zero.
fn Reading.time_at(self, wall: Moment) -> DeskTime {
  claim result == @time + max(wall.micros() - @wall.micros(), 0)

  @time + max(wall.micros() - @wall.micros(), 0)
}

// Whether it's a minute old, or the wall clock has been set since.
pub fn Reading.is_outdated_by(self, latest: Reading) -> Bool {
  elapsed = 1us * (latest.time - @time)
  elapsed >= 1m or (latest.wall - @wall - elapsed).abs() >= 1s
}

pub fn DeskClock.read(self) -> Reading { Reading { time: @now(), wall: Clock.now() } }

pub fn DeskClock.now(self) -> DeskTime { @time_at_start + (Clock.monotonic() - @started).micros() }
