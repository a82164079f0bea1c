// The time that allowances go by. A steady clock's readings mean nothing to another process, so the
// desk keeps a time of its own, which can be saved.

// Microseconds since the desk first started.
pub type DeskTime = Int where 0 <= it <= 1 << 62

// While the desk runs, its time follows the steady clock.
pub type DeskClock { started: MonotonicTime, time_at_start: DeskTime }

pub fn DeskClock.new() -> DeskClock { DeskClock { started: Clock.monotonic(), time_at_start: 0 } }

pub fn DeskClock.now(self) -> DeskTime { @time_at_start + (Clock.monotonic() - @started).micros() }
