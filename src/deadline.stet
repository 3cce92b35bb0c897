// The time that a search has left. All that a search can learn from it is that it has to stop, so
// the clock can't change which plan it finds.

pub type Seconds = Int where 1 <= it <= 86_400

// By the time that it has ended a try, it has the states of the step that it interrupted.
pub data OutOfTime { state_count: Int = 0 }

pub type Deadline { start: MonotonicTime, limit: Duration, ticks: u64 = 0 }

pub fn Deadline.after(seconds: Seconds) -> Deadline {
  claim last Clock.monotonic returned now and result.start == now
  claim result.limit == 1s * seconds

  Deadline { start: Clock.monotonic(), limit: Duration.from_seconds(seconds) }
}

// The clock's readings are rounded down, so one that just reaches the limit may be a little early.
pub fn Deadline.check(self) {
  claim last Clock.monotonic returned now and fails == (now - @start > @limit)

  if Clock.monotonic() - @start > @limit { fail OutOfTime {} }
}

const ticks_per_check = 64

// For steps that take a few milliseconds at most, and often less than reading the clock does.
pub inline fn Deadline.tick(edit self) {
  @ticks += 1
  if @ticks % ticks_per_check == 0 { @check() }
}

// Long work takes a `check` to call now and then, which stops it by failing. This one never does.
pub fn carry_on() {}
