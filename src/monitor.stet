// All that can interrupt a try at a scene: the clock, the count of its work, and a pause for the
// detour. Each search or takedown works with a copy of the try's monitor, and hands that back.
import ./deadline { Deadline, OutOfTime }
import ./detour { Detour }
import ./meter { Budget, Effort, Meter }

data Pause { after: Effort, detour: Detour }

pub type Monitor {
  pub deadline: Deadline,
  pub meter: Meter,
  pause: Pause? = none,  // until the detour has been taken
  bytes_per_state: Int = 0,
  pub readonly state_count: Int = 0,  // of the last step to end
}

// With a limit, the try is stopped once it has done more work than that.
pub fn Monitor.new(deadline: Deadline, limit: Effort? = none) -> Monitor {
  Monitor { deadline, meter: Meter.new(limit) }
}

// The try will wait where it is while the detour is taken. If that finds no way, the try goes on,
// and has lost none of its work.
pub fn Monitor.pausing(deadline: Deadline, after: Effort, detour: Detour) -> Monitor {
  Monitor { deadline, meter: Meter.new(none), pause: Pause { after, detour } }
}

pub fn Monitor.for_step(self, bytes_per_state: Int, budget: Budget? = none) -> Monitor {
  Monitor { ..self, meter: @meter.for_step(budget), bytes_per_state }
}

// A step has to call this however it ends.
pub fn Monitor.end_step(edit self, step: Monitor, state_count: Int) {
  @meter.end_step(step.meter)
  (@pause, @state_count) = (step.pause, state_count)
}

// Takes how many states this step holds, since the detour has to fit in memory beside them.
pub inline fn Monitor.pause_if_due(edit self, state_count: Int) {
  claim (fails OutOfTime) == (Deadline.check failed _)

  if @pause is some(pause) and @meter.total() > pause.after {
    @take_detour(state_count * @bytes_per_state)
  }
}

// Does nothing if the detour has been taken already, or has to wait for more memory.
pub fn Monitor.take_detour(edit self, held_bytes: Int = 0) {
  claim (fails OutOfTime) == (Deadline.check failed _)

  pause = @pause else return
  memory = pause.detour.memory_beside(held_bytes) else return
  pause.detour.try_views(memory, @deadline)
  @pause = none
}
