// Counts the work of one try at a scene, over all of its searches and takedowns. As with a budget,
// that's the same on any machine and any number of cores.
import ./budget { Effort }
import ./deadline { Deadline, OutOfTime }
import ./detour { Detour, Way }

// It ends the whole try, so no search or takedown catches it.
pub type Stopped = at_limit | overtaken(Way)

data Pause { after: Effort, detour: Detour }

pub type Meter {
  limit: Effort? = none,
  pause: Pause? = none,
  earlier_steps: Effort = 0,
  this_step: Effort = 0,
  bytes_per_state: Int = 0,
}

pub fn Meter.unlimited() -> Meter { Meter {} }

pub fn Meter.stopping_at(limit: Effort) -> Meter { Meter { limit } }

// The try will wait where it is while the detour is taken. If that finds no way, the try goes on,
// and has lost none of its work.
pub fn Meter.pausing(after: Effort, detour: Detour) -> Meter {
  Meter { pause: Pause { after, detour } }
}

pub fn Meter.is_yet_to_pause(self) -> Bool { @pause is not none }

// A step is one search or takedown.
pub fn Meter.begin_step(edit self, bytes_per_state: Int) {
  @earlier_steps += @this_step
  (@this_step, @bytes_per_state) = (0, bytes_per_state)
}

inline fn Meter.spent(self) -> Effort { @earlier_steps + @this_step }

// Takes all that this step has spent so far.
pub inline fn Meter.note(edit self, spent: Effort) {
  @this_step = spent
  if @limit is some(limit) and @spent() > limit { fail Stopped.at_limit }
}

pub inline fn Meter.add(edit self, effort: Effort) { @note(@this_step + effort) }

// Takes how many states this step holds, since the detour has to fit in memory beside them.
pub inline fn Meter.pause_if_due(edit self, state_count: Int) {
  claim (fails OutOfTime) == (Deadline.check failed _)

  if @pause is some(pause) and @spent() > pause.after { @take_detour(state_count) }
}

fn Meter.take_detour(edit self, state_count: Int) {
  claim (fails OutOfTime) == (Deadline.check failed _)

  pause = @pause else return
  memory = pause.detour.memory_beside(state_count * @bytes_per_state) else return
  if pause.detour.find_way(memory) is some(way) { fail Stopped.overtaken(way) }
  @pause = none
}
