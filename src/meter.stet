// Counts the work of one try at a scene, over all of its searches and takedowns. As with a budget,
// that's the same on any machine and any number of cores.
import ./budget { Effort }

// It ends the whole try, so no search or takedown catches it.
pub data Stopped {}

pub type Meter { limit: Effort?, earlier_steps: Effort = 0, this_step: Effort = 0 }

pub fn Meter.unlimited() -> Meter { Meter { limit: none } }

pub fn Meter.stopping_at(limit: Effort) -> Meter { Meter { limit } }

// A step is one search or takedown.
pub fn Meter.begin_step(edit self) {
  (@earlier_steps, @this_step) = (@earlier_steps + @this_step, 0)
}

// Takes all that this step has spent so far.
pub inline fn Meter.note(edit self, spent: Effort) {
  @this_step = spent
  if @limit is some(limit) and @earlier_steps + spent > limit { fail Stopped {} }
}

pub inline fn Meter.add(edit self, effort: Effort) { @note(@this_step + effort) }
