// Counts the work of one try at a scene, and stops it when it has done too much. The work is
// counted and not timed, so it stops at the same state on any machine and any number of cores.

// Each kind of work is charged about the nanoseconds that it takes on the machine in README.md.
//
// These counts decide when a search gives way and when the views are tried. So a change to any rate
// or amount of Effort, or to how much the caches keep, can change which plan a scene gets.
pub type Effort = Int

// The most that one step may spend, where a step is a search or a takedown.
pub type Budget { limit: Effort }

// This is the only way to get one, so that main's claim can say who does.
pub fn Budget.of(limit: Effort) -> Budget { Budget { limit } }

// A step has gone over its budget, or the try over its limit. In that case the total stays over, so
// if the try goes on, its next step is stopped at once.
pub data OutOfWork {}

pub type Meter {
  pub readonly limit: Effort?,  // for all of the steps together
  budget: Budget? = none,       // for this one
  earlier_steps: Effort = 0,
  this_step: Effort = 0,
  off_budget: Effort = 0,  // what this step has spent besides, which counts only toward the total
}

pub fn Meter.new(limit: Effort?) -> Meter { Meter { limit } }

// For the claims that show that OutOfWork never ends the try as drawn.
pub spec fn Meter.can_run_out(self) -> Bool { @limit is not none or @budget is not none }

pub inline fn Meter.total(self) -> Effort { @earlier_steps + @this_step + @off_budget }

// Returns a meter for the next step, which counts on from this one's total.
pub fn Meter.for_step(self, budget: Budget?) -> Meter {
  Meter { limit: @limit, budget, earlier_steps: @total() }
}

pub fn Meter.end_step(edit self, step: Meter) { @earlier_steps = step.total() }

// Takes all that this step has spent so far. An amount that's over the budget isn't counted.
pub inline fn Meter.note(edit self, spent: Effort, off_budget: Effort = 0) {
  if @budget is some(budget) and spent > budget.limit { fail OutOfWork {} }
  (@this_step, @off_budget) = (spent, off_budget)
  if @limit is some(limit) and @total() > limit { fail OutOfWork {} }
}

// The same, but the amount is counted even if it's over the budget. A large site's search is
// charged this way, and a small site's isn't. Making them alike would change plans.
pub inline fn Meter.note_in_full(edit self, spent: Effort) {
  @this_step = spent
  @note(spent)
}

pub inline fn Meter.add(edit self, effort: Effort) { @note(@this_step + effort, @off_budget) }

// A `check` that's told the effort so far, and never stops the work.
pub fn spend_freely(_spent: Effort) {}
