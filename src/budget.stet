// How much work a search may do. That's counted and not timed, so a search stops at the same state
// on any machine and any number of cores.

// Each kind of work is charged about the nanoseconds that it takes on the machine in README.md.
//
// These counts decide when a search gives way and when the views are tried. So a change to any rate
// or amount of Effort, or to how much the caches keep, can change which plan a scene gets.
pub type Effort = Int

pub data OverBudget {}

pub type Budget { pub readonly limit: Effort? }

// This is the only way to get a limit.
pub fn Budget.of(limit: Effort) -> Budget { Budget { limit } }

pub const unlimited = Budget { limit: none }

pub inline fn Budget.check(self, spent: Effort) {
  if @limit is some(limit) and spent > limit { fail OverBudget {} }
}

// A `check` that's told the effort so far, and never stops the work.
pub fn spend_freely(_spent: Effort) {}
