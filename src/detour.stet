// If a scene isn't quick as it's drawn, each of its other views gets one quick try.
//
// A view can only supply a way. Every other answer is that of the scene as it's drawn.
import ./deadline { Deadline, OutOfTime }
import ./meter { Effort, OutOfWork }
import ./monitor { Monitor }
import ./scene { Scene }
import ./search { Megabytes }
import ./terrain { Job }
import ./tries { Quality, Try }
import ./view

// Changing any of these amounts can change plans (see Effort).

// What each view gets, which is a little over a tenth of a second.
pub const quick: Effort = 110_000_000

// With --anyhow, a view whose search has given way gets this much more for a takedown.
const for_rough_plan: Effort = 15_000_000

// Enough for any answer that takes a third of a second.
const usual_patience: Effort = 800_000_000

// Enough for any answer that takes a second with --anyhow.
const rough_patience: Effort = 1_400_000_000

// On the largest sites this comes to more than either, and is enough for most towns.
const patience_per_column: Effort = 350_000

// Returns the work that comes before the detour.
pub fn patience(scene: Scene, may_be_rough: Bool) -> Effort {
  max(
    if may_be_rough { rough_patience } else { usual_patience },
    patience_per_column * scene.target.size,
  )
}

pub data Detour { scene: Scene, memory: Megabytes, quality: Quality }

// A view has found a way, which ends the try as drawn. The jobs are in the user's drawing.
pub data Overtaken { jobs: List<Job>, state_count: Int }

// Returns what a paused step leaves for the views. If that's less than half, it's none, and they
// wait until the step has ended.
pub fn Detour.memory_beside(self, held_bytes: Int) -> Megabytes? {
  claim if result is some(spare) { held_bytes + spare * 1_048_576 <= @memory * 1_048_576 }

  spare = @memory - held_bytes.ceil_div(1 << 20)
  if 2 * spare >= @memory { spare } else { none }
}

// Returns only if no view has a way.
pub fn Detour.try_views(self, memory: Megabytes, deadline: Deadline) {
  claim (fails OutOfTime) == (Deadline.check failed _)

  limit = if @quality is :may_be_rough(_) { quick + for_rough_plan } else { quick }
  for other in view.others(@scene) {
    var quick_try = Try(other.scene, memory, @quality, Monitor(deadline, limit))
    outcome = quick_try.run() catch OutOfWork(_) { continue }
    if outcome.verdict is :found(jobs) {
      fail Overtaken { jobs: other.as_drawn(jobs), state_count: outcome.state_count }
    }
  }
}
