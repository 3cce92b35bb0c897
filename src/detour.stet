// If a scene isn't quick as it's drawn, each of its other views gets one quick try.
//
// A view can only supply a way. Every other answer is that of the scene as it's drawn.
import ./anyhow
import ./deadline { Deadline, OutOfTime }
import ./from_start
import ./meter { AtLimit, Budget, Effort, OverBudget }
import ./monitor { Monitor }
import ./scene { Scene }
import ./search { Megabytes, Outcome }
import ./terrain { Job }
import ./view

// Changing any of these amounts can change plans (see Effort).

// What each view gets, which is a little over a tenth of a second.
const quick: Effort = 110_000_000

// With --anyhow, a view whose search has given way gets this much more for a takedown.
const for_rough_plan: Effort = 15_000_000

// Enough for any answer that takes a third of a second.
const usual_patience: Effort = 800_000_000

// Enough for any answer that takes a second with --anyhow.
const rough_patience: Effort = 1_400_000_000

// On the largest sites this comes to more than either, and is enough for most towns.
const patience_per_column: Effort = 350_000

// Returns the work that comes before the detour.
pub fn patience(scene: Scene, may_be_rough: Bool) -> Effort {
  max(
    if may_be_rough { rough_patience } else { usual_patience },
    patience_per_column * scene.target.size,
  )
}

// With --anyhow, a search of a bare site has a budget, and then gives way to a rougher plan.
pub type Quality = usual | may_be_rough(Budget)

pub type Detour { scene: Scene, memory: Megabytes, quality: Quality }

// A view has found a way, which ends the try as drawn. The jobs are in the user's drawing.
pub data Overtaken { jobs: List<Job>, state_count: Int }

fn Overtaken.outcome(self) -> Outcome {
  Outcome { verdict: :found(@jobs), state_count: @state_count }
}

// Takes the detour once, when it has done more work than `after`, or else when memory runs out.
pub fn find_jobs(
  scene: Scene,
  memory: Megabytes,
  deadline: Deadline,
  may_be_rough: Bool,
  after: Effort,
) -> Outcome {
  claim if result.verdict is :out_of_memory { result.state_count >= search.promised_states(memory) }
  claim if result.verdict is :impossible { search.was_refuted(scene) }
  claim search.blames_time_rightly(result)

  (quality, for_views) = if may_be_rough {
    (Quality.may_be_rough(Budget.of(anyhow.at_once)), Quality.may_be_rough(Budget.of(quick)))
  } else {
    (Quality.usual, Quality.usual)
  }

  var monitor = Monitor.pausing(deadline, after, Detour { scene, memory, quality: for_views })
  {
    outcome = try_scene(scene, memory, edit monitor, quality)

    // If memory ran out first, it gets the blame even if time then does.
    if outcome.verdict is :out_of_memory {
      monitor.take_detour() catch OutOfTime(_) {}
    }

    outcome
  } catch e {
    match e {
      Outcome(settled) => settled
      Overtaken(way) => way.outcome()
      AtLimit(_) | OverBudget(_) => panic("a monitor that pauses has no limit")
    }
  }
}

// Fails with the outcome if that's settled early, by a refusal or by the clock.
fn try_scene(scene: Scene, memory: Megabytes, edit monitor: Monitor, quality: Quality) -> Outcome {
  if not scene.starts_bare() { return from_start.find_jobs(scene, memory, edit monitor) }
  match quality {
    :usual => search.best_first(scene, memory, edit monitor)
    :may_be_rough(budget) => anyhow.find_jobs(scene, memory, edit monitor, budget)
  }
}

// Returns what a paused step leaves for the views. If that's less than half, it's none, and they
// wait until the step has ended.
pub fn Detour.memory_beside(self, held_bytes: Int) -> Megabytes? {
  claim if result is some(spare) { held_bytes + spare * 1_048_576 <= @memory * 1_048_576 }

  spare = @memory - held_bytes.ceil_div(1 << 20)
  if 2 * spare >= @memory { spare } else { none }
}

// Returns only if no view has a way.
pub fn Detour.try_views(self, memory: Megabytes, deadline: Deadline) {
  claim (fails OutOfTime) == (Deadline.check failed _)

  limit = if @quality is :may_be_rough(_) { quick + for_rough_plan } else { quick }
  for other in view.others(@scene) {
    var monitor = Monitor.new(deadline, limit)
    outcome = try_scene(other.scene, memory, edit monitor, @quality) catch e {
      match e {
        OverBudget(_) | AtLimit(_) | Overtaken(_) | Outcome(Outcome { verdict: :impossible, .. }) =>
          continue
        Outcome(_) => fail OutOfTime {}
      }
    }

    if outcome.verdict is :out_of_time { fail OutOfTime {} }
    if outcome.verdict is :found(jobs) {
      fail Overtaken { jobs: other.as_drawn(jobs), state_count: outcome.state_count }
    }
  }
}
