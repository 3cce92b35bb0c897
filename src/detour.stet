// If a scene isn't quick as it's drawn, each of its other views gets one quick try.
//
// A view can only supply a way. Every other answer is that of the scene as it's drawn.
import ./anyhow
import ./budget { Budget, Effort, unlimited }
import ./deadline { Deadline, OutOfTime }
import ./from_start
import ./meter { Meter, Stopped }
import ./scene { Scene }
import ./search { Megabytes, Outcome }
import ./terrain { Job }
import ./view

// Changing any of these amounts can change plans (see Effort).

// What each view gets, which is a little over a tenth of a second.
const quick: Effort = 110_000_000

// With --anyhow, a view whose search has given way gets this much more for a takedown.
const for_rough_plan: Effort = 15_000_000

// Enough for any answer that takes a third of a second.
const usual_patience: Effort = 800_000_000

// Enough for any answer that takes a second with --anyhow.
const rough_patience: Effort = 1_400_000_000

// On the largest sites this comes to more than either, and is enough for most towns.
const patience_per_column: Effort = 350_000

// Returns the work that comes before the detour.
pub fn patience(scene: Scene, may_be_rough: Bool) -> Effort {
  max(
    if may_be_rough { rough_patience } else { usual_patience },
    patience_per_column * scene.target.size,
  )
}

// The budget is for each view's search, before it settles for a rougher plan.
pub type Detour { scene: Scene, memory: Megabytes, deadline: Deadline, budget: Budget }

// The jobs are in the user's drawing.
pub data Way { jobs: List<Job>, state_count: Int }

fn Way.outcome(self) -> Outcome {
  Outcome { verdict: :found(@jobs), state_count: @state_count }
}

// Takes the detour once, when it has done more work than `after`, or else when memory runs out.
pub fn find_jobs(
  scene: Scene,
  memory: Megabytes,
  deadline: Deadline,
  may_be_rough: Bool,
  after: Effort,
) -> Outcome {
  claim if result.verdict is :out_of_memory { result.state_count >= search.promised_states(memory) }
  claim if result.verdict is :impossible { search.was_refuted(scene) }
  claim search.blames_time_rightly(result)

  (budget, view_budget) = if may_be_rough {
    (Budget.of(anyhow.at_once), Budget.of(quick))
  } else {
    (unlimited, unlimited)
  }

  detour = Detour { scene, memory, deadline, budget: view_budget }
  var meter = Meter.pausing(after, detour)
  outcome = try_scene(scene, memory, deadline, edit meter, budget) catch e {
    return match e {
      Outcome(settled) => settled
      Stopped(:overtaken(way)) => way.outcome()
      Stopped(:at_limit) => panic("a meter that pauses has no limit")
    }
  }

  if outcome.verdict is not :out_of_memory or not meter.is_yet_to_pause() { return outcome }

  // Memory ran out first, so it gets the blame even if time then does.
  way = (detour.find_way(memory) catch OutOfTime(_) { none }) else return outcome
  way.outcome()
}

// Fails with the outcome if that's settled early, by a refusal or by the clock.
fn try_scene(
  scene: Scene,
  memory: Megabytes,
  deadline: Deadline,
  edit meter: Meter,
  budget: Budget,
) -> Outcome {
  if not scene.starts_bare() {
    from_start.find_jobs(scene, memory, deadline, edit meter)
  } else if budget.limit is none {
    search.best_first(scene, memory, deadline, edit meter)
  } else {
    anyhow.find_jobs(scene, memory, deadline, edit meter, budget)
  }
}

// Returns what a paused step leaves for the views. If that's less than half, it's none, and they
// wait until the step has ended.
pub fn Detour.memory_beside(self, held_bytes: Int) -> Megabytes? {
  claim if result is some(spare) { held_bytes + spare * 1_048_576 <= @memory * 1_048_576 }

  spare = @memory - held_bytes.ceil_div(1 << 20)
  if 2 * spare >= @memory { spare } else { none }
}

pub fn Detour.find_way(self, memory: Megabytes) -> Way? {
  claim fails == (Deadline.check failed _)

  for other in view.others(@scene) {
    var meter =
      Meter.stopping_at(if @budget.limit is none { quick } else { quick + for_rough_plan })
    outcome = try_scene(other.scene, memory, @deadline, edit meter, @budget) catch e {
      match e {
        Stopped(_) | Outcome(Outcome { verdict: :impossible, .. }) => continue
        Outcome(_) => fail OutOfTime {}
      }
    }

    if outcome.verdict is :out_of_time { fail OutOfTime {} }
    if outcome.verdict is :found(jobs) {
      return Way { jobs: other.as_drawn(jobs), state_count: outcome.state_count }
    }
  }

  none
}
