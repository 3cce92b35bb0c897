// Finds the jobs for a bare site, and settles for a rougher plan if the search isn't quick.
//
// The search gives way after a fixed amount of work. If it gave way when time ran out, the clock
// would choose between its plan and the rougher one.
import ./deadline { Deadline }
import ./detour { Overtaken }
import ./from_start { backward, brief, found }
import ./meter { AtLimit, Budget, Effort }
import ./monitor { Monitor }
import ./scene { Scene }
import ./search { Megabytes, Outcome }
import ./takedown
import ./terrain { max_planes }

// About half a second, which leaves time for a takedown even with `--seconds 1`.
pub const at_once: Effort = 450_000_000

// If memory runs out and then time does too, it fails with the first of those outcomes.
pub fn find_jobs(
  scene: Scene,
  memory: Megabytes,
  edit monitor: Monitor,
  budget: Budget,
) -> Outcome {
  proved require scene.starts_bare()
  claim if succeeds and result.verdict is :out_of_memory {
    result.state_count >= search.promised_states(memory)
  }

  claim if succeeds and result.verdict is :impossible { search.was_exhausted(scene) }
  claim if fails Outcome { verdict, state_count } {
    verdict is :out_of_memory
      and state_count >= search.promised_states(memory)
      and any search.best_first(searched, allowed) returned first {
        searched == scene and allowed == memory and first == Outcome { verdict, state_count }
      }
  }

  claim (fails Outcome or (succeeds and result.verdict is :out_of_time))
    == (Deadline.check failed _)

  // The search of this scene has the last word, unless it gives way.
  claim fails AtLimit
    or fails Overtaken
    or any search.best_first(searched, _, _, given) returned first {
      searched == scene
        and given == budget
        and (first.verdict is :over_budget | :out_of_memory or (succeeds and result == first))
    }

  // With no plan, and time to spare, the answer is that of a search of this scene.
  claim fails
    or result.verdict is :found(_) | :out_of_time
    or any search.best_first(searched, allowed, _, _) returned outcome {
      searched == scene and allowed == memory and outcome == result
    }

  first = search.best_first(scene, memory, edit monitor, budget)
  match first.verdict {
    :over_budget => {
      rough = rough_plan(scene, memory, edit monitor, budget) catch Outcome(timed_out) {
        return timed_out
      }

      rough else search.best_first(scene, memory, edit monitor)
    }

    :out_of_memory => {
      rough = rough_plan(scene, memory, edit monitor, budget) catch Outcome(_) { fail first }

      rough else first
    }

    :found(_) | :impossible | :out_of_height | :out_of_time => first
  }
}

// Makes the quick tries that `--from` would to take the structure down, apart from the search that
// has just given way. If time runs out, it fails with that outcome.
fn rough_plan(scene: Scene, memory: Megabytes, edit monitor: Monitor, budget: Budget?) -> Outcome? {
  claim (fails Outcome) == (Deadline.check failed _)
  claim if fails Outcome { verdict, .. } { verdict is :out_of_time }
  claim if succeeds and result is some(outcome) { outcome.verdict is :found(_) }

  max_jobs = search.max_states(scene, max_planes, memory)
  if takedown.jobs_for(scene, max_jobs, edit monitor) is some(jobs) { return found(backward(jobs)) }

  upward = search.best_first(scene.reversed(), brief, edit monitor, budget)
  if upward.verdict is :out_of_time { fail upward }
  :found(jobs) = upward.verdict else return none
  Outcome { ..upward, verdict: :found(backward(jobs)) }
}
