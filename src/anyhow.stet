// Finds the jobs for a bare site, and settles for a rougher plan if the search isn't quick.
//
// The search gives way after a fixed amount of work. If it gave way when time ran out, the clock
// would choose between its plan and the rougher one.
import ./budget { Budget }
import ./deadline { Deadline }
import ./from_start { backward, brief, found }
import ./meter { Meter }
import ./scene { Scene }
import ./search { Megabytes, Outcome }
import ./takedown
import ./terrain { max_planes }

// About half a second, which leaves time for a takedown even with `--seconds 1`.
pub const at_once = Budget { limit: 450_000_000 }

pub fn find_jobs(
  scene: Scene,
  memory: Megabytes,
  deadline: Deadline,
  edit meter: Meter,
  budget: Budget,
) -> Outcome {
  claim if succeeds and result.verdict is :out_of_memory { result.state_count >= 3000 * memory }
  claim if succeeds {
    search.blames_time_rightly(result, true)
  } else {
    Deadline.check never failed _
  }

  // A rougher plan is sought only once the search of this scene has given way.
  claim before rough_plan(_) {
    last search.best_first(searched, _, _, _) returned outcome
      and searched == scene
      and outcome.verdict is :over_budget | :out_of_memory
  }

  // With no plan, and time to spare, the answer is that of a search of this scene.
  claim fails
    or result.verdict is :found(_) | :out_of_time
    or any search.best_first(searched, allowed, _, _) returned outcome {
      searched == scene and allowed == memory and outcome == result
    }

  first = search.best_first(scene, memory, deadline, edit meter, budget)
  match first.verdict {
    :over_budget => {
      rough = rough_plan(scene, memory, deadline, edit meter, budget) catch Outcome(timed_out) {
        return timed_out
      }

      rough else search.best_first(scene, memory, deadline, edit meter)
    }

    // Memory ran out first, so it gets the blame even if time then does.
    :out_of_memory =>
      (rough_plan(scene, memory, deadline, edit meter, budget) catch Outcome(_) { none }) else first
    :found(_) | :impossible | :out_of_height | :out_of_time => first
  }
}

// Makes the quick tries that `--from` would to take the structure down, apart from the search that
// has just given way. If time runs out, it fails with that outcome.
fn rough_plan(
  scene: Scene,
  memory: Megabytes,
  deadline: Deadline,
  edit meter: Meter,
  budget: Budget,
) -> Outcome? {
  claim (fails Outcome) == (Deadline.check failed _)
  claim if fails Outcome { verdict, .. } { verdict is :out_of_time }
  claim if succeeds and result is some(outcome) { outcome.verdict is :found(_) }

  max_jobs = search.max_states(scene, max_planes, memory)
  if takedown.jobs_for(scene, max_jobs, deadline, edit meter) is some(jobs) {
    return found(backward(jobs))
  }

  upward = search.best_first(scene.reversed(), brief, deadline, edit meter, budget)
  if upward.verdict is :out_of_time { fail upward }
  :found(jobs) = upward.verdict else return none
  Outcome { ..upward, verdict: :found(backward(jobs)) }
}
