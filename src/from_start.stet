// Finds the jobs for a scene whose start isn't bare.
//
// Taking down is far easier to plan than building up, and every job can be undone. So it takes two
// structures down, and runs one of those backward. Where that gets stuck, it searches.
import ./monitor { Monitor }
import ./scene { Scene, blocks_above }
import ./search { Megabytes, Outcome }
import ./takedown
import ./terrain { Job, max_planes }

// A search with this much memory takes a few milliseconds on most sites.
pub const brief: Megabytes = 1

// Fails with the outcome if that's settled early, by a refusal or by the clock.
pub fn find_jobs(scene: Scene, memory: Megabytes, edit monitor: Monitor) -> Outcome {
  max_jobs = search.max_states(scene, max_planes, memory)
  var best = by_takedowns(scene, max_jobs, edit monitor).map(found)

  // Either end may leave the robot so little room that it soon runs out of states. And on a small
  // site, a search often saves scaffolding by clearing and building in turns.
  if best is none or scene.is_small() {
    for end in End.all {
      outcome = search_from(end, scene, brief, edit monitor)
      if outcome.verdict is :impossible | :out_of_time { fail outcome }
      if job_count(outcome) < (best.map(job_count) else Int.max_value()) { best = outcome }
    }
  }

  if best is some(outcome) { return outcome }
  if is_mixed(scene) {
    way = through_kept(scene, part => {
      takedown.jobs_for(part, max_jobs, edit monitor) else by_search(part, memory, edit monitor)
    })

    if way is some(jobs) { return found(jobs) }
  }

  is_clearing = blocks_above(scene.start, scene.target) > blocks_above(scene.target, scene.start)
  search_from(if is_clearing { :start } else { :finish }, scene, memory, edit monitor)
}

// A takedown has a state for each job, and the one that it begins with.
pub fn found(take jobs: List<Job>) -> Outcome {
  Outcome { state_count: jobs.size + 1, verdict: :found(jobs) }
}

fn job_count(outcome: Outcome) -> Int {
  if outcome.verdict is :found(jobs) { jobs.size } else { Int.max_value() }
}

type End = finish | start

fn search_from(end: End, scene: Scene, memory: Megabytes, edit monitor: Monitor) -> Outcome {
  if end is :finish { return search.best_first(scene, memory, edit monitor) }

  outcome = search.best_first(scene.reversed(), memory, edit monitor)
  if outcome.verdict is :found(jobs) {
    Outcome { ..outcome, verdict: :found(backward(jobs)) }
  } else {
    outcome
  }
}

// Returns what a takedown would. There may be a plan even if there's no way down to the kept
// blocks.
fn by_search(part: Scene, memory: Megabytes, edit monitor: Monitor) -> List<Job>? {
  outcome = search.best_first(part, memory, edit monitor)
  if outcome.verdict is :out_of_time { fail outcome }
  if outcome.verdict is :found(jobs) { backward(jobs) } else { none }
}

fn by_takedowns(scene: Scene, max_jobs: Size, edit monitor: Monitor) -> List<Job>? {
  way = through_kept(scene, part => takedown.jobs_for(part, max_jobs, edit monitor))
  if not is_mixed(scene) { return way }

  // Ways between the same drawings differ in length only by their scaffolding.
  to_beat = way?.size else max_jobs
  other = through_both(scene, to_beat, edit monitor)
  if other is some(jobs) and jobs.size < to_beat { other } else { way }
}

// Whether there are blocks to clear as well as to build.
fn is_mixed(scene: Scene) -> Bool {
  blocks_above(scene.start, scene.target) > 0 and blocks_above(scene.target, scene.start) > 0
}

pub fn backward(jobs: [Job]) -> List<Job> { jobs.reversed().map(job => job.undone()) }

// Clears everything first, and then builds, which leaves the most room.
fn through_kept<E>(scene: Scene, take_down: fn(Scene) -> List<Job>? fails E) -> List<Job>? {
  kept = List.filled_by(scene.target.size, column => scene.kept(column))
  clearing = try take_down(Scene { ..scene, start: kept, target: scene.start })
  clearing + backward(try take_down(Scene { ..scene, start: kept }))
}

// Builds everything first, and then clears, so the old blocks and the new serve each other as
// ramps.
fn through_both(scene: Scene, max_jobs: Size, edit monitor: Monitor) -> List<Job>? {
  both = List.filled_by(scene.target.size, column => max(scene.start[column], scene.target[column]))
  building = try takedown.jobs_for(Scene { ..scene, target: both }, max_jobs, edit monitor)
  backward(building)
    + try takedown.jobs_for(Scene { ..scene.reversed(), target: both }, max_jobs, edit monitor)
}
