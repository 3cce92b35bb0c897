// Finds the jobs for a scene whose start isn't bare.
//
// Taking down is far easier to plan than building up, and every job can be undone. So it takes two
// structures down, and runs one of those backward.
import ./deadline { Deadline }
import ./scene { Scene, blocks_above }
import ./search { Megabytes, Outcome }
import ./takedown
import ./terrain { Job, max_planes }

// Fails with the outcome if time runs out between searches.
pub fn find_jobs(scene: Scene, memory: Megabytes, deadline: Deadline) -> Outcome {
  if by_takedowns(scene, search.max_states(scene, max_planes, memory), deadline) is some(jobs) {
    return Outcome { verdict: :found(jobs), state_count: jobs.size + 1 }
  }

  search.best_first(scene, memory, deadline)
}

fn by_takedowns(scene: Scene, max_jobs: Size, deadline: Deadline) -> List<Job>? {
  way = through_kept(scene, part => takedown.jobs_for(part, max_jobs, deadline))
  if not is_mixed(scene) { return way }
  shorter(way, through_both(scene, way?.size else max_jobs, deadline))
}

// Whether there are blocks to clear as well as to build.
fn is_mixed(scene: Scene) -> Bool {
  blocks_above(scene.start, scene.target) > 0 and blocks_above(scene.target, scene.start) > 0
}

// Ways between the same drawings differ in length only by their scaffolding.
fn shorter(take first: List<Job>?, take second: List<Job>?) -> List<Job>? {
  if second is some(jobs) and jobs.size < (first?.size else Int.max_value()) {
    second
  } else {
    first
  }
}

fn backward(jobs: [Job]) -> List<Job> { jobs.reversed().map(job => job.undone()) }

// Clears everything first, and then builds, which leaves the most room.
fn through_kept<E>(scene: Scene, take_down: fn(Scene) -> List<Job>? fails E) -> List<Job>? {
  kept = List.filled_by(scene.target.size, column => scene.kept(column))
  clearing = try take_down(Scene { ..scene, start: kept, target: scene.start })
  clearing + backward(try take_down(Scene { ..scene, start: kept }))
}

// Builds everything first, and then clears, so the old blocks and the new serve each other as
// ramps.
fn through_both(scene: Scene, max_jobs: Size, deadline: Deadline) -> List<Job>? {
  both = List.filled_by(scene.target.size, column => max(scene.start[column], scene.target[column]))
  building = try takedown.jobs_for(Scene { ..scene, target: both }, max_jobs, deadline)
  backward(building) + try takedown.jobs_for(
    Scene { ..scene, start: scene.target, target: both },
    max_jobs,
    deadline,
  )
}
