// Puts a way between a scene's drawings together from ways down.
//
// Taking down is far easier to plan than building up, and every job can be undone. So these take
// two structures down, and run one of those backward. `take_down` returns the jobs that take a
// scene's finished structure down to its start, or none if it can't.
import ./scene { Scene }
import ./terrain { Job }

pub fn backward(jobs: [Job]) -> List<Job> { jobs.reversed().map(job => job.undone()) }

// Clears everything first, and then builds, which leaves the most room.
pub fn through_kept<E>(scene: Scene, take_down: fn(Scene) -> List<Job>? fails E) -> List<Job>? {
  kept = List.filled_by(scene.target.size, column => scene.kept(column))
  clearing = try take_down(Scene { ..scene, start: kept, target: scene.start })
  clearing + backward(try take_down(Scene { ..scene, start: kept }))
}

// Builds everything first, and then clears, so the old blocks and the new serve each other as
// ramps.
pub fn through_both<E>(scene: Scene, take_down: fn(Scene) -> List<Job>? fails E) -> List<Job>? {
  both = List.filled_by(scene.target.size, column => max(scene.start[column], scene.target[column]))
  building = try take_down(Scene { ..scene, target: both })
  backward(building) + try take_down(Scene { ..scene.reversed(), target: both })
}
