import ./helpers { every_way_round, random_scene, with_random_start }
import ./plan { Plan }
import ./route
import ./search

type TestSide = Int where 1 <= it <= 6

fn random_change(seed: u64, width: Int, rows: Int) -> Scene {
  with_random_start(seed, random_scene(seed, width, rows, 2, 20), 2, 10)
}

test "a scene and its views are every way round that it can be drawn, once each" (
  seed: u64,
  width: TestSide,
  rows: TestSide,
) {
  scene = random_change(seed, width, rows)
  seen = [scene] + others(scene).map(view => view.scene)
  ways = Set.of(every_way_round(scene))
  expect Set.of(seen) == ways and seen.size == ways.size
}

test "a way that's found in a view passes the check for the scene" (
  seed: u64,
  width: TestSide,
  rows: TestSide,
) {
  set_time_limit(120s)
  scene = random_change(seed, width, rows)
  for view in others(scene) {
    if search.find_jobs(view.scene, 1, 60).verdict is :found(jobs) {
      expect Plan.checked(scene, route.steps_for(scene, view.as_drawn(jobs))) succeeds
    }
  }
}
