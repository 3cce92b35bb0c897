import ./helpers { changing, every_way_round, random_scene, with_bare_ground, with_random_start }
import ./plan { Plan }
import ./route
import ./tries

type TestSide = Int where 1 <= it <= 6

fn random_change(seed: u64, width: Int, rows: Int) -> Scene {
  with_random_start(seed, random_scene(seed, width, rows, 2, 20), 2, 10)
}

test "a scene and its views are every way round that it can be drawn, once each" (
  seed: u64,
  width: TestSide,
  rows: TestSide,
) {
  scene = random_change(seed, width, rows)
  seen = [scene] + others(scene).map(view => view.scene)
  whole = seen.filter(way => way.target.size == scene.target.size)
  expect Set.of(whole) == Set.of(every_way_round(scene)) and Set.of(seen).size == seen.size
}

test "the first views trim all of the bare ground, and then all but one row or column of it" {
  core = changing("S . .\n. . 1", "S 2 .\n. . .")
  (left, above, right, below) = (each(0, 1, 9), each(0, 9), each(0, 9), each(2, 9))
  views = others(with_bare_ground(core, left, above, right, below))
  expect views[0].scene == core
  expect views[1].scene == with_bare_ground(core, min(left, 1), min(above, 1), min(right, 1), 1)
}

test "a way that's found in a view passes the check for the scene" (
  seed: u64,
  width: TestSide,
  rows: TestSide,
) {
  set_time_limit(120s)
  scene = random_change(seed, width, rows)
  for view in others(scene) {
    if tries.find_jobs(view.scene, 1, 60).verdict is :found(jobs) {
      expect Plan.checked(scene, route.steps_for(scene, view.as_drawn(jobs))) succeeds
    }
  }
}
