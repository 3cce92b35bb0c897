import ./helpers {
  changing, hopeless_yard, is_checked_way, on_open_ground, random_scene, scattered_towers,
  taken_down, tried,
}
import ./planner

// With --anyhow.

// A budget of 0 stops a search at its first state.
fn with_budget(scene: Scene, limit: Effort) -> Outcome {
  tried(scene, 1, :may_be_rough(Budget.of(limit)))
}

test "the search's plan stands if it's within the budget, and otherwise a takedown's does" {
  scene = scattered_towers()
  (quick, rough) = (with_budget(scene, at_once), with_budget(scene, 0))
  expect quick == find_jobs(scene, 1, 60) and rough != quick
  expect is_checked_way(scene, rough)
  expect rough.verdict is :found(jobs) and rough.state_count == jobs.size + 1
}

test "with no rougher plan, the answer is the whole search's" {
  set_time_limit(120s)
  scene = each(
    scene.Scene.parse("S . .\n. 3 4"),
    hopeless_yard(),
    scene.Scene.parse("3 S . . . . . . . . ."),
  )
  expect with_budget(scene, 0) == find_jobs(scene, 1, 60)
}

test "where a takedown gets stuck, a brief search from bare ground may find a way" {
  scene = scene.Scene.parse("S . .\n. 3 4")
  expect taken_down(scene) is none
  var alone = Try(scene, 1, :usual, Monitor(Deadline.after(60)))
  expect is_checked_way(scene, alone.rough_plan(Budget.of(at_once)))
}

test "looking for a rougher plan never refuses a scene" {
  set_time_limit(120s)
  scene = scene.Scene.parse("3 S . . 3 . . 3 .")
  expect planner.solve(scene.reversed(), 1, 60) fails :impossible
  outcome = with_budget(scene, at_once)
  expect outcome.verdict is :out_of_memory and outcome == find_jobs(scene, 1, 60)
}

type TestSide = Int where 1 <= it <= 9

test "whatever a takedown clears is put up, however small the budget" (
  seed: u64,
  width: TestSide,
  rows: TestSide,
  limit: u16,
) {
  set_time_limit(120s)
  scene = random_scene(seed, width, rows, 5, 30)
  if taken_down(scene, 10_000) is none { return }
  expect is_checked_way(scene, with_budget(scene, limit))
}

// From a start.

fn scaffolding(scene: scene.Scene) -> Int {
  planner.solve(scene, 64, 60).plan.steps.count(step => step is :place(_))
    - blocks_above(scene.target, scene.start)
}

test "on a large site, old blocks and new ones serve each other as ramps" {
  (ramp, roof) = ("S 1 2 3 3", "S . . . 4")
  expect scaffolding(on_open_ground(each(changing(ramp, roof), changing(roof, ramp)), 64)) == 0
}

test "on a large site, a house is cleared first if it's in the way of the next" {
  scene = changing(
    "S . . . .\n. 9 4 9 .\n. 9 . 9 .\n. 9 9 9 .",
    "S . . . .\n. 9 . 9 .\n. 9 1 9 .\n. 9 9 9 .",
  )
  expect scaffolding(on_open_ground(scene, 64)) == 6
}

test "on a large site, it's refused if either end hems the robot in" {
  scene = on_open_ground(changing("S . 9\n. . 9\n9 9 9", "S . .\n. . .\n. . ."), 64)
  expect planner.solve(each(scene, scene.reversed()), 64, 60) fails :impossible
}

test "what a takedown can't clear is left to a search" {
  set_time_limit(120s)
  (tall, other) = ("7 7 . .\n. . 2 9\nS 6 . 1", ". . 8 .\n1 . . .\nS . 3 .")
  expect taken_down(scene.Scene.parse(tall)) is none
  _ = scaffolding(
    each(scene.Scene.parse(tall).reversed(), changing(tall, other), changing(other, tall))
  )
}

test "on a small site, clearing and building take turns if that saves scaffolding" {
  scene = changing("S 2 2\n1 . .\n. . 1", "S . .\n. 1 1\n1 2 .")
  expect scaffolding(scene) == 0
}
