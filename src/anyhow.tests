import ./helpers {
  hopeless_yard, is_checked_way, monitored, random_scene, scattered_towers, taken_down,
}
import ./planner

// It stops a search at its first state.
const no_budget = Budget.of(0)

fn outcome_of(scene: Scene, budget: Budget) -> Outcome {
  monitored((edit monitor) => find_jobs(scene, 1, edit monitor, budget))
}

test "the search's plan stands if it's within the budget, and otherwise a takedown's does" {
  scene = scattered_towers()
  (quick, rough) = (outcome_of(scene, Budget.of(at_once)), outcome_of(scene, no_budget))
  expect quick == search.find_jobs(scene, 1, 60) and rough != quick
  expect is_checked_way(scene, rough)
  expect rough.verdict is :found(jobs) and rough.state_count == jobs.size + 1
}

test "with no rougher plan, the answer is the whole search's" {
  set_time_limit(120s)
  scene = each(Scene.parse("S . .\n. 3 4"), hopeless_yard(), Scene.parse("3 S . . . . . . . . ."))
  expect outcome_of(scene, no_budget) == search.find_jobs(scene, 1, 60)
}

test "where a takedown gets stuck, a brief search from bare ground may find a way" {
  scene = Scene.parse("S . .\n. 3 4")
  expect taken_down(scene) is none
  expect is_checked_way(
    scene,
    monitored((edit monitor) => rough_plan(scene, 1, edit monitor, none)),
  )
}

test "looking for a rougher plan never refuses a scene" {
  set_time_limit(120s)
  scene = Scene.parse("3 S . . 3 . . 3 .")
  expect planner.solve(scene.reversed(), 1, 60) fails :impossible
  outcome = outcome_of(scene, Budget.of(at_once))
  expect outcome.verdict is :out_of_memory and outcome == search.find_jobs(scene, 1, 60)
}

type TestSide = Int where 1 <= it <= 9

test "whatever a takedown clears is put up, however small the budget" (
  seed: u64,
  width: TestSide,
  rows: TestSide,
  limit: u16,
) {
  set_time_limit(120s)
  scene = random_scene(seed, width, rows, 5, 30)
  if taken_down(scene, 10_000) is none { return }
  expect is_checked_way(scene, outcome_of(scene, Budget.of(limit)))
}
