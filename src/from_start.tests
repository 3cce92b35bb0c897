import ./helpers { changing, on_open_ground, taken_down }
import ./planner

fn scaffolding(scene: Scene) -> Int {
  planner.solve(scene, 64, 60).plan.steps.count(step => step is :place(_))
    - blocks_above(scene.target, scene.start)
}

test "on a large site, old blocks and new ones serve each other as ramps" {
  (ramp, roof) = ("S 1 2 3 3", "S . . . 4")
  expect scaffolding(on_open_ground(each(changing(ramp, roof), changing(roof, ramp)), 64)) == 0
}

test "on a large site, a house is cleared first if it's in the way of the next" {
  scene = changing(
    "S . . . .\n. 9 4 9 .\n. 9 . 9 .\n. 9 9 9 .",
    "S . . . .\n. 9 . 9 .\n. 9 1 9 .\n. 9 9 9 .",
  )
  expect scaffolding(on_open_ground(scene, 64)) == 6
}

test "on a large site, it's refused if either end hems the robot in" {
  scene = on_open_ground(changing("S . 9\n. . 9\n9 9 9", "S . .\n. . .\n. . ."), 64)
  expect planner.solve(each(scene, scene.reversed()), 64, 60) fails :impossible
}

test "what a takedown can't clear is left to a search" {
  set_time_limit(120s)
  (tall, other) = ("7 7 . .\n. . 2 9\nS 6 . 1", ". . 8 .\n1 . . .\nS . 3 .")
  expect taken_down(Scene.parse(tall)) is none
  _ = scaffolding(each(Scene.parse(tall).reversed(), changing(tall, other), changing(other, tall)))
}

test "on a small site, clearing and building take turns if that saves scaffolding" {
  scene = changing("S 2 2\n1 . .\n. . 1", "S . .\n. 1 1\n1 2 .")
  expect scaffolding(scene) == 0
}
