import ./helpers { changing }
import ./model
import ./planner

// Copies a scene into the corner of a larger site, whose other columns are bare.
fn on_open_ground(yard: Scene, side: Int) -> Scene {
  var scene =
    model.flat_scene(side, side, yard.supply / yard.width * side + yard.supply % yard.width)
  for column, height in yard.target {
    moved = column / yard.width * side + column % yard.width
    (scene.start[moved], scene.target[moved]) = (yard.start[column], height)
  }

  scene
}

fn scaffolding(scene: Scene) -> Int {
  planner.solve(scene, 64, 60).plan.steps.count(step => step is :place(_))
    - blocks_above(scene.target, scene.start)
}

test "on a large site, old blocks and new ones serve each other as ramps" {
  (ramp, roof) = ("S 1 2 3 3", "S . . . 4")
  expect scaffolding(on_open_ground(each(changing(ramp, roof), changing(roof, ramp)), 64)) == 0
}

test "on a large site, a house is cleared first if it's in the way of the next" {
  scene = changing(
    "S . . . .\n. 9 4 9 .\n. 9 . 9 .\n. 9 9 9 .",
    "S . . . .\n. 9 . 9 .\n. 9 1 9 .\n. 9 9 9 .",
  )
  expect scaffolding(on_open_ground(scene, 64)) == 6
}
