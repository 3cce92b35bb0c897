import ./helpers { changing, random_scene, taken_down, with_random_start }
import ./model
import ./plan { Plan }
import ./route

// Returns the blocks of scaffolding that it took, once the way has passed the check.
fn scaffolding(scene: Scene) -> Int? {
  jobs = try taken_down(scene)
  down = scene.reversed()
  _ = Plan.checked(down, route.steps_for(down, jobs))
  jobs.count(job => job.work is :place)
}

test "stairs need no ramp" { expect scaffolding(changing("S . 1 . .", "S 1 2 3 .")) == 0 }

test "a tower gets the smallest ramp there is, even if that has to wind" {
  height = each(2, 3, 7, 12, 40)
  var scene = model.flat_scene(8, 8)
  scene.target[36] = u8(height)
  expect scaffolding(scene) == height * (height - 1) / 2
}

test "a wall serves as the base of a ramp before it goes" {
  expect scaffolding(changing("S . . . . .", "S . 2 2 2 5")) == 1 + 3
}

test "a block that can be walked onto from uphill is still removed from downhill" {
  expect scaffolding(changing("S . . 1\n. 1 2 2", "S . . 2\n. 1 2 2")) == 1
}

test "a ramp leads over a kept cliff to the work behind it" {
  expect scaffolding(changing("S . . 3 3 3 3", "S . . 3 3 3 5")) == 3 + 1
}

test "a ramp can begin in a hollow that's too small for it" {
  expect scaffolding(changing("S 1 1 1 1\n1 1 1 . .\n1 1 1 . 1", "S 1 1 1 1\n1 1 1 . 4\n1 1 1 . 1"))
    is not none
}

test "a ramp that would wall off its own foot gives way to another" {
  expect scaffolding(changing("S . . . .\n9 . 9 9 9\n. . . . .", "S . . . .\n9 . 9 9 9\n5 . . . ."))
    is none
  expect scaffolding(changing("S . . . .\n9 . 9 9 .\n. . . . .", "S . . . .\n9 . 9 9 .\n5 . . . ."))
    == 10
}

test "a ramp stays until the work that it leads to is done" {
  // The block in the sunken yard is lower than the top of the ramp.
  expect scaffolding(changing("S . . . 4 3 2 1 1", "S . . . 4 3 2 1 2")) == 6
}

test "it stops when it has too many jobs" {
  scene = Scene.parse("S . 2")
  expect taken_down(scene, 3) is none
  expect taken_down(scene, 4) is not none
}

type TestSide = Int where 1 <= it <= 9
type Tallest = Int where 1 <= it <= 6

test "on any ground, it gets stuck or gives a way that passes the check" (
  seed: u64,
  width: TestSide,
  rows: TestSide,
  tallest: Tallest,
) {
  set_time_limit(120s)
  scene = with_random_start(seed, random_scene(seed, width, rows, tallest, 40), 1, 60)
  _ = scaffolding(Scene {
    ..scene,
    start: List.filled_by(width * rows, column => scene.kept(column)),
  })
}
