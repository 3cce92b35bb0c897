import ./helpers { changing, on_open_ground }
import ./planner

// No search could try every state of these sites.
fn is_refused(start: Str, finished: Str) -> Bool {
  scene = on_open_ground(changing(start, finished), 64)
  _ = planner.solve(each(scene, scene.reversed()), 1, 60) catch :impossible { return true }
  false
}

test "a hollow can't be filled to the brim, or dug out again" {
  hollow = "S . . . .\n. . 1 1 .\n. 1 . . 1\n. . 1 1 ."
  expect is_refused(hollow, hollow.replace("1 . . 1", "1 1 1 1"))
  expect not is_refused(hollow, hollow.replace("1 . . 1", "1 1 . 1"))
}

test "nothing can change in a yard that has kept walls all around" {
  yard = "S . . . .\n. . 2 2 .\n. 2 . . 2\n. . 2 2 ."
  expect is_refused(yard, yard.replace("2 . . 2", "2 1 . 2"))
  expect not is_refused(yard, yard.replace("2 . . 2", "3 . . 2"))
}

test "nothing can be built on a slope that has no level ground below it" {
  slope = "S 1 2 3 3\n1 2 3 3 2\n2 3 3 2 1\n3 3 2 1 ."
  expect is_refused(slope, slope.replace("1 2 3 3 2", "1 3 3 3 2"))
  expect not is_refused(slope, slope.replace("1 2 3 3 2", "1 2 4 3 2"))
}
