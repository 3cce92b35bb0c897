test "the robot works from the nearest stand, and goes home afterward" {
  jobs = [Job { work: :place, column: 3, stands: [7, 2] }]
  expect steps_for(Scene.parse("S . . 1\n. . . ."), jobs)
    == [:fetch, :walk(1), :walk(2), :place(3), :walk(1), :walk(0)]
}

test "a removed block is placed again without a trip to the supply point" {
  jobs = [
    Job { work: :place, column: 0, stands: [1] },
    Job { work: :remove, column: 0, stands: [1] },
    Job { work: :place, column: 2, stands: [1] },
  ]
  expect steps_for(Scene.parse(". S 1"), jobs) == [:fetch, :place(0), :remove(0), :place(2)]
}

test "a walk goes around a column that's too high" {
  var robot = Robot { heights: [0, 3, 0, 1, 1, 1], at: 0 }
  robot.walk_to_nearest(Scene.parse("S 3 .\n1 1 1"), [2])
  expect robot.steps == [:walk(3), :walk(4), :walk(5), :walk(2)]
}
