import ./model
import ./plain

fn search(drawing: Str, memory: Megabytes = 16) -> Outcome {
  find_jobs(Scene.parse(drawing), memory)
}

test "a tower of two needs one block of scaffolding" {
  expect search("S . 2").verdict == :found([
    Job { work: :place, column: 2 },
    Job { work: :place, column: 1 },
    Job { work: :place, column: 2 },
    Job { work: :remove, column: 1 },
  ])
}

test "a bare site needs no work" { expect search(each("S", ". S\n. .")).verdict == :found([]) }

test "a structure that hems in the supply point fails at once" {
  expect search("S 2 .\n2 . .\n. . .") == Outcome { verdict: :impossible, state_count: 1 }
}

test "the search stops when its memory is used up" {
  outcome = search("S . . .\n. . . .\n. . . .\n. . . 200", 1)
  expect outcome.verdict == :out_of_memory and outcome.state_count > 20_000
}

test "a scene isn't called impossible until scaffolding of every height has been tried" {
  // The scene's heights fit in two planes, but the bare columns have room for a ramp of five.
  scene = Scene.parse("3 S . . . . .")
  worlds = model.explore(
    scene,
    model.World { heights: scene.target, robot: 1, is_loaded: false },
    _ => true,
  )
  terrains = Set.of(worlds.keys().map(world => world.heights))
  outcome = find_jobs(scene, 16)
  expect outcome.verdict == :impossible and outcome.state_count >= terrains.size >= 720
}

fn compare_with_plain(scene: Scene, plane_count: PlaneCount, limit: Size) {
  expected = plain.solve(scene, limit)
  outcome = attempt(scene, plane_count, limit)
  expect expected.verdict is :out_of_memory and outcome.verdict is :out_of_memory
  expect outcome.state_count == expected.state_count
}

// These close state after state, so the results of later ones are worked out ahead.
test "a long search of a small site finds as many states as the plain one" {
  set_time_limit(120s)
  drawing = each("S . . .\n. . . .\n. . 16 .\n. . . .", "17 S . . . . . . . .")
  compare_with_plain(Scene.parse(drawing), 5, 2500)
}

// No ramp can reach this tower, so the same states keep being found by other jobs.
test "a long search of a large site finds as many states as the plain one" {
  set_time_limit(120s)
  var scene = model.flat_scene(13, 5, 30)
  (scene.target[3], scene.target[40], scene.target[41]) = (100, 2, 3)
  compare_with_plain(scene, 7, 2500)
}

test "the memory is charged for each state as NOTES.md says" {
  expect max_states(model.flat_scene(4, 4), 5, 128) == 3_355_443
  expect max_states(model.flat_scene(64, 64), 8, 1024) == 260_111
}
