import ./helpers {
  among_rocks, crowded_yard, dead_end_stairs, hopeless_yard, large_hopeless_yard, monitored,
  random_scene, scattered_towers, walled_in, with_random_start,
}
import ./meter { OutOfWork }
import ./model { World }
import ./plain
import ./plan { Plan }
import ./route
import ./tries { find_jobs }

fn search(drawing: Str, memory: Megabytes = 16) -> Outcome {
  find_jobs(Scene.parse(drawing), memory, 60)
}

fn attempted(scene: Scene, plane_count: PlaneCount, limit: Size) -> Attempt {
  monitored((edit monitor) => attempt(scene, plane_count, limit, edit monitor))
}

test "a tower of two needs one block of scaffolding" {
  expect search("S . 2").verdict == :found([
    Job { work: :place, column: 2 },
    Job { work: :place, column: 1 },
    Job { work: :place, column: 2 },
    Job { work: :remove, column: 1 },
  ])
}

test "a bare site needs no work" { expect search(each("S", ". S\n. .")).verdict == :found([]) }

test "a structure that hems in the supply point fails at once" {
  expect search("S 2 .\n2 . .\n. . .") == Outcome { verdict: :impossible, state_count: 1 }
}

test "the search stops when its memory is used up" {
  outcome = search("S . . .\n. . . .\n. . . .\n. . . 200", 1)
  expect outcome.verdict == :out_of_memory and outcome.state_count > 20_000
}

fn worlds_from_finished(scene: Scene) -> List<World> {
  finished = World { heights: scene.target, robot: scene.supply, is_loaded: false }
  model.explore(scene, finished, _ => true).keys()
}

fn states_in_model(scene: Scene) -> Int {
  Set.of(worlds_from_finished(scene).map(world => model.collapsed(scene, world))).size
}

// A site for each size of key and of board, and where its yard begins. Between them, the yards
// cross from word to word within a row and between rows, and touch each edge.
const walled_sites: List<(Int, Int, Int)> = [
  (4, 4, 5),
  (7, 7, 0),
  (8, 8, 53),
  (13, 5, 49),
  (11, 9, 62),
  (3, 64, 126),
  (20, 20, 255),
  (40, 40, 1023),
  (64, 64, 4029),
]

test "a walled yard is refused only after every state that the model has, on each size of site" {
  set_time_limit(120s)
  yard = random_scene(u64(each(0..10)), 3, 2, 4, 40)
  expected = Outcome { verdict: :impossible, state_count: states_in_model(yard) }
  for (width, rows, corner) in walled_sites {
    expect find_jobs(walled_in(yard, width, rows, corner), 64, 60) == expected
  }
}

test "from any start, a search finds a way or else has the model's states, on each size of site" {
  set_time_limit(120s)
  seed = u64(each(0..24))
  yard = with_random_start(seed, random_scene(seed, 3, 2, 3, 50), 3, 40)
  start = World { heights: yard.start, robot: yard.supply, is_loaded: false }
  (has_plan, state_count) = (worlds_from_finished(yard).has(start), states_in_model(yard))
  for (width, rows, corner) in walled_sites {
    scene = among_rocks(yard, width, rows, corner)
    outcome = attempted(scene, 5, 100_000)
    if outcome.verdict is :found(jobs) {
      expect has_plan and Plan.checked(scene, route.steps_for(scene, jobs)) succeeds
    } else {
      expect not has_plan
      expect outcome == Attempt { verdict: :impossible, state_count, met_ceiling: false }
    }
  }
}

test "a large site's refusal can take many states, and the model has as many" {
  set_time_limit(120s)
  scene = large_hopeless_yard()
  outcome = find_jobs(scene, 64, 60)
  expect outcome == Outcome { verdict: :impossible, state_count: states_in_model(scene) }
  expect outcome.state_count > 1500
}

// A block can be taken off the wall only from a ramp in the yard. Past the wall there's room for
// any ramp, so the wall can be built if the robot can get over it.
test "on a large site, a yard's wall is built exactly when the model can get over it" {
  set_time_limit(120s)
  var scene = model.flat_scene(13, 5, 64)
  wall = u8(each(2..=8))
  wall_columns = [36, 37, 38, 48, 61]
  for column in wall_columns { scene.target[column] = wall }

  // The model stops short of stepping on the wall, or working on it.
  finished = World { heights: scene.target, robot: scene.supply, is_loaded: false }
  inside = model.explore(scene, finished, world => {
    wall_columns.all(column => column != world.robot and world.heights[column] == wall)
  })

  can_leave = inside.any(world => model.next_worlds(scene, world).any(next => not inside.has(next)))
  expect can_leave == (wall <= 6)  // The yard has five columns for a ramp.

  verdict = find_jobs(scene, 64, 60).verdict
  expect if can_leave { verdict is :found(_) } else { verdict is :impossible }
}

test "a scene isn't called impossible until scaffolding of every height has been tried" {
  // The scene's heights fit in two planes, but the bare columns have room for a ramp of five.
  scene = Scene.parse("3 S . . . . .")
  terrains = Set.of(worlds_from_finished(scene).map(world => world.heights))
  outcome = find_jobs(scene, 16, 60)
  expect outcome.verdict == :impossible and outcome.state_count >= terrains.size >= 720
}

test "a large site's search is run again with taller scaffolding, and then has the model's states" {
  set_time_limit(120s)
  (top, width, rows) = each((15, 17, 4), (31, 20, 20), (15, 40, 40), (15, 64, 64))
  scene = dead_end_stairs(u8(top), width, rows)
  first = attempted(scene, top.bit_width(), 100_000)
  expect first.verdict is :impossible and first.met_ceiling

  outcome = find_jobs(scene, 64, 60)
  expect outcome == Outcome { verdict: :impossible, state_count: states_in_model(scene) }
  expect outcome.state_count > first.state_count
}

// Expects the same plan or refusal, after the same number of states.
fn compared_with_plain(scene: Scene, plane_count: PlaneCount, limit: Size) -> Attempt {
  outcome = attempted(scene, plane_count, limit)
  verdict: plain.Verdict = match outcome.verdict {
    :found(jobs) => :found(route.steps_for(scene, jobs))
    :impossible => :impossible
    :out_of_memory => :out_of_memory
    :out_of_height => panic("only best_first knows that there are no more planes")
  }

  expect plain.attempt(scene, (1 << plane_count) - 1, limit)
    == plain.Answer { verdict, state_count: outcome.state_count, met_ceiling: outcome.met_ceiling }
  outcome
}

type TestSide = Int where 1 <= it <= 11

test "a search from a start takes the plain one's path" (
  seed: u64,
  width: TestSide,
  rows: TestSide,
) {
  set_time_limit(120s)
  _ = compared_with_plain(
    with_random_start(seed, random_scene(seed, width, rows, 4, 20), 4, 10),
    3,
    300,
  )
}

// These three close state after state, so the results of later ones are worked out ahead.
test "a long search of a small site finds as many states as the plain one" {
  set_time_limit(120s)
  drawing = each("S . . .\n. . . .\n. . 16 .\n. . . .", "17 S . . . . . . . .")
  expect compared_with_plain(Scene.parse(drawing), 5, 2500).verdict is :out_of_memory
}

test "a long search of a small site ends with the plain one's plan" {
  set_time_limit(120s)
  scene =
    each(Scene.parse(". 6 .\n. 1 3\n5 . S"), Scene.parse(". . 7 S 4\n7 3 . 1 ."), crowded_yard())
  outcome = compared_with_plain(scene, 3, 10_000)
  expect outcome.verdict is :found(_) and outcome.state_count > 3000
}

test "a long search of a small site ends with the plain one's refusal" {
  set_time_limit(120s)
  (scene, plane_count) = each(
    (Scene.parse("3 S . . . . ."), 3),
    (Scene.parse("3 S . . . . . ."), 2),
    (hopeless_yard(), 4),
  )
  outcome = compared_with_plain(scene, plane_count, 10_000)
  expect outcome.verdict is :impossible and outcome.state_count > 1000
  expect outcome.met_ceiling == (plane_count == 2)
}

// No ramp can reach this tower, so the same states keep being found by other jobs.
test "a long search of a large site finds as many states as the plain one" {
  set_time_limit(120s)
  var scene = model.flat_scene(13, 5, 30)
  (scene.target[3], scene.target[40], scene.target[41]) = (100, 2, 3)
  expect compared_with_plain(scene, 7, 2500).verdict is :out_of_memory
}

// With two columns at the top of the stairs, only the first state has a placement at the ceiling.
test "a search remembers that it met the ceiling, on each size of site" {
  (width, rows) = each((8, 8), (13, 5), (20, 20), (40, 40), (64, 64))
  last = u8(each(2, 3))
  var scene = model.flat_scene(width, rows)
  scene.target[..5].copy_from([0, 1, 2, 3, last])
  outcome = compared_with_plain(scene, 2, 1000)
  expect outcome.verdict is :found(_) and outcome.met_ceiling == (last == 3)
}

test "the memory is charged for each state as NOTES.md says" {
  expect max_states(model.flat_scene(4, 4), 5, 128) == 3_355_443
  expect max_states(model.flat_scene(8, 8), 8, 1024) == 11_184_810
  expect max_states(model.flat_scene(13, 5), 1, 1024) == 33_554_432
  expect max_states(model.flat_scene(64, 64), 8, 1024) == 33_554_432
}

test "a large site whose states all have different costs is charged for those too" {
  var stairs = model.flat_scene(64, 64)
  for column, edit height in stairs.target { height = u8(column % 64 + column / 64) }
  expect find_jobs(stairs, 1, 60)
    == Outcome { verdict: :out_of_memory, state_count: (1 << 20).ceil_div(32 + 2 * 128) }
}

type Budgeted = ended(Outcome) | stopped(state_count: Int)

fn within_budget(scene: Scene, limit: Int) -> Budgeted {
  monitored((edit monitor) => {
    outcome = best_first(scene, 16, edit monitor, Budget.of(limit)) catch OutOfWork(_) {
      return Budgeted.stopped(monitor.state_count)
    }

    Budgeted.ended(outcome)
  })
}

test "a budget either stops a search or changes nothing, and a larger one gets further" {
  set_time_limit(120s)
  scene = each(crowded_yard(), scattered_towers(), hopeless_yard(), large_hopeless_yard())
  var limit = 1, state_count = 0
  while within_budget(scene, limit) is :stopped(reached) {
    expect reached >= state_count
    (limit, state_count) = (4 * limit, reached)
  }

  expect state_count > 1 and within_budget(scene, limit) == :ended(find_jobs(scene, 16, 60))
}

test "a budget can run out within a large site's first sketch" {
  expect within_budget(scattered_towers(), 1) == :stopped(0)
}
