import random
import ./helpers { list, random_scene }
import ./model { World, collapsed }
import ./plain
import ./scene { Scene }

type SmallSide = Int where 1 <= it <= 4

test "a state leads to just what walking and one piece of work do" (
  seed: u64,
  width: SmallSide,
  rows: SmallSide,
  start: u8,
  is_loaded: Bool,
) {
  scene = random_scene(seed, width, rows, 3, 80)
  world =
    collapsed(scene, World { heights: scene.target, robot: Int(start) % (width * rows), is_loaded })
  expected = model.next_states(scene, world)

  grid = Grid<1>.new(scene)
  var site = Site.new(grid, world.heights, 3)
  site.settle(grid, Robot { column: world.robot, is_loaded: world.is_loaded })
  results = jobs_of(site.choices(grid)).map(job => {
    robot = site.robot_after(grid, job)
    World { heights: after(world.heights, job), robot: robot.column, is_loaded: robot.is_loaded }
  })

  expect results.size == expected.size and expected.all(next => results.has(next))
  expect not site.choices(grid).meets_ceiling
}

fn jobs_of<n>(choices: Choices<n>) -> List<Job> {
  list(choices.placements).map(column => Job { work: :place, column })
    + list(choices.removals).map(column => Job { work: :remove, column })
}

fn after(heights: [u8], job: Job) -> List<u8> {
  var changed = copy heights
  changed[job.column] = u8(changed[job.column] + job.work.change)
  changed
}

fn flooded(scene: Scene, heights: [u8], start: Int, max_drop: Int) -> List<Int> {
  is_reached = plain.reachable(scene, heights, start, max_drop)
  List.filled_by(heights.size, column => column).filter(column => is_reached[column])
}

type TestSide = Int where 1 <= it <= 11

test "the floods stay right as the robot works" (seed: u64, width: TestSide, rows: TestSide) {
  scene = random_scene(seed, width, rows, 3, 75)
  grid = Grid<2>.new(scene)
  var site = Site.new(grid, scene.target, 3), heights = copy scene.target, rng = random.new(seed)
  for _ in 0..40 {
    jobs = jobs_of(site.choices(grid))
    job = rng.choice(jobs) else break
    robot = site.robot_after(grid, job)
    heights = after(heights, job)
    climbable = flooded(scene, heights, scene.supply, 255)
    expect site.preview(grid, job, robot, (_, board) => list(board)) == climbable
    if site.keeps_climbable(grid, job, robot) { expect list(site.climbable) == climbable }

    site.apply(grid, job)
    site.settle(grid, robot)
    expect list(site.climbable) == climbable
    expect list(site.region) == flooded(scene, heights, job.column, 1)
  }
}

test "a placement above the ceiling is left out, and reported" {
  scene = Scene.parse("S 1 1")
  grid = Grid<1>.new(scene)
  choices = Site.new(grid, scene.target, 1).choices(grid)
  expect choices.placements.is_empty() and choices.meets_ceiling
}
