import random
import ./helpers {
  among_rocks, changing, every_way_round, random_scene, with_bare_ground, with_random_start,
}
import ./model { World }
import ./plain

// A plan has passed the check, so what's left to test is that one is found.
fn can_build(scene: Scene) -> Bool {
  _ = solve(scene, 64, 60) catch :impossible { return false }
  true
}

// Compares the planner with the model on every target up to a height.
fn compare_with_model(width: Int, rows: Int, supply: Int, tallest: Int) {
  site = model.flat_scene(width, rows, supply)
  start = World { heights: site.target, robot: supply, is_loaded: false }
  worlds = model.explore(site, start, _ => true)

  choices = tallest + 1
  for number in 0..choices.pow(site.target.size - 1) {
    var target = List.filled_by(site.target.size - 1, i => u8(number / choices.pow(i) % choices))
    target.insert(supply, 0)
    expect can_build(Scene { ..site, target }) == worlds.has(World { ..start, heights: target })
  }
}

test "in a corridor, a plan is found exactly when one exists" {
  compare_with_model(5, 1, each(0, 1, 2), 4)
}

test "on 2 by 2 columns, a plan is found exactly when one exists" {
  compare_with_model(2, 2, each(0..4), 4)
}

test "on 3 by 2 columns, a plan is found exactly when one exists" {
  compare_with_model(3, 2, each(0, 4), 4)
}

test "from any start on a tiny site, a plan is found exactly when one exists" {
  set_time_limit(120s)
  (width, rows, supply) = each((4, 1, 0), (4, 1, 1), (2, 2, 0))
  drawings = List.filled_by(64, number => {
    var heights = List.filled_by(3, i => u8((number >> (2 * i)) % 4))
    heights.insert(supply, 0)
    heights
  })

  for start in drawings {
    for target in drawings {
      compare_start_with_model(Scene { width, rows, supply, start, target })
    }
  }
}

fn compare_start_with_model(scene: Scene) {
  start = World { heights: scene.start, robot: scene.supply, is_loaded: false }
  expect can_build(scene)
    == model.explore(scene, start, _ => true).has(World { ..start, heights: scene.target })
}

test "from a start on 3 by 2 columns, a plan is found exactly when one exists" (seed: u64) {
  set_time_limit(120s)
  compare_start_with_model(with_random_start(seed, random_scene(seed, 3, 2, 3, 60), 3, 50))
}

test "the right heights aren't enough, if they leave the robot cut off" {
  // The top of the wall can be worked on only from behind it.
  yard = each(changing("S 2 1", "S 1 1"), changing("S 1 1", "S 2 1"))
  expect not can_build(each(yard, among_rocks(yard, 13, 5, 0)))
}

test "the robot can cut itself off, when that's the only way" {
  scene = Scene.parse("S . .\n. 3 4")
  start = World { heights: scene.target, robot: 0, is_loaded: false }
  connected = model.explore(scene, start, world => {
    model.reachable(scene, world.heights, world.robot, rise => rise.abs() <= 1).has(0)
  })

  expect not connected.any(world => world.heights.all(height => height == 0))
  expect can_build(scene)
}

test "a lone tower gets the smallest ramp there is" {
  height = each(2..=12)
  var scene = model.flat_scene(8, 8)
  scene.target[36] = u8(height)
  expect solve(scene, 1, 60).plan.steps.count(step => step is :remove(_))
    == height * (height - 1) / 2
}

test "scattered towers, whose ramps get in each other's way, are built in little memory" {
  _ = solve(random_scene(u64(each(0..8)), 9, 9, 7, 25), 2, 60)
}

test "a ramp that's longer than the site is wide winds around it" {
  var scene = model.flat_scene(8, 8)
  scene.target[36] = 40
  _ = solve(scene, 1, 60)
}

// A site of 24 columns, with a tower whose ramp has to wind over most of them.
fn tight_tower(seed: u64) -> Scene {
  var rng = random.new(seed)
  rows = 2 + rng.below(3)
  var scene = model.flat_scene(24 / rows, rows, rng.below(24))
  scene.target[(scene.supply + 1 + rng.below(23)) % 24] = u8(17 + rng.below(4))
  scene
}

// In 1 MB, a search that has lost its way soon gives up.
fn is_planned(scene: Scene, may_be_rough: Bool = false) -> Bool {
  _ = solve(scene, 1, 60, may_be_rough) catch _ { return false }
  true
}

test "a scene gets a plan every way round, or none" {
  set_time_limit(120s)
  tower = tight_tower(u64(each(0..24)))
  (scene, may_be_rough) = each((tower, false), (tower, true), (tower.reversed(), false))
  answers = every_way_round(scene).map(way => is_planned(way, may_be_rough))
  expect answers == List.filled(8, answers[0])
}

test "a change that's planned on a crowded site is planned with bare ground on any side" {
  set_time_limit(120s)
  seed = u64(each(0..400))
  change = with_random_start(seed, random_scene(seed, 3, 3, 3, 85), 3, 15)
  if not is_planned(change) { return }
  (left, above, right, below) = each((8, 0, 0, 0), (0, 8, 0, 0), (0, 0, 8, 8), (5, 5, 5, 5))
  wider = with_bare_ground(change, left, above, right, below)
  expect is_planned(wider) and is_planned(wider.reversed())
}

// The plain planner is slow, so scenes that take many states are left to the search's own tests.
const most_plain_states = 1500

fn compare_with_plain(scene: Scene) {
  expected = plain.solve(scene, most_plain_states)
  match expected.verdict {
    :found(steps) => {
      solution = solve(scene, 64, 60)
      expect solution.plan.steps == steps and solution.state_count == expected.state_count
    }
    :impossible => expect solve(scene, 64, 60) fails :impossible
    :out_of_memory => {}
  }
}

type TestSide = Int where 1 <= it <= 11
type Tallest = Int where 1 <= it <= 5

test "the plan is the plain planner's, step for step" (
  seed: u64,
  width: TestSide,
  rows: TestSide,
  tallest: Tallest,
) {
  set_time_limit(120s)
  compare_with_plain(random_scene(seed, width, rows, tallest, 15))
}

const castle: [u8] = embed "../examples/castle.txt"

test "the castle's plan is the plain planner's" {
  compare_with_plain(Scene.parse(castle.utf8_lossy()))
}

test "the plan is the plain planner's for each size of key, and on either side of one word" {
  set_time_limit(120s)
  (width, rows, tower) = each((5, 5, 6), (7, 7, 6), (8, 8, 9), (13, 5, 9), (64, 2, 5))
  var scene = random_scene(1, width, rows, 3, 8)
  scene.target[(scene.supply + scene.target.size / 2) % scene.target.size] = u8(tower)
  expect plain.solve(scene, most_plain_states).verdict is :found(_)
  compare_with_plain(scene)
}
