import random
import ./model
import ./plain

test "the robot works from the nearest stand, and goes home afterward" {
  expect steps_for(Scene.parse("S . . 1\n. . . ."), [Job { work: :place, column: 3 }])
    == [:fetch, :walk(1), :walk(2), :place(3), :walk(1), :walk(0)]
}

test "a removed block is placed again without a trip to the supply point" {
  jobs = [
    Job { work: :place, column: 0 },
    Job { work: :remove, column: 0 },
    Job { work: :place, column: 2 },
  ]
  expect steps_for(Scene.parse(". S 1"), jobs) == [:fetch, :place(0), :remove(0), :place(2)]
}

test "a walk goes around a column that's too high" {
  var walker = Walker.new(Scene.parse(". 3 S\n1 1 1"))
  walker.map.heights = [0, 3, 0, 1, 1, 1]
  walker.at = 0
  walker.walk_home()
  expect walker.steps == [:walk(3), :walk(4), :walk(5), :walk(2)]
}

type TestSide = Int where 2 <= it <= 7

// Random work keeps opening and closing the ways that the robot knows.
test "the walks are those that a new search would find each time" (
  seed: u64,
  width: TestSide,
  rows: TestSide,
) {
  var rng = random.new(seed)
  scene = model.flat_scene(width, rows, rng.below(width * rows))
  var heights = copy scene.target, changes = List<(Int, Int)>()
  for _ in 0..300 {
    (column, change) = (rng.below(heights.size), if rng.below(4) == 0 { -1 } else { 1 })
    level = Int(heights[column]) + min(change, 0)
    has_stand = model.neighbors(scene, column).any(other => heights[other] == level)
    if column == scene.supply or not has_stand { continue }

    var after = copy heights
    after[column] = u8(Int(after[column]) + change)
    if [heights, after].all(site => plain.reachable(scene, site, column, 1)[scene.supply]) {
      heights = after
      changes.push((column, change))
    }
  }

  jobs = changes.map(((column, change)) => Job {
    work: if change > 0 { :place } else { :remove },
    column,
  })

  expect steps_for(scene, jobs) == plain.route(scene, changes)
}
