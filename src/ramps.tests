import random
import ./helpers { changing, list, random_scene, with_random_start }
import ./plain
import ./scene { Scene }
import ./site { Site }

fn sketch_of(drawing: Str) -> Sketch<1> { sketch_scene<1>(Scene.parse(drawing)) }

fn sketch_scene<n>(scene: Scene) -> Sketch<n> {
  grid = Grid<n>.new(scene)
  site = Site.new(grid, scene.target, 3)
  var sketcher = Sketcher<n>.new()
  var sketch = Sketch<n>.blank(3)
  sketcher.update(grid, edit sketch, site.terrain.planes(), site.climbable)
  sketch
}

// Returns the number of blocks in the ramps, and their columns.
fn sketched(drawing: Str) -> (Int, List<Int>) {
  sketch = sketch_of(drawing)
  (sketch.estimate.blocks, list(sketch.columns))
}

test "stairs need no ramp, even beyond a drop" { expect sketched("S 1 2 3 . 1 2") == (0, []) }

test "a tower needs a ramp to one below its top" {
  expect sketched("S . . . . 4") == (6, [2, 3, 4])
}

test "a ramp can stand on the structure" { expect sketched("S 1 2 2 4") == (1, [3]) }

test "a ramp counts the blocks that have to be dug out to build it" {
  expect sketched("S . 1 1 4") == (4, [1, 2, 3])
  expect sketched("S 1 2 . 4") == (6, [1, 2, 3])
}

test "a later ramp builds on an earlier one" { expect sketched("S . . 3 3 5") == (4, [1, 2, 4]) }

test "a ramp doesn't wall off its own foot" {
  // The only ramp that fits would rise toward the supply point.
  expect sketched("S . . .\n7 3 7 7").1.is_empty()
}

test "a column with no room for a ramp is still counted" { expect sketched("S . 4 3") == (9, []) }

test "a sketch says how far the next column is from being reached" {
  sketch = sketch_of("S . . 3 3 5")
  expect sketch.estimate.first_blocks == 3 and sketch.estimate.out_of_reach == 3
}

test "on a site that starts bare, the ground behind a wall is out of reach too" {
  expect sketch_of("S . 2 . .").estimate.out_of_reach == 3
}

test "a column with no room for a ramp is reached over a taller one" {
  expect sketched("S . . .\n2 3 . .").0 == 3
}

test "the first ramp is the cheapest, even if it leads to a taller column" {
  expect sketch_of("3 . . S 1 2 2 4").estimate.first_blocks == 1
}

test "a column that's as tall as the room there is still gets a ramp" {
  expect sketched("S . . . 4") == (6, [1, 2, 3])
  expect sketched("S . . 4") == (6, [])
}

test "a kept column gets a ramp only if it leads to work" {
  beside = sketch_scene<1>(changing("2 . S . . .", "2 . S . . 3"))
  expect list(beside.columns) == [3, 4] and beside.estimate.out_of_reach == 1
  expect list(sketch_scene<1>(changing("S . 2 2", "S . 2 3")).columns) == [1]
}

type TestSide = Int where 1 <= it <= 11
type Tallest = Int where 1 <= it <= 7
type Percent = Int where 0 <= it <= 100

fn test_scene(
  seed: u64,
  width: Int,
  rows: Int,
  tallest: Int,
  percent: Int,
  starts_bare: Bool,
) -> Scene {
  scene = random_scene(seed, width, rows, tallest, percent)
  if starts_bare { scene } else { with_random_start(seed, scene, tallest, 30) }
}

fn expect_plain<n>(scene: Scene, heights: [u8], sketch: Sketch<n>) {
  expect plain.sketch(scene, heights) == plain.Sketch {
    blocks: sketch.estimate.blocks,
    columns: list(sketch.columns),
    first_blocks: sketch.estimate.first_blocks,
    out_of_reach: sketch.estimate.out_of_reach,
  }
}

// The terrains are alike, so the sketcher keeps meeting memos and envelopes that nearly apply.
test "the sketch is the plain planner's, whatever was sketched before" (
  seed: u64,
  width: TestSide,
  rows: TestSide,
  tallest: Tallest,
  percent: Percent,
  starts_bare: Bool,
) {
  set_time_limit(120s)
  scene = test_scene(seed, width, rows, tallest, percent, starts_bare)
  grid = Grid<2>.new(scene)
  var sketcher = Sketcher<2>.new(), heights = copy scene.target, rng = random.new(seed)
  var sketch = Sketch<2>.blank(3)
  for _ in 0..12 {
    site = Site.new(grid, heights, 3)
    if rng.below(2) == 0 {
      sketcher.update(grid, edit sketch, site.terrain.planes(), site.climbable)
      expect_plain(scene, heights, sketch)
    } else {
      job = Job { work: :place, column: 0 }
      plain.Sketch { blocks, first_blocks, out_of_reach, .. } = plain.sketch(scene, heights)
      expect sketcher.estimate(grid, job, site.terrain.planes(), site.climbable)
        == Estimate { blocks, first_blocks, out_of_reach }
    }

    column = rng.below(heights.size)
    height = (heights[column] + rng.below(5) - 2).clamp(0, 7)
    if column != scene.supply { heights[column] = u8(height) }
  }
}

test "a terrain anywhere in an envelope has its sketch" (
  seed: u64,
  width: TestSide,
  rows: TestSide,
  tallest: Tallest,
  percent: Percent,
  starts_bare: Bool,
) {
  set_time_limit(120s)
  scene = test_scene(seed, width, rows, tallest, percent, starts_bare)
  grid = Grid<2>.new(scene)
  var sketcher = Sketcher<2>.new(), heights = copy scene.target, rng = random.new(seed)
  var sketch = Sketch<2>.blank(3)
  start = Site.new(grid, heights, 3)
  sketcher.update(grid, edit sketch, start.terrain.planes(), start.climbable)
  expect sketch.envelope.covers(start.terrain.planes(), start.climbable)

  // Push the heights to the ends of their ranges, one after another.
  var site = start
  for _ in 0..60 {
    job = Job {
      work: if rng.below(2) == 0 { :place } else { :remove },
      column: rng.below(heights.size),
    }

    while job.column != scene.supply {
      slack = sketch.envelope.slack(site.terrain.planes())
      if not (if job.work is :place { slack.up } else { slack.down }).has(job.column) { break }
      var changed = site
      changed.apply(grid, job)
      changed.settle(grid, site.robot)
      if changed.climbable != start.climbable { break }
      site = changed
    }
  }

  expect sketch.envelope.covers(site.terrain.planes(), site.climbable)
  expect_plain(scene, site.terrain.heights[..heights.size], sketch)
}
