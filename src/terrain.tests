import ./helpers { list, random_scene }
import ./model
import ./scene { Scene }

type SmallSide = Int where 1 <= it <= 11

fn compare_with_model(scene: Scene, heights: [u8], plane_count: PlaneCount, start: Int) {
  grid = Grid<2>.new(scene)
  check(scene, grid, Terrain.new(grid, heights, plane_count), heights, start)

  // The same terrain, reached a block at a time from below and from above.
  for level in [0, 255 >> (8 - plane_count)] {
    var terrain = Terrain.new(grid, List.filled(heights.size, u8(level)), plane_count)
    for column, height in heights {
      job = Job { work: if level == 0 { :place } else { :remove }, column }
      for _ in 0..(height - level).abs() { terrain.apply(grid, job) }
    }

    check(scene, grid, terrain, heights, start)
  }
}

fn check<n>(scene: Scene, grid: Grid<n>, terrain: Terrain<n>, heights: [u8], start: Int) {
  expect terrain.heights[..heights.size] == heights
  expect terrain.gap == heights.sum(height => Int(height))

  var stands = Board<n>.only(start), climbable = Board<n>.only(scene.supply)
  terrain.walk(grid, edit stands, board.word_of(start), :everywhere)
  terrain.climb(grid, edit climbable, board.word_of(scene.supply))
  expect list(stands) == model.reachable(scene, heights, start, rise => -1 <= rise <= 1)
  expect list(climbable) == model.reachable(scene, heights, scene.supply, rise => rise <= 1)

  var placements = Set<Int>(), removals = Set<Int>()
  for stand in list(stands) {
    for other in model.neighbors(scene, stand) {
      if heights[other] == heights[stand] and other != scene.supply { placements.add(other) }
      if heights[other] == Int(heights[stand]) + 1 { removals.add(other) }
    }
  }

  expect list(terrain.placements(grid, stands)) == placements.keys().sorted()
  expect list(terrain.removals(grid, stands)) == removals.keys().sorted()

  levels = list(stands).map(stand => heights[stand])
  expect list(terrain.tallest(stands))
    == list(stands).filter(stand => heights[stand] == levels.max())
}

// The heights are close together, so that the robot can get about, and on a base of any height.
test "the bitboards agree with the model" (
  seed: u64,
  width: SmallSide,
  rows: SmallSide,
  base: u8,
  start: u8,
) {
  scene = random_scene(seed, width, rows, 3, 75)
  heights = scene.target.map(height => height +% base)
  plane_count = max((heights.max() else 0).bit_width(), 1)
  compare_with_model(scene, heights, plane_count, Int(start) % heights.size)
}

test "every pair of heights is compared correctly, even 0 and the ceiling" {
  plane_count = each(1..=4)
  for a in 0..1 << plane_count {
    for b in 0..1 << plane_count {
      compare_with_model(model.flat_scene(2, 1), [u8(a), u8(b)], plane_count, 0)
      compare_with_model(model.flat_scene(1, 2), [u8(a), u8(b)], plane_count, 1)
    }
  }
}

test "floods cross from word to word, at every width" {
  width = each(1..=64)
  scene = random_scene(u64(width), width, min(256 / width, 64), 2, 45)
  grid = Grid<4>.new(scene)
  check(scene, grid, Terrain.new(grid, scene.target, 2), scene.target, scene.target.size / 2)
}
