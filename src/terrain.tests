import ./helpers { list, random_scene }
import ./model
import ./scene { Scene }

type SmallSide = Int where 1 <= it <= 11

fn compare_with_model(scene: Scene, heights: [u8], plane_count: PlaneCount, start: Int) {
  grid = Grid<2>.new(scene)
  terrain = Terrain<2>.new(heights, plane_count)
  for column, height in heights { expect terrain.height(column) == height }
  expect terrain.block_count() == heights.sum(height => Int(height))

  stands = terrain.walkable(grid, start)
  expect list(stands) == model.reachable(scene, heights, start, rise => -1 <= rise <= 1)
  expect list(terrain.climbable(grid))
    == model.reachable(scene, heights, scene.supply, rise => rise <= 1)

  var placements = Set<Int>(), removals = Set<Int>()
  for stand in list(stands) {
    for other in model.neighbors(scene, stand) {
      if heights[other] == heights[stand] and other != scene.supply { placements.add(other) }
      if heights[other] == Int(heights[stand]) + 1 { removals.add(other) }
    }
  }

  expect list(terrain.placements(grid, stands)) == placements.keys().sorted()
  expect list(terrain.removals(grid, stands)) == removals.keys().sorted()

  levels = list(stands).map(stand => heights[stand])
  expect list(terrain.tallest(stands))
    == list(stands).filter(stand => heights[stand] == levels.max())
  expect list(terrain.lowest(stands))
    == list(stands).filter(stand => heights[stand] == levels.min())
}

// The heights are close together, so that the robot can get about, and on a base of any height.
test "the bitboards agree with the model" (
  seed: u64,
  width: SmallSide,
  rows: SmallSide,
  base: u8,
  start: u8,
) {
  scene = random_scene(seed, width, rows, 3, 75)
  heights = scene.target.map(height => height +% base)
  plane_count = max((heights.max() else 0).bit_width(), 1)
  compare_with_model(scene, heights, plane_count, Int(start) % heights.size)
}

test "every pair of heights is compared correctly, even 0 and the ceiling" {
  plane_count = each(1..=4)
  for a in 0..1 << plane_count {
    for b in 0..1 << plane_count {
      compare_with_model(model.flat_scene(2, 1), [u8(a), u8(b)], plane_count, 0)
      compare_with_model(model.flat_scene(1, 2), [u8(a), u8(b)], plane_count, 1)
    }
  }
}
