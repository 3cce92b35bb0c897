import ./helpers { list, planes_of, random_scene, with_random_start }
import ./plain
import ./scene { Scene }

// Returns whether there was one.
fn compare_with_plain(scene: Scene) -> Bool {
  grid = Grid<1>.new(scene)
  (shape, planes) = (Shape.new(grid), planes_of(scene.target, 8))
  climbable = WordSite.new(shape, planes).flood_after<1>([word_site.no_job], :climbable)[0]
  sketch = quick_sketch(grid, shape, planes, climbable) else return false
  Estimate { blocks, first_blocks, out_of_reach } = sketch.estimate
  columns = list(board.of_word(sketch.columns))
  expect plain.sketch(scene, scene.target)
    == plain.Sketch { blocks, columns, first_blocks, out_of_reach }
  true
}

type TestSide = Int where 1 <= it <= 8
type Tallest = Int where 1 <= it <= 4

test "a quick sketch is the plain planner's" (
  seed: u64,
  width: TestSide,
  rows: TestSide,
  tallest: Tallest,
  tower: u8,
) {
  var scene = random_scene(seed, width, rows, tallest, 70)
  _ = compare_with_plain(scene)
  _ = compare_with_plain(with_random_start(seed, scene, tallest, 50))
  if scene.supply > 0 { scene.target[0] = tower }
  _ = compare_with_plain(scene)
}

test "there's one when single blocks will do, or nothing will" {
  expect compare_with_plain(Scene.parse(each("S 1", "S . 2", "S . 2 2 4", "S . 2 200", "S 2 3")))
  expect not compare_with_plain(Scene.parse("S . . 3"))
}
