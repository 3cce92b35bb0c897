import ./helpers { list, planes_of, random_scene }
import ./board { Board }
import ./plain
import ./site { Site }

fn word_of<n>(board: Board<n>) -> u64 { board.words[0] }

// Site is compared with the model by its own tests.
fn compare_with_site(grid: Grid<1>, heights: [u8], count: PlaneCount, robot: Robot) {
  (shape, planes) = (Shape.new(grid), planes_of(heights, count))
  word_site = WordSite.new(shape, planes)
  var full = Site.new(grid, heights, count)
  full.settle(grid, robot)
  expect planes.heights()[..heights.size] == heights
  expect word_site.flood_after<1>([no_job], :climbable)[0] == word_of(full.climbable)

  expected = full.choices(grid)
  expect word_site.choices(planes, robot) == Choices {
    placements: word_of(expected.placements),
    removals: word_of(expected.removals),
    meets_ceiling: expected.meets_ceiling,
  }

  for (work, columns) in expected.in_order(Board.empty()) {
    for column in list(columns) {
      job = Job { work, column }
      var jobs = [no_job; 8]
      jobs[column % 8] = code_of(job)
      after = full.robot_after(grid, job)
      climbable = full.preview(grid, job, after, (_, board) => word_of(board))
      expect job_of(code_of(job)) == job
      expect shape.robot_in(word_site.flood_after<8>(jobs, :region)[column % 8], job) == after
      expect word_site.flood_after<8>(jobs, :climbable)[column % 8] == climbable
      expect word_site.climbable_after(job) == climbable
    }
  }
}

type TestSide = Int where 1 <= it <= 8

// The heights are close together, so that the robot can get about, and on a base of any height.
test "it agrees with a Site" (
  seed: u64,
  width: TestSide,
  rows: TestSide,
  base: u8,
  start: u8,
  is_loaded: Bool,
) {
  scene = random_scene(seed, width, rows, 3, 75)
  heights = scene.target.map(height => height +% base)
  count = max((heights.max() else 0).bit_width(), 1)
  column = Int(start) % heights.size
  grid = Grid<1>.new(scene)

  // A robot that can reach the supply point is always given as being there.
  is_cut_off = not plain.reachable(scene, heights, column, 1)[scene.supply]
  var full = Site.new(grid, heights, count)
  full.settle(grid, Robot { column, is_loaded })
  robot = Robot { column: full.region.first() else column, is_loaded }
  compare_with_site(grid, heights, count, if is_cut_off { robot } else { Robot.at_supply(grid) })
}

test "it agrees with a Site at every width, and with every number of planes" {
  (width, count) = (each(1, 2, 3, 21, 32, 63, 64), each(1, 2, 3))
  scene = random_scene(u64(width), width, 64 / width, min((1 << count) - 1, 3), 40)
  grid = Grid<1>.new(scene)
  compare_with_site(grid, scene.target, count, Robot.at_supply(grid))
}
