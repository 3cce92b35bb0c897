import random
import ./helpers { random_scene }

type TestSide = Int where 1 <= it <= 8

test "a key gives back the heights and the robot after any jobs" (
  seed: u64,
  width: TestSide,
  rows: TestSide,
  plane_count: PlaneCount,
) {
  ceiling = (1 << plane_count) - 1
  var heights = random_scene(seed, width, rows, ceiling, 90).target, rng = random.new(seed)
  packer = Packer<9>.new(heights, plane_count)
  var robot = Robot { column: heights.size - 1, is_loaded: true }
  var key = first<9>(robot)
  for _ in 0..100 {
    expect packer.planes(key).heights()[..heights.size] == heights and robot_of(key) == robot
    expect key[words_needed(heights.size, plane_count)..].all(word => word == 0)

    column = rng.below(heights.size)
    is_placement = heights[column] == 0 or (heights[column] < ceiling and rng.below(2) == 0)
    job = Job { work: if is_placement { :place } else { :remove }, column }
    robot = Robot { column: rng.below(heights.size), is_loaded: rng.below(2) == 0 }
    key = packer.after(key, job, heights[column], robot)
    heights[column] = u8(heights[column] + job.work.change)
  }
}

test "a state of 5 by 5 columns up to 3 high is one word" { expect words_needed(25, 2) == 1 }
