import random
import ./board { Board }
import ./deadline { Deadline, Seconds }
import ./meter { Effort }
import ./model
import ./monitor { Monitor }
import ./plan { Plan }
import ./route
import ./scene { Scene }
import ./search { Megabytes, Outcome }
import ./takedown
import ./terrain { Job, PlaneCount }
import ./tries { Quality, Try }
import ./word_site { Planes }

pub fn list<n>(board: Board<n>) -> List<Int> {
  var columns = List<Int>()
  board.each(column => columns.push(column))
  columns
}

pub fn changing(start: Str, finished: Str) -> Scene {
  Scene.parse(finished).starting_from(Scene.parse(start)) else panic("the sites differ")
}

// About `percent` of the columns get a height from 1 to `tallest`, and the rest are bare.
pub fn random_scene(seed: u64, width: Int, rows: Int, tallest: Int, percent: Int) -> Scene {
  var rng = random.new(seed)
  supply = rng.below(width * rows)
  var target = List.filled(width * rows, u8(0))
  for column, edit height in target {
    if column != supply and rng.below(100) < percent { height = u8(1 + rng.below(tallest)) }
  }

  Scene { ..model.flat_scene(width, rows, supply), target }
}

// Gives a scene a start, in which about `percent` of the columns are from 0 to `tallest` high, and
// the rest are as they end.
pub fn with_random_start(seed: u64, scene: Scene, tallest: Int, percent: Int) -> Scene {
  var rng = random.new(~seed), start = copy scene.target
  for column, edit height in start {
    if column != scene.supply and rng.below(100) < percent { height = u8(rng.below(tallest + 1)) }
  }

  Scene { ..scene, start }
}

// Puts a scene in a larger site, with its top left at the given column. The other columns are too
// high to climb or work on, so even the largest site has few enough states to try them all.
pub fn walled_in(yard: Scene, width: Int, rows: Int, corner: Int) -> Scene {
  var target = List.filled(width * rows, u8(31)), supply = 0
  for column, height in yard.target {
    moved = corner + column / yard.width * width + column % yard.width
    target[moved] = height
    if column == yard.supply { supply = moved }
  }

  Scene { ..model.flat_scene(width, rows, supply), target }
}

// The same, but the walls are there from the start.
pub fn among_rocks(yard: Scene, width: Int, rows: Int, corner: Int) -> Scene {
  start = walled_in(Scene { ..yard, target: yard.start }, width, rows, corner).target
  Scene { ..walled_in(yard, width, rows, corner), start }
}

// Returns a scene in each of its four quarter turns, and the mirror image of each.
pub fn every_way_round(scene: Scene) -> List<Scene> {
  var ways = List<Scene>(), way = scene
  for _ in 0..4 {
    ways.push(way)
    way = redrawn(way, way.rows, way.width, (x, y) => (y, x))
    ways.push(way)
    way = redrawn(way, way.width, way.rows, (x, y) => (x, way.rows - 1 - y))
  }

  ways
}

pub fn with_bare_ground(scene: Scene, left: Int, above: Int, right: Int, below: Int) -> Scene {
  (width, rows) = (left + scene.width + right, above + scene.rows + below)
  redrawn(scene, width, rows, (x, y) => (left + x, above + y))
}

// Adds just enough on the right and below to make a square site.
pub fn on_open_ground(yard: Scene, side: Int) -> Scene {
  with_bare_ground(yard, 0, 0, side - yard.width, side - yard.rows)
}

// Moves each column to another x,y on a bare site.
fn redrawn(scene: Scene, width: Int, rows: Int, move: fn(Int, Int) -> (Int, Int)) -> Scene {
  var start = List.filled(width * rows, u8(0)), target = start, supply = 0
  for column, height in scene.target {
    (x, y) = move(column % scene.width, column / scene.width)
    (start[y * width + x], target[y * width + x]) = (scene.start[column], height)
    if column == scene.supply { supply = y * width + x }
  }

  Scene { width, rows, supply, start, target }
}

// A large site that's quick to plan, though it needs ramps from its first state on. Its search, its
// takedown and its first view each find a different way, so a test can tell which one answered.
pub fn scattered_towers() -> Scene { random_scene(0, 9, 9, 7, 25) }

// A small site whose plan takes thousands of states, so its search gets as far as working ahead.
pub fn crowded_yard() -> Scene { Scene.parse("S . .\n2 3 6\n5 2 .") }

// It has no room for a ramp to its towers, in any view. Refusing it takes over 1,500 states, which
// is enough to interrupt a search in many places, and few enough to compare with the model.
pub fn hopeless_yard() -> Scene { Scene.parse("S . . .\n. . 9 9") }

// The same states on a large site, where the yard crosses from one word of a board to the next.
pub fn large_hopeless_yard() -> Scene { walled_in(hopeless_yard(), 11, 9, 62) }

// Stairs that wind up from a height of 4, and end in three columns that are `top` high. The robot
// can get onto them only by cutting itself off, and then has nowhere to put a block. So it gets to
// the top, and yet runs out of states after a few for each stair.
pub fn dead_end_stairs(top: u8, width: Int, rows: Int) -> Scene {
  var scene = model.flat_scene(width, rows), is_open = Set.of([0, 1, 2, 3])
  var x = 2, y = 1, heading = 1
  for height in 4..=Int(top) + 2 {
    scene.target[y * width + x] = u8(min(height, top))
    is_open.add(y * width + x)
    if y % 2 == 1 {
      y += 1
    } else if 0 <= x + heading < width {
      x += heading
    } else {
      (y, heading) = (y + 1, -heading)
    }
  }

  // The rest is walls, apart from pits beside the highest stairs.
  stairs = scene.target
  for column in 0..stairs.size {
    if not is_open.has(column)
        and model.neighbors(scene, column).all(other => stairs[other] < top - 4) {
      scene.target[column] = top
    }
  }

  scene
}

// Runs a search or a takedown by itself.
pub fn monitored<T, E>(work: fn(edit Monitor) -> T fails E) -> T {
  var monitor = Monitor(Deadline.after(60))
  work(edit monitor)
}

// Runs one try, with no detour.
pub fn tried(
  scene: Scene,
  memory: Megabytes,
  quality: Quality = :usual,
  limit: Effort? = none,
  seconds: Seconds = 60,
) -> Outcome {
  var alone = Try(scene, memory, quality, Monitor(Deadline.after(seconds), limit))
  alone.run()
}

pub fn taken_down(scene: Scene, max_jobs: Size = 100_000) -> List<Job>? {
  monitored((edit monitor) => takedown.jobs_for(scene, max_jobs, edit monitor))
}

pub fn is_checked_way(scene: Scene, outcome: Outcome?) -> Bool {
  :found(jobs) = outcome?.verdict else return false
  _ = Plan.checked(scene, route.steps_for(scene, jobs))
  true
}

pub fn drawing_of(scene: Scene) -> Text {
  var text = ""
  for column, height in scene.target {
    text.add(if column == scene.supply { "S" } else { "{height}" })
    text.add(if (column + 1) % scene.width == 0 { "\n" } else { " " })
  }

  text
}

pub fn planes_of(heights: [u8], count: PlaneCount) -> Planes {
  var words = [u64(0); 8]
  for column, height in heights {
    for k in 0..count { words[k] |= u64((height >> k) & 1) << column }
  }

  Planes { count, words }
}
