// A plain version of the site, written from the spec, for the tests to compare with. It has no
// bitboards, and calls none of the program's code.
import ./scene { Scene }

pub fn flat_scene(width: Int, rows: Int, supply: Int = 0) -> Scene {
  bare = List.filled(width * rows, u8(0))
  Scene { width, rows, supply, start: bare, target: bare }
}

pub fn neighbors(scene: Scene, column: Int) -> List<Int> {
  (x, y) = (column % scene.width, column / scene.width)
  [(x, y - 1), (x - 1, y), (x + 1, y), (x, y + 1)]
    .filter(((across, down)) => 0 <= across < scene.width and 0 <= down < scene.rows)
    .map(((across, down)) => down * scene.width + across)
}

// Returns, in order, the columns that are reached by steps whose rise passes the test.
pub fn reachable(scene: Scene, heights: [u8], start: Int, can_step: fn(Int) -> Bool) -> List<Int> {
  var found: List<Int> = [start], done = 0
  while done < found.size {
    from = found[done]
    for to in neighbors(scene, from) {
      if can_step(Int(heights[to]) - heights[from]) { found.push_unique(to) }
    }

    done += 1
  }

  found.sorted()
}

pub data World { heights: List<u8>, robot: Int, is_loaded: Bool }

// Whether a column's top block is in both drawings.
fn is_kept(scene: Scene, world: World, column: Int) -> Bool {
  world.heights[column] <= scene.start[column] and world.heights[column] <= scene.target[column]
}

// Returns the result of every single step that the robot may take.
pub fn next_worlds(scene: Scene, world: World) -> List<World> {
  var results = List<World>()
  if world.robot == scene.supply {
    results.push(World { ..world, is_loaded: not world.is_loaded })
  }

  for other in neighbors(scene, world.robot) {
    rise = Int(world.heights[other]) - world.heights[world.robot]
    if -1 <= rise <= 1 { results.push(World { ..world, robot: other }) }

    var worked = World { ..world, is_loaded: not world.is_loaded }
    if world.is_loaded and rise == 0 and other != scene.supply {
      worked.heights[other] += 1
      results.push(worked)
    } else if not world.is_loaded and rise == 1 and not is_kept(scene, world, other) {
      worked.heights[other] -= 1
      results.push(worked)
    }
  }

  results
}

// Returns every world that the robot can get to, by steps whose results pass the test.
pub fn explore(scene: Scene, start: World, is_followed: fn(World) -> Bool) -> Set<World> {
  var found = Set.of([start]), pending: List<World> = [start]
  while pending.pop() is some(world) {
    for next in next_worlds(scene, world) {
      if is_followed(next) and not found.has(next) {
        found.add(next)
        pending.push(next)
      }
    }
  }

  found
}

pub fn worlds_without_work(scene: Scene, world: World) -> List<World> {
  explore(scene, world, next => next.heights == world.heights).keys()
}

// Returns the world that stands for all those that this one can walk to.
pub fn collapsed(scene: Scene, world: World) -> World {
  same = worlds_without_work(scene, world)
  if same.any(other => other.robot == scene.supply) {
    return World { ..world, robot: scene.supply, is_loaded: false }
  }

  same.min_by(other => other.robot) else panic("a world can walk to itself")
}

// Returns the results of any walking and then one piece of work.
pub fn next_states(scene: Scene, world: World) -> Set<World> {
  var results = Set<World>()
  for before in worlds_without_work(scene, world) {
    for after in next_worlds(scene, before) {
      if after.heights != world.heights { results.add(collapsed(scene, after)) }
    }
  }

  results
}
