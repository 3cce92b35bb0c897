import ./helpers { list, random_scene }
import ./model { World }
import ./scene { Scene }

fn worlds_without_work(scene: Scene, world: World) -> List<World> {
  model.explore(scene, world, next => next.heights == world.heights).keys()
}

// Returns the world that stands for all those that this one can walk to.
fn collapsed(scene: Scene, world: World) -> World {
  same = worlds_without_work(scene, world)
  if same.any(other => other.robot == scene.supply) {
    return World { ..world, robot: scene.supply, is_loaded: false }
  }

  same.min_by(other => other.robot) else panic("a world can walk to itself")
}

fn state_of(world: World) -> State<1> {
  State {
    terrain: Terrain<1>.new(world.heights, 3),
    robot: world.robot,
    is_loaded: world.is_loaded,
  }
}

type SmallSide = Int where 1 <= it <= 4

test "a state leads to just what walking and one piece of work do" (
  seed: u64,
  width: SmallSide,
  rows: SmallSide,
  start: u8,
  is_loaded: Bool,
) {
  scene = random_scene(seed, width, rows, 3, 80)
  world =
    collapsed(scene, World { heights: scene.target, robot: Int(start) % (width * rows), is_loaded })
  var expected = Set<World>()
  for before in worlds_without_work(scene, world) {
    for after in model.next_worlds(scene, before) {
      if after.heights != world.heights { expected.add(collapsed(scene, after)) }
    }
  }

  grid = Grid<1>.new(scene)
  state = state_of(world)
  choices = state.choices(grid)
  var results = List<State<1>>()
  for (work, columns) in [(Work.place, choices.placements), (Work.remove, choices.removals)] {
    for column in list(columns) {
      state.each_result(grid, choices.region, work, column, next => results.push(next))
    }
  }

  expect results.size == expected.size and expected.all(next => results.has(state_of(next)))
  expect not choices.meets_ceiling
}

test "a placement above the ceiling is left out, and reported" {
  scene = Scene.parse("S 1 1")
  grid = Grid<1>.new(scene)
  choices = State.at_supply(grid, Terrain<1>.new(scene.target, 1)).choices(grid)
  expect choices.placements.is_empty() and choices.meets_ceiling
}
