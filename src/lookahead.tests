import ./board { Grid }
import ./helpers { monitored }
import ./keys { Key, Packer }
import ./model { World }
import ./scene { Scene }
import ./site { Robot }
import ./word_site { Shape }

const plane_count = 2
const ceiling = 3

fn world_of(scene: Scene, packer: Packer<2>, key: Key<2>) -> World {
  robot = keys.robot_of(key)
  heights = packer.planes(key).heights()
  World { heights: heights[..scene.target.size], robot: robot.column, is_loaded: robot.is_loaded }
}

// A search can find a state by other jobs too, so its answer seldom shows that a result was
// dropped.
test "each state in a batch gets just the model's new results, and its own ceiling" {
  set_time_limit(120s)
  scene = Scene.parse(
    each("S 1 2 3\n. . . 3\n. . . .", ". . . . . S 1 2 3 3", "S . . .\n. . 3 .\n. . . 3")
  )
  grid = Grid<1>.new(scene)
  packer = Packer<2>.new(scene.target, plane_count)
  layout = Layout { grid, shape: Shape.new(grid), packer }
  var states = Store<2>.new(1000), frontier = Frontier.new()
  var lookahead = each(Lookahead<2>.new(), Lookahead<2> { stages_per_round: 1 })
  var found: List<Key<2>> = [keys.first<2>(Robot.at_supply(grid))], known = Set<World>()

  // Each batch has the last one's results, until there are enough for every worker.
  while lookahead.ids.size <= (worker_count - 1) * lookahead.share {
    for key in replace(edit found, []) {
      if states.add(key, 0) { frontier.open([1, 1]) }
      known.add(world_of(scene, packer, key))
    }

    monitored((edit monitor) => lookahead.run_batch(layout, states, frontier, 250, edit monitor))
    expect not lookahead.ids.is_empty()
    for id in lookahead.ids {
      ready = lookahead.find(id) else panic("state {id} was in the batch")
      results = ready.results[..ready.count].map(result => result.key)
      next = model.next_states(scene, world_of(scene, packer, states.key(id))).keys()
      fitting = next.filter(world => world.heights.all(height => height <= ceiling))
      expect ready.meets_ceiling == (fitting.size < next.size)
      expect Set.of(results.map(key => world_of(scene, packer, key)))
        == Set.of(fitting).difference(known)
      found.extend(results)
      frontier.close(id)
    }
  }
}
