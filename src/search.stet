// Finds an order of placements and removals that builds a scene, by best-first search.
//
// Every step can be undone, so the search starts from the finished structure and takes it down, and
// the plan is that path in reverse. A structure that leaves the robot no room then fails at once.
import ./board { Board, Grid }
import ./queue { Queue }
import ./ramps { Sketch, Sketcher }
import ./scene { Column, Scene }
import ./state { State, Work }
import ./store { StateId, Store }
import ./terrain { PlaneCount, Terrain }

// One placement or removal. The robot may do it from any neighbor of the proper height, since it
// can walk between those across the column.
pub data Job { work: Work, column: Column }

pub type Verdict = found(List<Job>) | impossible | out_of_memory

pub data Outcome { verdict: Verdict, state_count: Int }

// The upper limit keeps the number of states within a StateId.
pub type Megabytes = Int where 1 <= it <= 65_536

// Each size of board gets its own machine code.
pub fn find_jobs(scene: Scene, memory: Megabytes) -> Outcome {
  match scene.target.size.ceil_div(64) {
    1 => find_with_boards<1>(scene, memory)
    2 => find_with_boards<2>(scene, memory)
    3..=4 => find_with_boards<4>(scene, memory)
    5..=16 => find_with_boards<16>(scene, memory)
    else => find_with_boards<64>(scene, memory)
  }
}

fn find_with_boards<n>(scene: Scene, memory: Megabytes) -> Outcome {
  var plane_count = 1
  for height in scene.target { plane_count = max(plane_count, height.bit_width()) }

  loop {
    var search = Search<n>.new(scene, plane_count)
    verdict = search.run(memory)
    if verdict is not :impossible or not search.met_ceiling {
      return Outcome { verdict, state_count: search.store.size() }
    }

    // Taller scaffolding than the planes can hold might have helped.
    plane_count += 1
  }
}

type Search<n> {
  grid: Grid<n>,
  store: Store<n>,
  sketcher: Sketcher<n>,
  queues: [Queue; 2],          // each has every open state, in one Order
  is_closed: List<Bool> = [],  // whether all of a state's results have been stored
  met_ceiling: Bool = false,
}

const finished_structure: StateId = 0

// Outside the store, a state has a flag and a place in each queue.
const other_bytes_per_state = 1 + 2 * 4

fn Search.new<n>(scene: Scene, plane_count: PlaneCount) -> Search<n> {
  grid = Grid<n>.new(scene)
  var search = Search {
    grid,
    store: Store<n>.new(scene.target.size, plane_count),
    sketcher: Sketcher.new(grid),
    queues: [Queue.new(), Queue.new()],
  }

  _ = search.add(
    State.at_supply(grid, Terrain<n>.new(scene.target, plane_count)),
    finished_structure,
  )
  search
}

fn Search.run<n>(edit self, memory: Megabytes) -> Verdict {
  max_states = (memory << 20) / (@store.max_bytes_per_state() + other_bytes_per_state)
  var order = Order.least_work
  while @queues[Int(order)].best(@is_closed) is some(id) {
    state = @store.get(id)

    // On a bare site, the robot can always reach the supply point.
    if state.terrain.block_count() == 0 { return :found(@jobs_from(id)) }
    if @store.size() >= max_states { return :out_of_memory }
    @expand(id, state, order)
    order = if order is :least_work { :most_reach } else { :least_work }
  }

  :impossible
}

// Tries the likeliest work first, and stops at a result that's cheaper than the state itself. The
// state then stays open, so the rest are tried if that result leads nowhere.
fn Search.expand<n>(edit self, id: StateId, state: State<n>, order: Order) {
  grid = @grid
  choices = state.choices(grid)
  if choices.meets_ceiling { @met_ceiling = true }

  sketch = @sketcher.sketch(state.terrain)
  to_beat = costs(grid, state, sketch)[Int(order)]
  groups = [
    (Work.place, choices.placements.within(sketch.columns)),
    (Work.remove, choices.removals),
    (Work.place, choices.placements.without(sketch.columns)),
  ]

  for (work, columns) in groups {
    var untried = columns
    while not untried.is_empty() {
      tallest = state.terrain.tallest(untried)
      untried = untried.without(tallest)
      has_improved = tallest.any(column => {
        var is_better = false
        state.each_result(grid, choices.region, work, column, next => {
          if @add(next, id) is some(added) and added[Int(order)] < to_beat { is_better = true }
        })

        is_better
      })

      if has_improved { return }
    }
  }

  @is_closed[id] = true
}

// Returns the state's costs, or none if it isn't new.
fn Search.add<n>(edit self, state: State<n>, parent: StateId) -> [Int; 2]? {
  id = try @store.add(state, parent)
  state_costs = costs(@grid, state, @sketcher.sketch(state.terrain))
  @is_closed.push(false)
  for i, edit queue in @queues { queue.push(state_costs[i], id) }
  state_costs
}

// The search takes turns between two orders. The first finds short plans, but it can stall where
// the sketched ramps get in each other's way. The second looks only one ramp ahead, so it wastes
// blocks, but it keeps moving.
type Order = least_work | most_reach

// Each of these outweighs all that's below it. Cutting the robot off seldom helps, so it's last.
const no_room_cost = 1 << 24
const out_of_reach_cost = 1 << 32
const cut_off_cost = 1 << 48

// Returns the cost in each Order. A ramp's block counts twice, as it's both placed and removed.
fn costs<n>(grid: Grid<n>, state: State<n>, sketch: Sketch<n>) -> [Int; 2] {
  common = state.terrain.block_count() + if state.is_cut_off(grid) { cut_off_cost } else { 0 }
  next_ramp = if sketch.out_of_reach == 0 { 0 } else { sketch.first_blocks else no_room_cost }
  [common + 2 * sketch.blocks, common + 2 * next_ramp + sketch.out_of_reach * out_of_reach_cost]
}

fn Search.jobs_from<n>(self, bare_site: StateId) -> List<Job> {
  var jobs = List<Job>(), id = bare_site
  while id != finished_structure {
    parent = @store.parent(id)
    jobs.push(job_between(@store.get(id), @store.get(parent)))
    id = parent
  }

  jobs
}

// The store keeps no moves, so this works one out from the states on either side of it.
fn job_between<n>(before: State<n>, after: State<n>) -> Job {
  // Adding or taking one block always changes a height's lowest bit.
  changed = before.terrain.planes[0].xor(after.terrain.planes[0])
  column = changed.first() else panic("a state differs from its parent in one column")
  is_placement = after.terrain.height(column) > before.terrain.height(column)
  Job { work: if is_placement { :place } else { :remove }, column }
}
