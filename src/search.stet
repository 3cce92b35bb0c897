// Finds an order of placements and removals that builds a scene, by best-first search.
//
// Every step can be undone, so the search starts from the finished structure and takes it down, and
// the plan is that path in reverse. A structure that leaves the robot no room then fails at once.
import ./board { Board, Grid }
import ./frontier { Costs, Frontier, Order, Turn, costs }
import ./large_search
import ./queue { StateId }
import ./ramps { Sketch, Sketcher }
import ./scene { Column, Scene }
import ./site { Robot, Site }
import ./store { State, Store }
import ./terrain { Job, PlaneCount, Planes, Work }

pub type Verdict = found(List<Job>) | impossible | out_of_memory

pub data Outcome { verdict: Verdict, state_count: Int }

// The upper limit keeps the number of states within a StateId.
pub type Megabytes = Int where 1 <= it <= 65_536

// A search whose heights have a certain number of bits.
pub data Attempt { verdict: Verdict, state_count: Int, met_ceiling: Bool }

pub fn find_jobs(scene: Scene, memory: Megabytes) -> Outcome {
  var plane_count = 1
  for height in scene.target { plane_count = max(plane_count, height.bit_width()) }

  loop {
    Attempt { verdict, state_count, met_ceiling } =
      attempt(scene, plane_count, max_states(scene, plane_count, memory))
    if verdict is not :impossible or not met_ceiling { return Outcome { verdict, state_count } }

    // Taller scaffolding than the planes can hold might have helped.
    plane_count += 1
  }
}

// A state is charged for its packed heights and robot, and for its share of the table and queues.
// It really takes less, but this decides when the search gives up.
fn max_states(scene: Scene, plane_count: PlaneCount, memory: Megabytes) -> Size {
  (memory << 20) / (8 * (plane_count * scene.target.size + 13).ceil_div(64) + 24)
}

// Each size of board gets its own machine code.
fn attempt(scene: Scene, plane_count: PlaneCount, limit: Size) -> Attempt {
  match scene.target.size.ceil_div(64) {
    1 => {
      var search = Search<1>.new(scene, plane_count)
      verdict = search.run(limit)
      Attempt { verdict, state_count: search.store.size(), met_ceiling: search.met_ceiling }
    }
    2..=4 => large_search.attempt<4>(scene, plane_count, limit)
    5..=16 => large_search.attempt<16>(scene, plane_count, limit)
    17..=32 => large_search.attempt<32>(scene, plane_count, limit)
    else => large_search.attempt<64>(scene, plane_count, limit)
  }
}

type Search<n> {
  grid: Grid<n>,
  store: Store<n>,
  sketcher: Sketcher<n>,
  sites: [Site<n>; 2],       // the state that was last expanded in each Order
  sketches: [Sketch<n>; 2],  // of those states
  frontier: Frontier = Frontier.new(),
  met_ceiling: Bool = false,
}

const finished_structure: StateId = 0

fn Search.new<n>(scene: Scene, plane_count: PlaneCount) -> Search<n> {
  grid = Grid<n>.new(scene)
  site = Site.new(grid, scene.target, plane_count)
  var search = Search {
    grid,
    store: Store<n>.new(scene.target.size, plane_count),
    sketches: [Sketch.blank(grid), Sketch.blank(grid)],
    sketcher: Sketcher<n>.new(),
    sites: [site, site],
  }

  _ = search.store.add(State { planes: site.terrain.planes, robot: site.robot }, finished_structure)
  search.sketcher.update(grid, edit search.sketches[0], site.terrain.heights, site.climbable)
  sketch = search.sketches[0].estimate
  search.frontier.open(costs(site.terrain.block_count, false, sketch))
  search
}

fn Search.run<n>(edit self, limit: Size) -> Verdict {
  while @frontier.next_turn() is some(turn) {
    Turn { id, order, .. } = turn
    edit site = @sites[Int(order)]
    go_to(edit site, @grid, @store.get(id))

    // On a bare site, the robot can always reach the supply point.
    if site.terrain.block_count == 0 { return :found(@jobs_from(id)) }
    if @store.size() >= limit { return :out_of_memory }
    @expand(turn)
  }

  :impossible
}

fn go_to<n>(edit site: Site<n>, grid: Grid<n>, state: State<n>) {
  var changed = Board<n>.empty()
  for k in 0..site.terrain.plane_count {
    changed = changed.union(site.terrain.planes[k].xor(state.planes[k]))
  }

  changed.each(column => {
    rise = height_in(state.planes, column) - site.terrain.heights[column]
    for _ in 0..rise.abs() {
      site.apply(grid, Job { work: if rise > 0 { :place } else { :remove }, column })
    }
  })

  site.settle(grid, state.robot)
}

fn height_in<n>(planes: Planes<n>, column: Column) -> Int {
  var height = 0
  for k, plane in planes { height |= Int(plane.has(column)) << k }
  height
}

// Tries the likeliest work first, and stops at a result that's cheaper than the state itself. The
// state then stays open, so the rest are tried if that result leads nowhere.
fn Search.expand<n>(edit self, turn: Turn) {
  Turn { id, order, cost: to_beat } = turn
  site = @sites[Int(order)]
  choices = site.choices(@grid)
  if choices.meets_ceiling { @met_ceiling = true }

  @sketcher.update(@grid, edit @sketches[Int(order)], site.terrain.heights, site.climbable)
  sketch = @sketches[Int(order)]
  groups = [
    (Work.place, choices.placements.within(sketch.columns)),
    (Work.remove, choices.removals),
    (Work.place, choices.placements.without(sketch.columns)),
  ]

  for (work, columns) in groups {
    var untried = columns
    while not untried.is_empty() {
      tallest = @sites[Int(order)].terrain.tallest(untried)
      untried = untried.without(tallest)
      has_improved = tallest.any(column => {
        @add(id, order, Job { work, column }) is some(added) and added[Int(order)] < to_beat
      })

      if has_improved { return }
    }
  }

  @frontier.close(id)
}

// Returns the costs of a job's result, or none if it isn't new.
fn Search.add<n>(edit self, parent: StateId, order: Order, job: Job) -> Costs? {
  edit site = @sites[Int(order)]
  robot = site.robot_after(@grid, job)
  own = @sketches[Int(order)]
  is_alike = own.envelope.allows(job.column, site.terrain.heights[job.column] + job.work.change)
    and site.keeps_climbable(@grid, job, robot)
  state_costs = try site.preview(@grid, job, robot, (terrain, climbable) => {
    _ = @store.add(State { planes: terrain.planes, robot }, parent) else return none
    sketch = if is_alike {
      own.estimate
    } else {
      @sketcher.estimate(@grid, job, terrain.heights, climbable)
    }

    costs(terrain.block_count, robot.is_cut_off(@grid), sketch)
  })

  @frontier.open(state_costs)
  state_costs
}

fn Search.jobs_from<n>(self, bare_site: StateId) -> List<Job> {
  var jobs = List<Job>(), id = bare_site
  while id != finished_structure {
    parent = @store.parent(id)
    jobs.push(job_between(@store.get(id), @store.get(parent)))
    id = parent
  }

  jobs
}

// The store keeps no moves, so this works one out from the states on either side of it.
fn job_between<n>(before: State<n>, after: State<n>) -> Job {
  // Adding or taking one block always changes a height's lowest bit.
  changed = before.planes[0].xor(after.planes[0])
  column = changed.first() else panic("a state differs from its parent in one column")
  is_placement = height_in(after.planes, column) > height_in(before.planes, column)
  Job { work: if is_placement { :place } else { :remove }, column }
}
