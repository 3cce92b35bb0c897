// The search, for a site of more than one word. There a state has many results, and sketching them
// is most of the work.
import ./board { Grid }
import ./deadline { Deadline, OutOfTime }
import ./frontier { Costs, Frontier, Turn, costs }
import ./meter { Budget, Effort, OutOfWork }
import ./monitor { Monitor }
import ./queue { StateId, finished_structure }
import ./ramps { Estimate, Sketch, Sketcher }
import ./scene { Scene, max_side }
import ./search { Attempt, Verdict, bytes_per_state }
import ./site { Robot, Site }
import ./terrain { Job, PlaneCount }
import ./tree { Parent, Tree }

// The state that was last expanded in one order. The next is usually a job or two away.
data Cursor<n> { id: StateId = finished_structure, site: Site<n>, sketch: Sketch<n> }

type Search<n> {
  grid: Grid<n>,
  tree: Tree,
  frontier: Frontier = Frontier.new(),
  sketcher: Sketcher<n>,
  monitor: Monitor,
  effort: Effort = 0,  // apart from the sketcher's
  met_ceiling: Bool = false,
}

spec fn Search.has_queued_all<n>(self) -> Bool { @frontier.state_count == @tree.size() }

// Each different cost has a stack in its queue, which is charged as this many states. That matters
// on a large site, where a million states in a row can each have a new cost in both orders.
const states_per_cost = 4

pub const max_charge = 1 + 2 * states_per_cost

inline fn Search.charge<n>(self) -> Int {
  @frontier.state_count + states_per_cost * @frontier.cost_count()
}

// Changing a rate can change plans (see Effort).
const effort_per_result: Effort = 90
const effort_per_turn_and_word: Effort = 10

pub fn attempt<n>(
  scene: Scene,
  plane_count: PlaneCount,
  max_states: Size,
  edit monitor: Monitor,
  budget: Budget?,
) -> Attempt {
  claim if succeeds and result.verdict is :impossible {
    any Search<n>.run(ended) returned :impossible {
      ended.frontier.state_count == result.state_count and ended.met_ceiling == result.met_ceiling
    }
  }

  claim (fails OutOfTime) == (Deadline.check failed _)
  claim if fails OutOfWork(_) { budget is not none or (old monitor).meter.can_run_out() }
  claim if succeeds and result.verdict is :out_of_memory {
    max_charge * result.state_count >= max_states
  }

  grid = Grid<n>.new(scene)
  var start = Cursor {
    site: Site.new(grid, scene.target, plane_count),
    sketch: Sketch<n>.blank(plane_count),
  }

  var search = Search {
    grid,
    tree: Tree.new(scene.target.size, start.site.robot, max_states + 2 * scene.target.size),
    sketcher: Sketcher<n>.new(),
    monitor: monitor.for_step(bytes_per_state(scene, plane_count), budget),
  }

  verdict = {
    search.update_sketch(edit start)
    search.frontier.open(costs(start.site.terrain.gap, false, start.sketch.estimate))
    var cursors = [start, start]
    search.run(edit cursors, max_states)
  } catch e {
    monitor.end_step(search.monitor, search.frontier.state_count)
    fail e
  }

  monitor.end_step(search.monitor, search.frontier.state_count)
  Attempt { verdict, state_count: search.frontier.state_count, met_ceiling: search.met_ceiling }
}

simd fn Search.run<n>(edit self, edit cursors: [Cursor<n>; 2], max_states: Size) -> Verdict {
  proved require every cursor in cursors { cursor.site.is_on(@grid) }
  proved require @has_queued_all()
  claim (fails OutOfTime) == (Deadline.check failed _)
  claim if fails OutOfWork(_) { (old self).monitor.meter.can_run_out() }
  claim if succeeds and result is :impossible { @has_queued_all() and @frontier.is_exhausted() }
  claim if succeeds and result is :out_of_memory {
    max_charge * @frontier.state_count >= max_states
  }

  var jobs = List<Job>()
  while @frontier.next_turn() is some(turn) {
    edit cursor = cursors[Int(turn.order)]
    @tree.list_jobs_between(cursor.id, turn.id, edit jobs)
    for job in jobs { cursor.site.apply(@grid, job) }

    cursor.id = turn.id

    // Only the start costs nothing, and only if the robot isn't cut off.
    if turn.cost == 0 {
      @tree.list_jobs_between(turn.id, finished_structure, edit jobs)
      return :found(jobs)
    }

    if @charge() >= max_states { return :out_of_memory }
    @effort += effort_per_turn_and_word * n
    check(edit @monitor, @effort + @sketcher.effort())
    cursor.site.settle(@grid, @tree.robot(turn.id))
    @update_sketch(edit cursor)
    if not @expand(edit cursor, turn) { @frontier.close(turn.id) }
  }

  :impossible
}

inline fn Search.update_sketch<n>(edit self, edit cursor: Cursor<n>) {
  claim (fails OutOfTime) == (Deadline.check failed _)
  claim if fails OutOfWork(_) { (old self).monitor.meter.can_run_out() }
  claim @monitor.meter.can_run_out() == (old self).monitor.meter.can_run_out()

  site = cursor.site
  @sketcher.update(
    @grid,
    edit cursor.sketch,
    site.terrain.planes(),
    site.climbable,
    sketching => check(edit @monitor, @effort + sketching),
  )
}

inline fn Search.estimate_after<n>(
  edit self,
  edit site: Site<n>,
  job: Job,
  robot: Robot,
) -> Estimate {
  proved require site.is_on(@grid)
  claim site.is_on(@grid)
  claim (fails OutOfTime) == (Deadline.check failed _)
  claim if fails OutOfWork(_) { (old self).monitor.meter.can_run_out() }
  claim @monitor.meter.can_run_out() == (old self).monitor.meter.can_run_out()

  site.preview(@grid, job, robot, (terrain, climbable) => {
    @sketcher.estimate(
      @grid,
      job,
      terrain.planes(),
      climbable,
      sketching => check(edit @monitor, @effort + sketching),
    )
  })
}

inline fn check(edit monitor: Monitor, spent: Effort) {
  monitor.deadline.check()
  monitor.meter.note_in_full(spent)
}

// How many columns ahead to fetch the table's slots.
const prefetch_distance = 16

// Tries the likeliest work first, and stops at a result that's cheaper than the state itself. The
// state then stays open, so the rest are tried if that result leads nowhere. Returns whether it
// stopped.
inline fn Search.expand<n>(edit self, edit cursor: Cursor<n>, turn: Turn) -> Bool {
  proved require cursor.site.is_on(@grid) and cursor.site.is_settled() and @has_queued_all()
  claim cursor.site.is_on(@grid) and @grid.floor() == (old @grid).floor()
  claim if succeeds { @has_queued_all() }
  claim (fails OutOfTime) == (Deadline.check failed _)
  claim if fails OutOfWork(_) { (old self).monitor.meter.can_run_out() }
  claim @monitor.meter.can_run_out() == (old self).monitor.meter.can_run_out()
  claim @met_ceiling == (old @met_ceiling or (old cursor).site.choices(old @grid).meets_ceiling)

  choices = cursor.site.choices(@grid)
  @met_ceiling |= choices.meets_ceiling
  parent = @tree.as_parent(turn.id)
  slack = cursor.sketch.envelope.slack(cursor.site.terrain.planes())
  for (work, columns) in choices.in_order(cursor.sketch.columns) {
    invariant cursor.site.is_on(@grid) and @has_queued_all()

    var untried = columns
    in_envelope = if work is :place { slack.up } else { slack.down }
    while not untried.is_empty() {
      invariant cursor.site.is_on(@grid) and @has_queued_all()

      @monitor.pause_if_due(@charge())
      tallest = cursor.site.terrain.tallest(untried)
      untried = untried.without(tallest)
      has_improved = tallest.any(column => {
        ahead = (column + prefetch_distance) % (max_side * max_side)
        @tree.prefetch(parent, Job { work, column: ahead }, cursor.site.robot)
        @add(edit cursor, parent, Job { work, column }, in_envelope.has(column)) is some(added)
          and added[Int(turn.order)] < turn.cost
      })

      if has_improved { return true }
    }
  }

  false
}

// Returns the costs of a job's result, or none if it isn't new.
inline fn Search.add<n>(
  edit self,
  edit cursor: Cursor<n>,
  parent: Parent,
  job: Job,
  is_in_envelope: Bool,
) -> Costs? {
  proved require cursor.site.is_on(@grid) and @has_queued_all()
  claim cursor.site.is_on(@grid)
  claim if succeeds { @has_queued_all() }
  claim (fails OutOfTime) == (Deadline.check failed _)
  claim if fails OutOfWork(_) { (old self).monitor.meter.can_run_out() }
  claim @monitor.meter.can_run_out() == (old self).monitor.meter.can_run_out()

  @monitor.deadline.tick()
  @effort += effort_per_result
  edit site = cursor.site
  robot = site.robot_after(@grid, job)
  if not @tree.add(parent, job, robot, () => @monitor.deadline.tick()) { return none }

  ramps = if is_in_envelope and site.keeps_climbable(@grid, job, robot) {
    cursor.sketch.estimate
  } else {
    @estimate_after(edit site, job, robot)
  }

  gap_change = @grid.gap_change(job.column, site.terrain.heights[job.column], job.work.change)
  added = costs(site.terrain.gap + gap_change, robot.is_cut_off(@grid), ramps)
  @frontier.open(added)
  added
}
