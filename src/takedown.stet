// Takes a structure down to its kept blocks in one pass: it removes the tallest block that it can,
// and builds a ramp when it has to. It never cuts the robot off or digs a ramp in, so it can get
// stuck where there's a way.
//
// The search's sketch supposes that whatever can be climbed can be taken down. Among kept blocks
// that's often false, and on a large site each such mistake costs the search millions of states.
import ./board { Board, Grid }
import ./deadline { Deadline, OutOfTime }
import ./meter { Effort, OutOfWork }
import ./monitor { Monitor }
import ./ramp_path { Piece, Survey }
import ./scene { Column, Scene }
import ./search
import ./site { Site }
import ./terrain { Job, max_planes }

// It's quick enough to treat every site as the largest.
const words = 64

// Changing a rate can change plans (see Effort).
const effort_per_job: Effort = 800

type Columns = Board<words>

type Takedown {
  grid: Grid<words>,
  site: Site<words>,
  monitor: Monitor,
  jobs: List<Job> = [],

  // A column gets another ramp only once it's lower than at its last, so the work has an end.
  ramped_at: Map<Column, u8> = Map(),

  // The height of the blocks that were last being removed, unless a ramp has been built since.
  layer: u8? = none,
}
  claim @site.is_on(@grid) and @site.is_settled()

// Returns the jobs in the order that takes it down, or none if it gets stuck or has too many.
pub fn jobs_for(scene: Scene, max_jobs: Size, edit monitor: Monitor) -> List<Job>? {
  claim (fails OutOfTime) == (Deadline.check failed _)
  claim if fails OutOfWork(_) { (old monitor).meter.can_run_out() }

  grid = Grid<words>.new(scene)
  var takedown = Takedown {
    grid,
    site: Site.new(grid, scene.target, max_planes),
    monitor: monitor.for_step(search.bytes_per_state(scene, max_planes)),
  }

  is_down = takedown.run(max_jobs) catch e {
    monitor.end_step(takedown.monitor, takedown.jobs.size + 1)
    fail e
  }

  monitor.end_step(takedown.monitor, takedown.jobs.size + 1)
  if is_down { takedown.jobs } else { none }
}

fn Takedown.run(edit self, max_jobs: Size) -> Bool {
  claim (fails OutOfTime) == (Deadline.check failed _)
  claim if fails OutOfWork(_) { (old self).monitor.meter.can_run_out() }

  while @site.terrain.gap > 0 {
    if not @advance() or @jobs.size > max_jobs { return false }
  }

  true
}

fn Takedown.height(self, column: Column) -> u8 { @site.terrain.heights[column] }

// Returns false if it's stuck.
fn Takedown.advance(edit self) -> Bool {
  claim (fails OutOfTime) == (Deadline.check failed _)

  @monitor.pause_if_due(@jobs.size)
  removals = @site.choices(@grid).removals
  unfinished = @grid.above_kept(@site.terrain.heights)
  blocked = unfinished.without(removals)

  // Before a layer goes, it's the best base for a ramp to whatever rises above it.
  if @site.terrain.tallest(removals).first() is some(next) and @layer != @height(next) {
    @layer = @height(next)
    if @build_ramp(@rising_above(@height(next)).within(blocked)) { return true }
  }

  // The way to an unfinished column is given up only as a last resort.
  @remove_tallest(removals, keeping: unfinished.within(@site.region))
    or @build_ramp(blocked)
    or @remove_tallest(removals, keeping: Board.empty())
}

// Returns the columns above a height that are beside one where the robot can stand at least that
// high.
fn Takedown.rising_above(self, height: u8) -> Columns {
  var high_ground = Columns.empty(), taller = Columns.empty()
  @site.region.each(column => high_ground.add_if(column, @height(column) >= height))
  @grid.around(high_ground).each(column => taller.add_if(column, @height(column) > height))
  taller
}

// Removes the tallest block that leaves the robot able to walk to the columns that it's keeping.
fn Takedown.remove_tallest(edit self, removals: Columns, keeping: Columns) -> Bool {
  claim (fails OutOfTime) == (Deadline.check failed _)

  var untried = removals
  while @site.terrain.tallest(untried).first() is some(column) {
    if @try_job(Job { work: :remove, column }) {
      if keeping.without(@site.region).is_empty() { return true }
      @undo_to(@jobs.size - 1)
    }

    untried.remove(column)
  }

  false
}

// Builds a cheap ramp to any of the goals, and returns whether it found one.
fn Takedown.build_ramp(edit self, columns: Columns) -> Bool {
  claim (fails OutOfTime) == (Deadline.check failed _)

  var goals = List<Column>(), caps = List.filled(@site.terrain.heights.size, u8.max_value())
  columns.each(column => {
    if @ramped_at.get(column) is some(height) and height <= @height(column) { return }
    goals.push(column)
  })

  job_count = @jobs.size
  while ramp_path.cheapest(Survey { grid: @grid, site: @site, caps }, goals, edit @monitor)
      is some(ramp) {
    stuck = @raise(ramp) else {
      @ramped_at[ramp[0].column] = ramp[0].level
      @layer = none
      return true
    }

    // The ramp has walled off its own foot, so the next has to stay lower there.
    caps[stuck] = @height(stuck)
    @undo_to(job_count)
    @monitor.pause_if_due(job_count)
  }

  false
}

// Raises a ramp a layer at a time, each from its far end. Returns a column that it couldn't finish.
fn Takedown.raise(edit self, ramp: [Piece]) -> Column? {
  claim (fails OutOfTime) == (Deadline.check failed _)

  loop {
    left = ramp
      .filter(piece => @height(piece.column) < piece.level)
      .map(piece => piece.column)
      .sorted_by(column => @height(column))
    placements = @site.choices(@grid).placements
    if not left.any(column => placements.has(column) and @try_job(Job { work: :place, column })) {
      return left.first()
    }
  }
}

// Does one of the site's choices, unless it would cut the robot off.
fn Takedown.try_job(edit self, job: Job) -> Bool {
  claim (fails OutOfTime) == (Deadline.check failed _)

  @monitor.deadline.tick()
  @monitor.meter.add(effort_per_job)
  robot = @site.robot_after(@grid, job)
  if robot.is_cut_off(@grid) { return false }
  @site.apply(@grid, job)
  @site.settle(@grid, robot)
  @jobs.push(job)
  true
}

fn Takedown.undo_to(edit self, job_count: Size) {
  for job in reverse @jobs.split_off(job_count) { @site.apply(@grid, job.undone()) }
  @site.settle(@grid, @site.robot)
}
