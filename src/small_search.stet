// The search, for a site of one word. There a state has few results, but there may be millions of
// states, and most of the results have been found before.
import cpu/simd512
import ./board { Grid }
import ./deadline { Deadline, OutOfTime }
import ./expander { Expander, Layout, Result }
import ./frontier { Frontier, Turn, costs }
import ./keys { Packer }
import ./lookahead { Lookahead, Ready }
import ./meter { Budget, Effort, OutOfWork }
import ./monitor { Monitor }
import ./queue { StateId, finished_structure }
import ./ramps { Sketch, Sketcher }
import ./scene { Scene }
import ./search { Attempt, Verdict, bytes_per_state }
import ./site { Site }
import ./store { Store }
import ./terrain { Job, PlaneCount }
import ./word_site { Shape }

type Search<k> {
  layout: Layout<k>,
  states: Store<k>,
  frontier: Frontier = Frontier.new(),
  expander: Expander<k>,
  monitor: Monitor,
  met_ceiling: Bool = false,
}

spec fn Search.has_queued_all<k>(self) -> Bool { @frontier.state_count == @states.states().size }

pub fn attempt<k>(
  scene: Scene,
  plane_count: PlaneCount,
  max_states: Size,
  edit monitor: Monitor,
  budget: Budget?,
) -> Attempt {
  claim if succeeds and result.verdict is :impossible {
    any Search<k>.run(ended) returned :impossible {
      ended.frontier.state_count == result.state_count and ended.met_ceiling == result.met_ceiling
    }
  }

  claim (fails OutOfTime) == (Deadline.check failed _)
  claim if fails OutOfWork(_) { budget is not none or (old monitor).meter.can_run_out() }
  claim if succeeds and result.verdict is :out_of_memory { result.state_count >= max_states }

  grid = Grid<1>.new(scene)
  var search = Search {
    layout: Layout {
      grid,
      shape: Shape.new(grid),
      packer: Packer<k>.new(scene.target, plane_count),
    },
    states: Store<k>.new(max_states + 2 * scene.target.size),
    expander: Expander<k>.new(plane_count),
    monitor: monitor.for_step(bytes_per_state(scene, plane_count), budget),
  }

  site = Site.new(grid, scene.target, plane_count)
  var sketcher = Sketcher<1>.new(), sketch = Sketch<1>.blank(plane_count)
  sketcher.update(grid, edit sketch, site.terrain.planes(), site.climbable)
  _ = search.states.add(keys.first<k>(site.robot), finished_structure)
  search.frontier.open(costs(site.terrain.gap, false, sketch.estimate))
  verdict = search.run(max_states) catch e {
    monitor.end_step(search.monitor, search.frontier.state_count)
    fail e
  }

  monitor.end_step(search.monitor, search.frontier.state_count)
  Attempt { verdict, state_count: search.frontier.state_count, met_ceiling: search.met_ceiling }
}

// Changing a rate can change plans (see Effort).
const effort_per_state: Effort = 180
const effort_per_turn: Effort = 200

// Passing over closed states can be most of a long search's time. A budget isn't charged for it,
// since that would change plans under --anyhow.
const effort_per_byte_scanned: Effort = 1

simd fn Search.run<k>(edit self, max_states: Size) -> Verdict {
  proved require @has_queued_all()
  claim (fails OutOfTime) == (Deadline.check failed _)
  claim if fails OutOfWork(_) { (old self).monitor.meter.can_run_out() }
  claim if succeeds and result is :impossible { @has_queued_all() and @frontier.is_exhausted() }
  claim if succeeds and result is :out_of_memory { @frontier.state_count >= max_states }

  simd512.enable()
  var lookahead = Lookahead<k>.new(), turn_count = 0
  while @frontier.next_turn() is some(turn) {
    // Only the start costs nothing, and only if the robot isn't cut off.
    if turn.cost == 0 { return :found(@jobs_from(turn.id)) }
    if @frontier.state_count >= max_states { return :out_of_memory }
    @monitor.pause_if_due(@frontier.state_count)
    @monitor.deadline.tick()
    turn_count += 1
    @monitor.meter.note(
      effort_per_state * @frontier.state_count
        + effort_per_turn * turn_count
        + @expander.sketcher.effort()
        + lookahead.effort,
      off_budget: effort_per_byte_scanned * lookahead.bytes_scanned,
    )
    ready = lookahead.find(turn.id)
    was_ready = ready is not none
    has_improved = if ready is some(found) { @expand_ready(turn, found) } else { @expand(turn) }
    if not has_improved { @frontier.close(turn.id) }
    lookahead.note_turn(@layout, @states, @frontier, was_ready, not has_improved, edit @monitor)
  }

  :impossible
}

// Stops at a result that's cheaper than the state itself. The state then stays open, so the rest
// are tried if that result leads nowhere. Returns whether it stopped.
inline fn Search.expand<k>(edit self, turn: Turn) -> Bool {
  proved require @has_queued_all()
  claim if succeeds { @has_queued_all() }
  claim fails == (Deadline.check failed _)
  claim @met_ceiling or not old @met_ceiling

  @expander.start(@layout, @states, [turn.id])
  @met_ceiling |= @expander.meets_ceiling(0)
  for rank in 0..@expander.rank_results(@layout, @states, 0) {
    if @improves(turn, @expander.result(@layout, 0, rank)) { return true }
  }

  false
}

// How many results ahead to fetch the table's slots.
const prefetch_distance = 32

inline fn Search.expand_ready<k>(edit self, turn: Turn, ready: Ready<k>) -> Bool {
  proved require @has_queued_all()
  claim if succeeds { @has_queued_all() }
  claim fails == (Deadline.check failed _)
  claim @met_ceiling == (old @met_ceiling or ready.meets_ceiling)

  @met_ceiling |= ready.meets_ceiling
  for i in 0..ready.count {
    if ready.results.get(i + prefetch_distance) is some(later) { @states.prefetch(later.hash) }
    if @improves(turn, ready.results[i]) { return true }
  }

  false
}

// Adds a result if it's new, and returns whether it's also cheaper than its parent.
inline fn Search.improves<k>(edit self, turn: Turn, found: Result<k>) -> Bool {
  proved require @has_queued_all()
  claim if succeeds { @has_queued_all() }
  claim fails == (Deadline.check failed _)

  if not @states.add(found.key, turn.id, () => @monitor.deadline.tick()) { return false }
  @frontier.open(found.costs)
  found.costs[Int(turn.order)] < turn.cost
}

// The store keeps no jobs, so this works each one out from the states on either side of it.
fn Search.jobs_from<k>(self, start: StateId) -> List<Job> {
  var jobs = List<Job>(), id = start
  while id != finished_structure {
    before = @layout.packer.planes(@states.key(id))
    id = @states.parent(id)
    after = @layout.packer.planes(@states.key(id))

    // Adding or taking one block always changes a height's lowest bit.
    column = (before.words[0] ^ after.words[0]).trailing_zeros()
    is_placement = after.heights()[column] > before.heights()[column]
    jobs.push(Job { work: if is_placement { :place } else { :remove }, column })
  }

  jobs
}
