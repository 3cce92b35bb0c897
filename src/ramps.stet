// Sketches the ramps that it would take to climb every column that's higher than at the start. The
// sketch only steers the search, so a poor one costs time or scaffolding, but can't make a plan
// wrong or hide one.
//
// A state's results differ from it in one block, so most of their stages, and often their whole
// sketches, have been worked out before. Each is cached with the envelope in which it holds.
import ./board { Board, Grid }
import ./meter { Effort, spend_freely }
import ./cache { Cache }
import ./envelope { Envelope }
import ./stage { Chooser, Stage }
import ./terrain { Job, PlaneCount }

pub data Estimate {
  blocks: Int = 0,            // in all of the ramps
  first_blocks: Int? = none,  // in the first ramp, or none if no ramp was sketched
  out_of_reach: Int = 0,      // the number of those columns that can't be climbed without a ramp
}

pub type Sketch<n> {
  pub readonly estimate: Estimate = Estimate {},
  pub readonly columns: Board<n> = Board<n>.empty(),  // where the ramps go
  pub readonly envelope: Envelope<n>,
}

pub fn Sketch.blank<n>(plane_count: PlaneCount) -> Sketch<n> {
  Sketch { envelope: Envelope<n>.new(plane_count) }
}

// The most that the caches hold, for each word of a board up to 16. What they miss is counted as
// work, so changing these can change plans.
const stages_per_word = 256
const sketches_per_word = 64

type Drafter<n> {
  chooser: Chooser<n>,
  stages: Cache<Stage<n>>,
  stage_count: Int = 0,
  fresh_stage_count: Int = 0,

  // The site as the sketch has left it so far.
  planes: List<Board<n>> = [],
  climbable: Board<n> = Board<n>.empty(),
}

pub type Sketcher<n> { drafter: Drafter<n>, results: Cache<Sketch<n>> }

pub fn Sketcher.new<n>() -> Sketcher<n> {
  Sketcher {
    drafter: Drafter { chooser: Chooser<n>.new(), stages: Cache.new(stages_per_word * min(n, 16)) },
    results: Cache.new(sketches_per_word * min(n, 16)),
  }
}

// Returns how many stages it has had to work out, because they weren't cached.
pub inline fn Sketcher.fresh_stage_count<n>(self) -> Int { @drafter.fresh_stage_count }

// Returns what all of its sketches have taken so far.
pub inline fn Sketcher.effort<n>(self) -> Effort { @drafter.effort() }

// Every stage is looked up and added to its sketch, and a fresh one is also worked out, which takes
// several passes over the board. Changing a rate can change plans (see Effort).
const effort_per_stage: Effort = 60
const effort_per_stage_and_word: Effort = 4
const effort_per_fresh_stage_and_word: Effort = 40

inline fn Drafter.effort<n>(self) -> Effort {
  (effort_per_stage + effort_per_stage_and_word * n) * @stage_count
    + effort_per_fresh_stage_and_word * n * @fresh_stage_count
    + @chooser.effort()
}

// Makes a sketch that of a terrain, unless it already is.
//
// A large site's sketch can take seconds, so `check` is given the effort so far before each stage
// that isn't cached. If it fails, the sketch is left half drawn, and neither it nor the Sketcher
// can be used again.
pub simd fn Sketcher.update<n, E>(
  edit self,
  grid: Grid<n>,
  edit sketch: Sketch<n>,
  planes: [Board<n>],
  climbable: Board<n>,
  check: fn(Effort) fails E = spend_freely,
) {
  if not sketch.envelope.covers(planes, climbable) {
    @drafter.draw(grid, edit sketch, none, planes, climbable, check)
  }
}

// Estimates the ramps for a job's result. It's cached under that job, for the next state that's
// alike. `check` is as above.
pub simd fn Sketcher.estimate<n, E>(
  edit self,
  grid: Grid<n>,
  job: Job,
  planes: [Board<n>],
  climbable: Board<n>,
  check: fn(Effort) fails E = spend_freely,
) -> Estimate {
  key = cache_key(climbable.hash(), job, true)
  if @results.find(key, sketch => sketch.envelope.covers(planes, climbable)) is some(index) {
    return @results.at(index).estimate
  }

  index = @results.add(() => Sketch<n>.blank(planes.size))
  @results.give_key(index, key)
  edit sketch = @results.at(index)
  @drafter.draw(grid, edit sketch, job, planes, climbable, check)
  sketch.estimate
}

inline fn cache_key(climbable_hash: u64, job: Job?, is_first: Bool) -> u32 {
  label = if job is some(done) { 2 * done.column + Int(done.work) + 1 } else { 0 }
  u32(((climbable_hash +% u64(2 * label + Int(is_first))) *% 0x9e37_79b9_7f4a_7c15) >> 32)
}

// Adds one ramp at a time. Later ones can use the earlier ones, and the columns that those lead to.
simd fn Drafter.draw<n, E>(
  edit self,
  grid: Grid<n>,
  edit sketch: Sketch<n>,
  job: Job?,
  planes: [Board<n>],
  climbable: Board<n>,
  check: fn(Effort) fails E,
) {
  @planes.clear()
  @planes.extend(planes)
  @climbable = climbable
  sketch.envelope.reset(climbable, planes)
  wanted = grid.wanted(planes).without(climbable)
  sketch.estimate = Estimate { out_of_reach: wanted.count() }
  sketch.columns = Board.empty()
  var climbable_hash = climbable.hash()
  while not wanted.without(@climbable).is_empty() {
    is_first = sketch.estimate.first_blocks is none
    index = @next_stage(grid, job, climbable_hash, is_first, check)

    // A stage sees the earlier ramps, and not the heights that were under them.
    stage = @stages.at(index)
    sketch.envelope.narrow(stage.envelope, except: sketch.columns)
    sketch.estimate.blocks += stage.blocks
    if not stage.has_ramp { break }

    if is_first { sketch.estimate.first_blocks = stage.blocks }
    sketch.columns = sketch.columns.union(stage.columns)
    (@climbable, climbable_hash) = (stage.climbable, stage.climbable_hash)
    for k, edit plane in @planes { plane = stage.columns.choose(stage.heights[k], plane) }
  }
}

// Many stages can have the same climbable columns, so each is also kept under the job that needed
// it.
inline fn Drafter.next_stage<n, E>(
  edit self,
  grid: Grid<n>,
  job: Job?,
  climbable_hash: u64,
  is_first: Bool,
  check: fn(Effort) fails E,
) -> u16 {
  @stage_count += 1
  keys = [cache_key(climbable_hash, job, is_first), cache_key(climbable_hash, none, is_first)]
  for key in keys {
    found = @stages.find(
      key,
      stage => stage.is_first == is_first and stage.envelope.covers(@planes, @climbable),
    )
    if found is some(index) { return index }
  }

  check(@effort())
  @fresh_stage_count += 1
  index = @stages.add(() => Stage<n>.blank(@planes.size))
  @chooser.choose(grid, @planes, @climbable, is_first, edit @stages.at(index))
  if job is not none { @stages.give_key(index, keys[0]) }
  @stages.give_key(index, keys[1])
  index
}
