// Finds the results of a small site's states that the store doesn't have yet, and their costs. It
// only reads the store.
import cpu/simd512
import ./board { Grid, of_word }
import ./frontier { Costs, costs }
import ./keys { Key, Packer, robot_of }
import ./queue { StateId }
import ./quick_sketch { quick_sketch }
import ./ramps { Estimate, Sketch, Sketcher }
import ./store { Store }
import ./terrain { Job, PlaneCount, Work }
import ./word_site { JobCode, Planes, Shape, WordSite, code_of, job_of, no_job }

// What stays the same for a whole search.
pub data Layout<k> { grid: Grid<1>, shape: Shape, packer: Packer<k> }

data Parent {
  site: WordSite,
  planes: Planes,
  heights: [u8; 64],
  meets_ceiling: Bool,
  candidates_end: Size,
}

// A result that may be in the store.
data Candidate<k> { key: Key<k>, hash: u64, guess: StateId, job: JobCode }

// A result that wasn't found there.
pub data Result<k> { key: Key<k>, hash: u64, costs: Costs }

// How many jobs are flooded at once. A state has many, but few have new results.
const all_lanes = 16
const new_lanes = 8

// Each column may be raised or lowered, and there's room for a whole row after the last job.
const max_jobs = 128 + all_lanes

pub type Expander<k> {
  pub readonly sketcher: Sketcher<1>,
  sketch: Sketch<1>,
  parents: List<Parent> = [],
  candidates: List<Candidate<k>> = [],

  // Of the state whose results were last ranked. It's at place 0 itself, and the results that may
  // be new follow it.
  settled: Estimate? = none,  // its estimate, if nothing in the way is low enough for a ramp
  gap: Int = 0,
  jobs: [JobCode; max_jobs] = [no_job; max_jobs],
  climbable: [u64; max_jobs] = [0; max_jobs],
  unknown: [u16; max_jobs] = [0; max_jobs],  // the index of each one's candidate
  ranks: [u32; max_jobs] = [0; max_jobs],    // in order, with a place in the low byte of each
}

pub fn Expander.new<k>(plane_count: PlaneCount) -> Expander<k> {
  Expander { sketcher: Sketcher<1>.new(), sketch: Sketch<1>.blank(plane_count) }
}

// Lists the results of some states, and looks for them all at once.
pub simd fn Expander.start<k>(edit self, layout: Layout<k>, states: Store<k>, ids: [StateId]) {
  @parents.clear()
  @candidates.clear()
  for id in ids { states.prefetch_key(id) }
  for id in ids { @list_candidates(layout, states, states.key(id)) }
  for edit candidate in @candidates { candidate.guess = states.guess(candidate.hash) }
}

inline fn Expander.list_candidates<k>(edit self, layout: Layout<k>, states: Store<k>, key: Key<k>) {
  planes = layout.packer.planes(key)
  (site, heights) = (WordSite.new(layout.shape, planes), planes.heights())
  choices = site.choices(planes, robot_of(key))
  removals = choices.removals & layout.grid.above_kept(heights).words[0]

  var jobs = [no_job; max_jobs], count = 0
  for (work, columns) in [(Work.place, choices.placements), (Work.remove, removals)] {
    var rest = columns
    while rest != 0 {
      jobs[count] = code_of(Job { work, column: rest.trailing_zeros() })
      (count, rest) = (count + 1, rest & (rest - 1))
    }
  }

  for first in 0..count by all_lanes {
    regions = site.flood_after<all_lanes>(jobs[first..first + all_lanes], :region)
    for lane in 0..min(count - first, all_lanes) {
      job = job_of(jobs[first + lane])
      next = layout.packer.after(
        key,
        job,
        heights[job.column],
        layout.shape.robot_in(regions[lane], job),
      )
      hash = store.hash(next)
      states.prefetch(hash)
      @candidates.push(Candidate { key: next, hash, guess: 0, job: jobs[first + lane] })
    }
  }

  @parents.push(Parent {
    site,
    planes,
    heights,
    meets_ceiling: choices.meets_ceiling,
    candidates_end: @candidates.size,
  })
}

pub inline fn Expander.meets_ceiling<k>(self, index: Int) -> Bool { @parents[index].meets_ceiling }

// Puts in order the results of one of those states that may be new, and returns how many there are.
// That's the same order as on a large site: placements on the sketch, removals, and then other
// placements, each tallest first.
pub inline fn Expander.rank_results<k>(
  edit self,
  layout: Layout<k>,
  states: Store<k>,
  index: Int,
) -> Size {
  simd512.enable()
  parent = @parents[index]
  first = if index > 0 { @parents[index - 1].candidates_end } else { 0 }
  var end = 1
  for at, candidate in @candidates[first..parent.candidates_end] {
    (@unknown[end], @jobs[end]) = (u16(first + at), candidate.job)
    end += Int(not states.confirms(candidate.guess, candidate.key))
  }

  if end == 1 { return 0 }
  for place in 0..end by new_lanes {
    flooded = parent.site.flood_after<new_lanes>(@jobs[place..place + new_lanes], :climbable)
    @climbable[place..place + new_lanes].copy_from(flooded)
  }

  @gap = layout.grid.gap(parent.heights)
  quick = quick_sketch(layout.grid, layout.shape, parent.planes, @climbable[0])
  @settled = if quick is some(own) and own.columns == 0 { own.estimate } else { none }
  sketched = quick?.columns else {
    @sketcher.update(
      layout.grid,
      edit @sketch,
      parent.planes.boards()[..parent.planes.count],
      of_word(@climbable[0]),
    )
    @sketch.columns.words[0]
  }

  for place in 1..end {
    job = job_of(@jobs[place])
    group = if job.work is :remove { 1 } else { 2 * Int(not of_word(sketched).has(job.column)) }

    // Within a group, the places are already in the order of their columns.
    var rank = u32((group << 16) | ((255 - Int(parent.heights[job.column])) << 8) | place)
    for edit earlier in @ranks[..place - 1] {
      (earlier, rank) = (min(earlier, rank), max(earlier, rank))
    }

    @ranks[place - 1] = rank
  }

  end - 1
}

// Returns the result with a given rank.
pub inline fn Expander.result<k>(edit self, layout: Layout<k>, index: Int, rank: Int) -> Result<k> {
  place = @ranks[rank] % 256
  (candidate, climbable) = (@candidates[@unknown[place]], @climbable[place])
  job = job_of(candidate.job)

  // Where no ramp is even tried, the heights of the climbable columns don't matter.
  is_alike = (climbable == @climbable[0]) & of_word(climbable).has(job.column)
  ramps =
    (if is_alike { @settled } else { none }) else @estimate_after(layout, index, job, climbable)
  is_cut_off = robot_of(candidate.key).is_cut_off(layout.grid)
  height = @parents[index].heights[job.column]
  Result {
    key: candidate.key,
    hash: candidate.hash,
    costs: costs(
      @gap + layout.grid.gap_change(job.column, height, job.work.change),
      is_cut_off,
      ramps,
    ),
  }
}

inline fn Expander.estimate_after<k>(
  edit self,
  layout: Layout<k>,
  index: Int,
  job: Job,
  climbable: u64,
) -> Estimate {
  planes = @parents[index].planes.after(job)
  quick_sketch(layout.grid, layout.shape, planes, climbable)?.estimate
    else @sketcher.estimate(layout.grid, job, planes.boards()[..planes.count], of_word(climbable))
}
