// Finds the results of a small site's states that the store doesn't have yet, and their costs. It
// only reads the store.
import ./board { Grid, of_word }
import ./frontier { Costs, costs }
import ./keys { Key, Packer, robot_of }
import ./queue { StateId }
import ./ramps { Sketch, Sketcher }
import ./store { Store }
import ./terrain { Job }
import ./word_site { Shape, WordSite, lanes }

// What stays the same for a whole search.
pub data Layout<k> { grid: Grid<1>, shape: Shape, packer: Packer<k> }

data Parent { site: WordSite, heights: [u8; 64], meets_ceiling: Bool, results_end: Size }

data Result<k> { key: Key<k>, hash: u64, guess: StateId, job: u8 }

inline fn unpack_job(code: u8) -> Job {
  Job { work: if code >= 64 { :remove } else { :place }, column: code % 64 }
}

pub type Expander<k> {
  sketcher: Sketcher<1>,
  sketch: Sketch<1>,
  parents: List<Parent> = [],
  results: List<Result<k>> = [],
  ranks: List<u32> = [],
}

pub fn Expander.new<k>(grid: Grid<1>) -> Expander<k> {
  Expander { sketcher: Sketcher<1>.new(), sketch: Sketch.blank(grid) }
}

// Lists the results of some states, and looks for them all at once.
pub simd fn Expander.start<k>(edit self, layout: Layout<k>, states: Store<k>, ids: [StateId]) {
  @parents.clear()
  @results.clear()
  for id in ids { @list_results(layout, states, states.key(id)) }
  for edit found in @results { found.guess = states.guess(found.hash) }
}

inline fn Expander.list_results<k>(edit self, layout: Layout<k>, states: Store<k>, key: Key<k>) {
  planes = layout.packer.planes(key)
  (site, heights) = (WordSite.new(layout.shape, planes), planes.heights())
  choices = site.choices(planes, robot_of(key))

  var jobs = [u8(0); 128], count = 0
  of_word(choices.placements).each(column => {
    jobs[count] = u8(column)
    count += 1
  })

  of_word(choices.removals).each(column => {
    jobs[count] = u8(64 + column)
    count += 1
  })

  for first in 0..count by lanes {
    var raised = [u64(0); lanes], lowered = [u64(0); lanes]
    for lane in 0..lanes {
      code = u64(jobs[first + lane])
      bit = u64(1) << (code % 64)
      (raised[lane], lowered[lane]) =
        (if code < 64 { bit } else { 0 }, if code < 64 { 0 } else { bit })
    }

    regions = site.regions_after(raised, lowered)
    for lane in 0..min(count - first, lanes) {
      job = unpack_job(jobs[first + lane])
      next = layout.packer.after(
        key,
        job,
        heights[job.column],
        layout.shape.robot_in(regions[lane], job),
      )
      hash = store.hash(next)
      states.prefetch(hash)
      @results.push(Result { key: next, hash, guess: 0, job: jobs[first + lane] })
    }
  }

  @parents.push(Parent {
    site,
    heights,
    meets_ceiling: choices.meets_ceiling,
    results_end: @results.size,
  })
}

pub inline fn Expander.meets_ceiling<k>(self, index: Int) -> Bool { @parents[index].meets_ceiling }

// Puts in order the results of one of those states that may be new. That's the same order as on a
// large site: placements on the sketch, removals, and then other placements, each tallest first.
pub inline fn Expander.rank_results<k>(
  edit self,
  layout: Layout<k>,
  states: Store<k>,
  index: Int,
) -> Size {
  parent = @parents[index]
  first = if index > 0 { @parents[index - 1].results_end } else { 0 }
  var count = 0
  @ranks.grow_to(parent.results_end - first, 0)
  for at in first..parent.results_end {
    @ranks[count] = u32(at)
    count += Int(not states.confirms(@results[at].guess, @results[at].key))
  }

  if count == 0 { return 0 }
  @sketcher.update(layout.grid, edit @sketch, parent.heights, of_word(parent.site.climbable()))
  for i in 0..count {
    job = unpack_job(@results[@ranks[i]].job)
    group = if job.work is :remove { 1 } else if @sketch.columns.has(job.column) { 0 } else { 2 }

    // Within a group, the results are already in the order of their columns.
    var rank = u32((group << 28) | ((255 - Int(parent.heights[job.column])) << 20)) | @ranks[i]
    for j in 0..i {
      (@ranks[j], rank) = (min(@ranks[j], rank), max(@ranks[j], rank))
    }

    @ranks[i] = rank
  }

  count
}

// Returns the key and the costs of the result with a given rank.
pub inline fn Expander.result<k>(
  edit self,
  layout: Layout<k>,
  index: Int,
  rank: Int,
) -> (Key<k>, Costs) {
  (parent, found) = (@parents[index], @results[@ranks[rank] % (1 << 20)])
  job = unpack_job(found.job)
  climbable = of_word(parent.site.climbable_after(job))
  height = u8(parent.heights[job.column] + job.work.change)
  is_alike = (climbable == @sketch.envelope.climbable) & @sketch.envelope.allows(job.column, height)
  ramps = if is_alike {
    @sketch.estimate
  } else {
    var heights = copy parent.heights
    for column in 0..64 {
      heights[column] = if column == job.column { height } else { heights[column] }
    }

    @sketcher.estimate(layout.grid, job, heights, climbable)
  }

  block_count = parent.heights.sum(blocks => Int(blocks)) + job.work.change
  (found.key, costs(block_count, robot_of(found.key).is_cut_off(layout.grid), ramps))
}
