// The sketch of a small site, in the common case that each of its ramps is a single block. That
// takes a few word operations, which is less than looking it up.
import ./beam { beam_width }
import ./board { Grid }
import ./ramps { Estimate }
import ./terrain { Job }
import ./word_site { Planes, Shape, WordSite }

pub data QuickSketch { estimate: Estimate, columns: u64 }

// Returns what a Sketcher would, or none if it takes one to tell.
pub inline fn quick_sketch(
  grid: Grid<1>,
  shape: Shape,
  start: Planes,
  start_climbable: u64,
) -> QuickSketch? {
  var planes = start, climbable = start_climbable, columns: u64 = 0, ramp_count = 0
  var left = grid.columns.words[0] & ~climbable
  if left & ~grid.wanted(start.boards()[..start.count]).words[0] != 0 { return none }
  out_of_reach = left.count_ones()
  while left != 0 {
    (goals, top) = planes.lowest(shape.around(climbable) & left)

    // A ramp, its footing and the way up to that take a climbable column for each level.
    if top > climbable.count_ones() { break }
    (column, after) = try one_block_ramp(grid, WordSite.new(shape, planes), goals, top, climbable)
    planes = planes.after(Job { work: :place, column })
    (climbable, left, columns, ramp_count) =
      (after, left & ~after, columns | (u64(1) << column), ramp_count + 1)
  }

  var blocks = ramp_count
  while left != 0 {
    (tied, height) = planes.lowest(left)
    blocks += tied.count_ones() * (height * (height - 1) / 2)
    left &= ~tied
  }

  first_blocks = if ramp_count > 0 { 1 } else { none }
  QuickSketch { estimate: Estimate { blocks, first_blocks, out_of_reach }, columns }
}

// Returns the best column for the block that walls nothing off, and what can then be climbed.
inline fn one_block_ramp(
  grid: Grid<1>,
  site: WordSite,
  goals: u64,
  top: Int,
  climbable: u64,
) -> (Int, u64)? {
  starts = site.one_block_starts(goals, climbable)
  if starts.count_ones() > beam_width { return none }

  var untried = starts & site.with_footing(climbable)
  while untried != 0 {
    var best = Int.max_value()
    board.of_word(untried).each(column => {
      goal = (site.shape.around(u64(1) << column) & goals).trailing_zeros()
      best = min(best, ((grid.distances[column] - (top - 1)).abs() << 16) | (goal << 8) | column)
    })

    column = best % 64
    after = site.climbable_after(Job { work: :place, column })
    if climbable & ~after == 0 { return (column, after) }
    untried &= ~(u64(1) << column)
  }

  none
}
