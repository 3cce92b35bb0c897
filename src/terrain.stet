// The height of every column, and bitboards of the heights and of the slopes between them. Placing
// or removing a block flips only a few of their bits.
import ./bits { have_all }
import ./board { Board, Extent, Gates, Grid, WordSet, adds_only_steps }
import ./ground { Floor, Ground }
import ./scene { Column }

pub const max_planes = 8

pub type PlaneCount = Int where 1 <= it <= max_planes

// Plane k has bit k of each height.
type Planes<n> = [Board<n>; max_planes]

pub table Work | change: Int {
  place        | 1
  remove       | -1
}

// One placement or removal. The robot may do it from any neighbor of the proper height, since it
// can walk between those across the column.
pub data Job { work: Work, column: Column }

pub spec fn Job.change_at(self, column: Int) -> Int {
  if column == @column { @work.change } else { 0 }
}

pub inline fn Job.undone(self) -> Job {
  Job { work: if @work is :place { :remove } else { :place }, column: @column }
}

// Sorts the pairs of neighbors along one axis by the rise from the earlier to the later, with a bit
// at the earlier one. As a rise goes from -2 to 2, each block flips the next of these in turn.
type Slopes<n> = [Board<n>; 5]

const no_cliff_down = 0  // the rise is at least -1
const not_down = 1       // at least 0
const up = 2             // at least 1
const no_cliff_up = 3    // at most 1
const ignored = 4        // takes the flips that don't matter, which is quicker than a branch

pub type Terrain<n> {
  pub readonly heights: List<u8>,
  pub readonly gap: Int,  // in blocks, from the start
  plane_count: PlaneCount,
  boards: Planes<n> = [Board<n>.empty(); max_planes],
  east: Slopes<n>,
  south: Slopes<n>,
  pub readonly floor: ProofOnly<Floor>,
}
  claim @heights.size == 64 * n and @floor.size <= 64 * n
  claim every column: Int {
    sorts(@east, column, @floor.has_east(column), rise_in(@heights, column, 1))
  }
  claim every column: Int {
    sorts(@south, column, @floor.has_south(column), rise_in(@heights, column, @floor.width))
  }

spec fn sorts<n>(slopes: Slopes<n>, column: Int, is_pair: Bool, rise: Int) -> Bool {
  slopes[no_cliff_down].holds(column) == (is_pair and rise >= -1)
    and slopes[not_down].holds(column) == (is_pair and rise >= 0)
    and slopes[up].holds(column) == (is_pair and rise >= 1)
    and slopes[no_cliff_up].holds(column) == (is_pair and rise <= 1)
}

spec fn rise_in(heights: [u8], column: Int, distance: Int) -> Int {
  Int(heights.get(column + distance) else 0) - Int(heights.get(column) else 0)
}

pub spec fn Terrain.ground<n>(self) -> Ground {
  claim result.floor == @floor and result.heights.size == @heights.size
  claim every column: Int { result.height(column) == (@heights.get(column) else 0) }

  Ground { floor: @floor, heights: @heights.map(height => Int(height)) }
}

pub fn Terrain.new<n>(grid: Grid<n>, heights: [u8], plane_count: PlaneCount) -> Terrain<n> {
  proved require heights.size == grid.floor().size
  claim result.floor == grid.floor() and result.heights[..heights.size] == heights

  var boards = [Board<n>.empty(); max_planes]
  var east = [Board<n>.empty(); 5], south = [Board<n>.empty(); 5]
  for column, height in heights {
    invariant every other: Int {
      sorts(
        east,
        other,
        other < column and grid.floor().has_east(other),
        rise_in(heights, other, 1),
      )
    }

    invariant every other: Int {
      sorts(
        south,
        other,
        other < column and grid.floor().has_south(other),
        rise_in(heights, other, grid.width),
      )
    }

    for k in 0..plane_count {
      if (height >> k) & 1 == 1 { boards[k].add(column) }
    }

    [_, _, to_east, to_south] = grid.neighbors[column]
    if to_east != column { add_slope(edit east, column, Int(heights[to_east]) - height) }
    if to_south != column {
      add_slope(edit south, column, Int(heights[to_south]) - height)
    }
  }

  var padded = copy heights
  padded.grow_to(64 * n, 0)
  Terrain {
    heights: padded,
    gap: grid.gap(heights),
    plane_count,
    boards,
    east,
    south,
    floor: proof_only(grid.floor()),
  }
}

inline fn add_slope<n>(edit slopes: Slopes<n>, earlier: Column, rise: Int) {
  claim if sorts(old slopes, earlier, false, 0) { sorts(slopes, earlier, true, rise) }
  claim every k in 0..ignored {
    every other: Int {
      other == earlier or slopes[k].holds(other) == (old slopes)[k].holds(other)
    }
  }

  if rise >= -1 { slopes[no_cliff_down].add(earlier) }
  if rise >= 0 { slopes[not_down].add(earlier) }
  if rise >= 1 { slopes[up].add(earlier) }
  if rise <= 1 { slopes[no_cliff_up].add(earlier) }
}

pub inline fn Terrain.apply<n>(edit self, grid: Grid<n>, job: Job) {
  proved require grid.floor() == @floor
  claim @floor == old @floor and job.column < @floor.size
  claim every other, height in @heights {
    height == (old @heights)[other] + if other == job.column { job.work.change } else { 0 }
  }

  column = job.column
  (before, after) = (@heights[column], u8(@heights[column] + job.work.change))
  lower = Int(min(before, after))

  // Each slope is flipped by the greater of its rises before and after.
  [north, west, east, south] = grid.neighbors[column]
  flip_slope(edit @south, north, north != column, lower + 1 - @heights[north])
  flip_slope(edit @east, west, west != column, lower + 1 - @heights[west])
  flip_slope(edit @east, column, east != column, @heights[east] - lower)
  flip_slope(edit @south, column, south != column, @heights[south] - lower)

  for k in 0..(before ^ after).bit_width() { @boards[k].flip(column) }
  @heights[column] = after
  @gap += grid.gap_change(column, before, job.work.change)
}

inline fn flip_slope<n>(edit slopes: Slopes<n>, earlier: Column, is_on_site: Bool, rise: Int) {
  claim every k in 0..ignored {
    every column: Int {
      (slopes[k].holds(column) != (old slopes)[k].holds(column))
        == (is_on_site and column == earlier and k == rise + 1)
    }
  }

  slopes[if is_on_site & (-1 <= rise) & (rise <= 2) { rise + 1 } else { ignored }].flip(earlier)
}

pub inline fn Terrain.planes<n>(self) -> [Board<n>] { @boards[..@plane_count] }

pub inline fn Terrain.at_ceiling<n>(self) -> Board<n> {
  var columns = @boards[0]
  for k in 1..@plane_count { columns = columns.within(@boards[k]) }
  columns
}

// Returns the tallest of these columns, with all that tie.
pub inline fn Terrain.tallest<n>(self, columns: Board<n>) -> Board<n> {
  var best = columns
  for k in reverse 0..@plane_count {
    taller = best.within(@boards[k])
    if not taller.is_empty() { best = taller }
  }

  best
}

// Floods to where the robot can walk.
pub simd fn Terrain.walk<n>(
  self,
  grid: Grid<n>,
  edit reached: Board<n>,
  from: WordSet,
  extent: Extent,
) {
  proved require grid.floor() == @floor and @ground().leaks_only_from(reached.words, from)
  claim have_all(reached.words, (old reached).words)
  claim adds_only_steps(@ground(), (old reached).words, reached.words)
  claim @ground().encloses(reached.words)
    or (extent is :until_supply and reached.holds(grid.supply))

  grid.flood(edit reached, from, extent, i => @steps_in(i))
}

inline fn Terrain.steps_in<n>(self, word: Int) -> Gates {
  require 0 <= word < n
  claim result.are_steps(@ground(), word)

  across = @east[no_cliff_up].words[word] & @east[no_cliff_down].words[word]
  down = @south[no_cliff_up].words[word] & @south[no_cliff_down].words[word]

  Gates { east: across, west: across, south: down, north: down }
}

// Floods to where the robot could get to if it could drop any distance. From the supply point,
// those columns can be taken down with no scaffolding, since it can cut down what it would drop
// from.
pub simd fn Terrain.climb<n>(self, grid: Grid<n>, edit reached: Board<n>, from: WordSet) {
  grid.flood(edit reached, from, :everywhere, i => Gates {
    east: @east[no_cliff_up].words[i],
    west: @east[no_cliff_down].words[i],
    south: @south[no_cliff_up].words[i],
    north: @south[no_cliff_down].words[i],
  })
}

// A region has each column that's level with one of its own, or one higher. So these two need only
// ask whether a column has such a neighbor at all.

// Returns the region's columns that are level with a neighbor, other than the supply point.
pub inline fn Terrain.placements<n>(self, grid: Grid<n>, region: Board<n>) -> Board<n> {
  proved require grid.floor() == @floor
  claim every column: Int {
    if region.holds(column) and column != grid.supply and @ground().has_stand(:place, column) {
      result.holds(column)
    }
  }

  across = @east[not_down].without(@east[up])
  down = @south[not_down].without(@south[up])
  var columns =
    across.union(down).union(across.later(1)).union(down.later(grid.width)).within(region)
  columns.remove(grid.supply)
  columns
}

// Returns the region's columns that are one higher than a neighbor.
pub inline fn Terrain.removals<n>(self, grid: Grid<n>, region: Board<n>) -> Board<n> {
  proved require grid.floor() == @floor
  claim every column: Int {
    if region.holds(column) and @ground().has_stand(:remove, column) { result.holds(column) }
  }

  @east[no_cliff_down].without(@east[not_down])
    .union(@south[no_cliff_down].without(@south[not_down]))
    .union(@east[up].within(@east[no_cliff_up]).later(1))
    .union(@south[up].within(@south[no_cliff_up]).later(grid.width))
    .within(region)
}
