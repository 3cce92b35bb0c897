// The height of every column, and bitboards of the heights and of the slopes between them. Placing
// or removing a block flips only a few of their bits.
import ./board { Board, Extent, Gates, Grid, WordSet }
import ./scene { Column }

const max_planes = 8

pub type PlaneCount = Int where 1 <= it <= max_planes

// Plane k has bit k of each height.
type Planes<n> = [Board<n>; max_planes]

pub table Work | change: Int {
  place        | 1
  remove       | -1
}

// One placement or removal. The robot may do it from any neighbor of the proper height, since it
// can walk between those across the column.
pub data Job { work: Work, column: Column }

pub inline fn Job.undone(self) -> Job {
  Job { work: if @work is :place { :remove } else { :place }, column: @column }
}

// Sorts the pairs of neighbors along one axis by the rise from the earlier to the later, with a bit
// at the earlier one. As a rise goes from -2 to 2, each block flips the next of these in turn.
type Slopes<n> = [Board<n>; 5]

const no_cliff_down = 0  // the rise is at least -1
const not_down = 1       // at least 0
const up = 2             // at least 1
const no_cliff_up = 3    // at most 1
const ignored = 4        // takes the flips that don't matter, which is quicker than a branch

pub type Terrain<n> {
  pub readonly heights: List<u8>,
  pub readonly block_count: Int = 0,
  plane_count: PlaneCount,
  boards: Planes<n> = [Board<n>.empty(); max_planes],
  east: Slopes<n>,
  south: Slopes<n>,
}

pub fn Terrain.new<n>(grid: Grid<n>, heights: [u8], plane_count: PlaneCount) -> Terrain<n> {
  var terrain = Terrain<n> {
    heights: List.filled(64 * n, 0),
    plane_count,
    east: [Board<n>.empty(); 5],
    south: [Board<n>.empty(); 5],
  }

  for column, height in heights {
    terrain.heights[column] = height
    terrain.block_count += height
    for k in 0..plane_count {
      if (height >> k) & 1 == 1 { terrain.boards[k].add(column) }
    }

    [_, _, east, south] = grid.neighbors[column]
    if east != column {
      add_slope(edit terrain.east, column, Int(heights[east]) - height)
    }

    if south != column {
      add_slope(edit terrain.south, column, Int(heights[south]) - height)
    }
  }

  terrain
}

inline fn add_slope<n>(edit slopes: Slopes<n>, earlier: Column, rise: Int) {
  if rise >= -1 { slopes[no_cliff_down].add(earlier) }
  if rise >= 0 { slopes[not_down].add(earlier) }
  if rise >= 1 { slopes[up].add(earlier) }
  if rise <= 1 { slopes[no_cliff_up].add(earlier) }
}

pub inline fn Terrain.apply<n>(edit self, grid: Grid<n>, job: Job) {
  column = job.column
  (before, after) = (@heights[column], u8(@heights[column] + job.work.change))
  lower = Int(min(before, after))

  // Each slope is flipped by the greater of its rises before and after.
  [north, west, east, south] = grid.neighbors[column]
  flip_slope(edit @south, north, north != column, lower + 1 - @heights[north])
  flip_slope(edit @east, west, west != column, lower + 1 - @heights[west])
  flip_slope(edit @east, column, east != column, @heights[east] - lower)
  flip_slope(edit @south, column, south != column, @heights[south] - lower)

  for k in 0..(before ^ after).bit_width() { @boards[k].flip(column) }
  @heights[column] = after
  @block_count += job.work.change
}

inline fn flip_slope<n>(edit slopes: Slopes<n>, earlier: Column, is_on_site: Bool, rise: Int) {
  slopes[if is_on_site & (-1 <= rise) & (rise <= 2) { rise + 1 } else { ignored }].flip(earlier)
}

pub inline fn Terrain.planes<n>(self) -> [Board<n>] { @boards[..@plane_count] }

pub inline fn Terrain.at_ceiling<n>(self) -> Board<n> {
  var columns = @boards[0]
  for k in 1..@plane_count { columns = columns.within(@boards[k]) }
  columns
}

// Returns the tallest of these columns, with all that tie.
pub inline fn Terrain.tallest<n>(self, columns: Board<n>) -> Board<n> {
  var best = columns
  for k in reverse 0..@plane_count {
    taller = best.within(@boards[k])
    if not taller.is_empty() { best = taller }
  }

  best
}

// Floods to where the robot can walk.
pub simd fn Terrain.walk<n>(
  self,
  grid: Grid<n>,
  edit reached: Board<n>,
  from: WordSet,
  extent: Extent,
) {
  grid.flood(edit reached, from, extent, i => {
    across = @east[no_cliff_up].words[i] & @east[no_cliff_down].words[i]
    down = @south[no_cliff_up].words[i] & @south[no_cliff_down].words[i]
    Gates { east: across, west: across, south: down, north: down }
  })
}

// Floods to where the robot could get to if it could drop any distance. From the supply point,
// those columns can be taken down with no scaffolding, since it can cut down what it would drop
// from.
pub simd fn Terrain.climb<n>(self, grid: Grid<n>, edit reached: Board<n>, from: WordSet) {
  grid.flood(edit reached, from, :everywhere, i => Gates {
    east: @east[no_cliff_up].words[i],
    west: @east[no_cliff_down].words[i],
    south: @south[no_cliff_up].words[i],
    north: @south[no_cliff_down].words[i],
  })
}

// A region has each column that's level with one of its own, or one higher. So these two need only
// ask whether a column has such a neighbor at all.

// Returns the region's columns that are level with a neighbor, other than the supply point.
pub inline fn Terrain.placements<n>(self, grid: Grid<n>, region: Board<n>) -> Board<n> {
  across = @east[not_down].without(@east[up])
  down = @south[not_down].without(@south[up])
  var columns =
    across.union(down).union(across.later(1)).union(down.later(grid.width)).within(region)
  columns.remove(grid.supply)
  columns
}

// Returns the region's columns that are one higher than a neighbor.
pub inline fn Terrain.removals<n>(self, grid: Grid<n>, region: Board<n>) -> Board<n> {
  @east[no_cliff_down].without(@east[not_down])
    .union(@south[no_cliff_down].without(@south[not_down]))
    .union(@east[up].within(@east[no_cliff_up]).later(1))
    .union(@south[up].within(@south[no_cliff_up]).later(grid.width))
    .within(region)
}
