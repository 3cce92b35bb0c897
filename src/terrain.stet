// The height of every column, as a few bitboards. Plane k has bit k of each height, so a handful of
// word operations compares all of the columns with their neighbors at once.
import ./board { Board, ByDirection, Direction, Grid }
import ./scene { Column }

const max_planes = 8

pub type PlaneCount = Int where 1 <= it <= max_planes

pub data Terrain<n> { plane_count: PlaneCount, planes: [Board<n>; max_planes] }

pub inline fn Terrain.flat<n>(plane_count: PlaneCount) -> Terrain<n> {
  Terrain { plane_count, planes: [Board<n>.empty(); max_planes] }
}

pub fn Terrain.new<n>(heights: [u8], plane_count: PlaneCount) -> Terrain<n> {
  var terrain = Terrain<n>.flat(plane_count)
  for column, height in heights { terrain.set_height(column, height) }
  terrain
}

// Returns the greatest height that the planes can hold.
pub inline fn Terrain.ceiling<n>(self) -> Int { (1 << @plane_count) - 1 }

pub inline fn Terrain.at_ceiling<n>(self) -> Board<n> {
  var columns = @planes[0]
  for k in 1..@plane_count { columns = columns.within(@planes[k]) }
  columns
}

pub inline fn Terrain.height<n>(self, column: Column) -> Int {
  var height = 0
  for k in 0..@plane_count { height |= Int(@planes[k].has(column)) << k }
  height
}

pub inline fn Terrain.set_height<n>(edit self, column: Column, height: Int) {
  require 0 <= height <= @ceiling()

  for k in 0..@plane_count { @planes[k].set(column, (height >> k) & 1 == 1) }
}

pub inline fn Terrain.block_count<n>(self) -> Int {
  var count = 0
  for k in 0..@plane_count { count += @planes[k].count() << k }
  count
}

// Returns the tallest of these columns, with all that tie.
pub inline fn Terrain.tallest<n>(self, columns: Board<n>) -> Board<n> {
  var best = columns
  for k in reverse 0..@plane_count {
    taller = best.within(@planes[k])
    if not taller.is_empty() { best = taller }
  }

  best
}

pub inline fn Terrain.lowest<n>(self, columns: Board<n>) -> Board<n> {
  var best = columns
  for k in reverse 0..@plane_count {
    lower = best.without(@planes[k])
    if not lower.is_empty() { best = lower }
  }

  best
}

// Sorts the columns by how far the robot would rise if it stepped onto them in one direction. A
// column that can't be entered in that direction is compared with the ground.
data Rise<n> { zero: Board<n>, one: Board<n>, minus_one: Board<n>, two_or_more: Board<n> }

// Subtracts each column's neighbor from it, a plane at a time.
inline fn Terrain.rise<n>(self, grid: Grid<n>, direction: Direction) -> Rise<n> {
  behind = grid.step(@planes[0], direction)
  odd = @planes[0].xor(behind)
  var borrow = behind.without(@planes[0]), any_high_bit = Board<n>.empty(), all_bits = odd
  for k in 1..@plane_count {
    subtracted = grid.step(@planes[k], direction)
    differs = @planes[k].xor(subtracted)
    bit = differs.xor(borrow)
    any_high_bit = any_high_bit.union(bit)
    all_bits = all_bits.within(bit)
    borrow = subtracted.without(@planes[k]).union(borrow.without(differs))
  }

  Rise {
    zero: grid.columns.without(odd.union(any_high_bit)),
    one: odd.without(any_high_bit.union(borrow)),
    minus_one: all_bits.within(borrow),
    two_or_more: any_high_bit.without(borrow),
  }
}

inline fn Terrain.select<n>(self, grid: Grid<n>, pick: fn(Rise<n>) -> Board<n>) -> ByDirection<n> {
  [
    pick(@rise(grid, :north)),
    pick(@rise(grid, :west)),
    pick(@rise(grid, :east)),
    pick(@rise(grid, :south)),
  ]
}

// Returns where the robot can walk to.
pub simd fn Terrain.walkable<n>(self, grid: Grid<n>, start: Column) -> Board<n> {
  grid.flood(start, @select(grid, rise => rise.zero.union(rise.one).union(rise.minus_one)))
}

// Returns where the robot could get to from the supply point, if it could drop any distance. Those
// columns can be taken down with no scaffolding, since it can cut down what it would drop from.
pub simd fn Terrain.climbable<n>(self, grid: Grid<n>) -> Board<n> {
  grid.flood(grid.supply, @select(grid, rise => grid.columns.without(rise.two_or_more)))
}

// Returns the columns that are level with a neighbor among the stands, other than the supply point.
pub fn Terrain.placements<n>(self, grid: Grid<n>, stands: Board<n>) -> Board<n> {
  grid.spread(stands, @select(grid, rise => rise.zero)).without(Board.only(grid.supply))
}

// Returns the columns that are one higher than a neighbor among the stands.
pub fn Terrain.removals<n>(self, grid: Grid<n>, stands: Board<n>) -> Board<n> {
  grid.spread(stands, @select(grid, rise => rise.one))
}
