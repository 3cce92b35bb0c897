// Sketches the ramps that it would take to climb every column. The sketch only steers the search,
// so a poor one costs time or scaffolding, but can't make a plan wrong or hide one.
import ./beam { Beam, Ramp }
import ./board { Board, Grid }
import ./terrain { Terrain }
import ./trial { Ground }

pub data Sketch<n> {
  blocks: Int,         // in all of the ramps
  columns: Board<n>,   // where they go
  first_blocks: Int?,  // in the first ramp, or none if no ramp was sketched
  out_of_reach: Int,   // the number of columns that can't be climbed without a ramp
}

pub type Sketcher<n> { grid: Grid<n>, ground: Ground<n>, beam: Beam<n>, ramp: Ramp = Ramp {} }

pub fn Sketcher.new<n>(grid: Grid<n>) -> Sketcher<n> {
  ground = Ground { heights: List.filled(64 * n, u8(0)), climbable: Board<n>.empty() }
  Sketcher { grid, ground, beam: Beam<n>.new() }
}

// Adds one ramp at a time. Later ones can use the earlier ones, and the columns that those lead to.
pub fn Sketcher.sketch<n>(edit self, terrain: Terrain<n>, climbable: Board<n>) -> Sketch<n> {
  @ground.heights.copy_from(terrain.heights)
  @ground.climbable = climbable
  out_of_reach = @grid.columns.without(@ground.climbable).count()
  var sketch = Sketch { blocks: 0, columns: Board<n>.empty(), first_blocks: none, out_of_reach }
  while @next_ramp(terrain, sketch.first_blocks is none) is some(top) {
    if sketch.first_blocks is none { sketch.first_blocks = @ramp.blocks }
    sketch.blocks += @ramp.blocks
    for i, column in @ramp.columns {
      sketch.columns.add(column)
      @ground.heights[column] = u8(top - 1 - i)
    }

    for column in @ramp.gained { @ground.climbable.add(column) }
  }

  // Where no room was found, count a whole ramp for each column that's left.
  @grid.columns.without(@ground.climbable).each(column => {
    height = Int(@ground.heights[column])
    sketch.blocks += height * (height - 1) / 2
  })

  sketch
}

// Finds a ramp to the lowest column in the way that has room for one, and returns that column's
// height. The first ramp is the cheapest to any of them instead, which is slower to find, but it
// only gets cheaper as it's built. No ramp has changed the terrain of a column that's in the way.
fn Sketcher.next_ramp<n>(edit self, terrain: Terrain<n>, is_first: Bool) -> Int? {
  var in_the_way = @grid.around(@ground.climbable).without(@ground.climbable)
  var best_top: Int? = none
  room = @ground.climbable.count()
  while best_top is none or is_first {
    goals = terrain.lowest(in_the_way)
    top = Int(@ground.heights[goals.first() else break])

    // A ramp, its footing and the way up to that take a climbable column for each level.
    if top > room { break }
    to_beat = if best_top is none { Int.max_value() } else { @ramp.blocks }
    starts = beam.best_starts(@grid, @ground, goals, top)
    if @beam.search(@grid, edit @ground, starts, top, to_beat) {
      @ramp = @beam.best
      best_top = top
    }

    in_the_way = in_the_way.without(goals)
  }

  best_top
}
