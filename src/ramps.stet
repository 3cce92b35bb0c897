// Sketches the ramps that it would take to climb every column. The sketch only steers the search,
// so a poor one costs time or scaffolding, but can't make a plan wrong or hide one.
import ./beam
import ./board { Board, Grid }
import ./memos { MemoId, Memos }
import ./terrain { Terrain }
import ./trial { Ground }

pub data Sketch<n> {
  blocks: Int,         // in all of the ramps
  columns: Board<n>,   // where they go
  first_blocks: Int?,  // in the first ramp, or none if no ramp was sketched
  out_of_reach: Int,   // the number of columns that can't be climbed without a ramp
}

pub type Sketcher<n> { grid: Grid<n>, ground: Ground<n>, memos: Memos<n> }

pub fn Sketcher.new<n>(grid: Grid<n>) -> Sketcher<n> {
  ground = Ground { heights: List.filled(64 * n, u8(0)), climbable: Board<n>.empty() }
  Sketcher { grid, ground, memos: Memos<n>.new() }
}

// Adds one ramp at a time. Later ones can use the earlier ones, and the columns that those lead to.
pub fn Sketcher.sketch<n>(edit self, terrain: Terrain<n>, climbable: Board<n>) -> Sketch<n> {
  @memos.make_room()
  @ground.heights.copy_from(terrain.heights)
  @ground.climbable = climbable
  out_of_reach = @grid.columns.without(@ground.climbable).count()
  var sketch = Sketch { blocks: 0, columns: Board<n>.empty(), first_blocks: none, out_of_reach }
  while @next_ramp(terrain, sketch.first_blocks is none) is some((id, blocks)) {
    memo = @memos.get(id)
    if sketch.first_blocks is none { sketch.first_blocks = blocks }
    sketch.blocks += blocks
    for i, column in @memos.ramp_of(memo) {
      sketch.columns.add(column)
      @ground.heights[column] = u8(memo.top - 1 - i)
    }

    for column in @memos.gained_by(memo) { @ground.climbable.add(column) }
  }

  // Where no room was found, count a whole ramp for each column that's left.
  @grid.columns.without(@ground.climbable).each(column => {
    height = Int(@ground.heights[column])
    sketch.blocks += height * (height - 1) / 2
  })

  sketch
}

// Returns a ramp to the lowest column in the way that has room for one, and its blocks. The first
// ramp is the cheapest to any of them instead, which is slower to find, but it only gets cheaper as
// it's built. No ramp has changed the terrain of a column that's in the way.
simd fn Sketcher.next_ramp<n>(edit self, terrain: Terrain<n>, is_first: Bool) -> (MemoId, Int)? {
  var in_the_way = @grid.around(@ground.climbable).without(@ground.climbable)
  var best: (MemoId, Int)? = none
  var to_beat = Int.max_value()
  room = @ground.climbable.count()
  while best is none or (is_first and to_beat > 1) {
    goals = terrain.lowest(in_the_way)
    top = @ground.heights[goals.first() else break]

    // A ramp, its footing and the way up to that take a climbable column for each level.
    if top > room { break }
    starts = beam.best_starts(@grid, @ground, goals, top)
    if beam.start_blocks(starts[0]) < to_beat {
      id = @memos.search(@grid, edit @ground, starts, top)
      if @memos.get(id).blocks is some(blocks) and blocks < to_beat {
        (best, to_beat) = ((id, blocks), blocks)
      }
    }

    in_the_way = in_the_way.without(goals)
  }

  best
}
