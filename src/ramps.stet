// Sketches the ramps that it would take to climb every column. The sketch only steers the search,
// so a poor one costs time or scaffolding, but can't make a plan wrong or hide one.
import ./board { Board, Grid }
import ./scene { Column }
import ./terrain { Terrain }

// How many partial ramps are kept at each level.
const beam_width = 8

pub data Sketch<n> {
  blocks: Int,         // in all of the ramps
  columns: Board<n>,   // where they go
  first_blocks: Int?,  // in the first ramp, or none if no ramp was sketched
  out_of_reach: Int,   // the number of columns that can't be climbed without a ramp
}

// One column of a ramp that's being laid out from the top down. The first piece is the column that
// the ramp leads to.
data Piece {
  column: Column,
  above: u32? = none,  // the index of the piece before this one
  blocks: Int = 0,     // that this piece and those above it need
  rank: Int = 0,       // lower is better

  // The height that this column is built up from. The piece above is built from this one, so this
  // one may first have to be dug down to that piece's base.
  base: Int,
}

// A ramp, and the site once it's there.
data Ramp<n> { blocks: Int, columns: Board<n>, terrain: Terrain<n>, climbable: Board<n> }

// The pieces are only scratch space, which is kept to save allocating it for each state.
pub type Sketcher<n> { grid: Grid<n>, distances: List<Int>, pieces: List<Piece> = [] }

pub fn Sketcher.new<n>(grid: Grid<n>) -> Sketcher<n> {
  distances = List.filled_by(grid.columns.count(), column => {
    (column % grid.width - grid.supply % grid.width).abs()
      + (column / grid.width - grid.supply / grid.width).abs()
  })

  Sketcher { grid, distances }
}

// Adds one ramp at a time. Later ones can use the earlier ones, and the columns that those lead to.
pub fn Sketcher.sketch<n>(edit self, start: Terrain<n>) -> Sketch<n> {
  var terrain = start, climbable = start.climbable(@grid)
  out_of_reach = @grid.columns.without(climbable).count()
  var sketch = Sketch { blocks: 0, columns: Board<n>.empty(), first_blocks: none, out_of_reach }
  while climbable != @grid.columns {
    ramp = @next_ramp(terrain, climbable, sketch.first_blocks is none) else {
      // No room was found, so count a whole ramp for each column that's left.
      @grid.columns.without(climbable).each(column => {
        height = terrain.height(column)
        sketch.blocks += height * (height - 1) / 2
      })

      break
    }

    if sketch.first_blocks is none { sketch.first_blocks = ramp.blocks }
    sketch.blocks += ramp.blocks
    sketch.columns = sketch.columns.union(ramp.columns)
    terrain = ramp.terrain
    climbable = ramp.climbable
  }

  sketch
}

// Returns a ramp to the lowest column in the way that has room for one. The first ramp is the
// cheapest to any of them instead, which is slower to find, but it only gets cheaper as it's built.
fn Sketcher.next_ramp<n>(
  edit self,
  terrain: Terrain<n>,
  climbable: Board<n>,
  is_first: Bool,
) -> Ramp<n>? {
  var in_the_way = @grid.around(climbable).without(climbable)
  var best: Ramp<n>? = none
  while best is none or is_first {
    goals = terrain.lowest(in_the_way)
    top = terrain.height(goals.first() else break)
    to_beat = best?.blocks else Int.max_value()
    if @cheapest_ramp(terrain, climbable, goals, top, to_beat) is some(ramp) { best = ramp }
    in_the_way = in_the_way.without(goals)
  }

  best
}

// A beam search, a level at a time, down from goals that are all `top` high. Each level's pieces
// follow the last level's, cheapest first.
fn Sketcher.cheapest_ramp<n>(
  edit self,
  terrain: Terrain<n>,
  climbable: Board<n>,
  goals: Board<n>,
  top: Int,
  to_beat: Int,
) -> Ramp<n>? {
  grid = @grid
  @pieces.clear()
  goals.each(column => @pieces.push(Piece { column, base: top }))

  var best: Ramp<n>? = none
  var best_blocks = to_beat, level_start = 0
  for level in reverse 0..top {
    level_end = @pieces.size
    for index in level_start..level_end {
      piece = @pieces[index]
      if piece.blocks >= best_blocks { break }

      var has_footing = false
      grid.each_neighbor(piece.column, column => {
        if not climbable.has(column) or @passes_through(index, column) { return }
        base = min(piece.base, terrain.height(column))
        blocks = piece.blocks + level - base
        if base >= level {
          has_footing = true
        } else if column != grid.supply and blocks < best_blocks {
          rank = @rank(column, level, blocks)
          @offer(level_end, Piece { column, above: u32(index), blocks, rank, base })
        }
      })

      if has_footing and @try_ramp(terrain, climbable, index, level + 1) is some(ramp) {
        best = ramp
        best_blocks = ramp.blocks
      }
    }

    if @pieces.size == level_end { break }
    level_start = level_end
  }

  best
}

inline fn Sketcher.passes_through<n>(self, lowest: Int, column: Column) -> Bool {
  var index = lowest
  while @pieces[index].column != column { index = @pieces[index].above else return false }
  true
}

// Of two pieces that cost the same, the better one is as far from the supply point as its ramp has
// levels to go. So a ramp heads for the supply point, but a long one uses up the far ground first.
inline fn Sketcher.rank<n>(self, column: Column, level: Int, blocks: Int) -> Int {
  (blocks << 16) + (@distances[column] - level).abs()
}

// Keeps a level's best pieces in order, with at most one on each column.
inline fn Sketcher.offer<n>(edit self, level_start: Int, piece: Piece) {
  var at = level_start
  while at < @pieces.size and @pieces[at].rank <= piece.rank {
    if @pieces[at].column == piece.column { return }
    at += 1
  }

  // Each worse piece moves back one place, until the one that this piece replaces.
  var moving = piece
  while at < @pieces.size {
    moving = replace(edit @pieces[at], moving)
    if moving.column == piece.column { return }
    at += 1
  }

  if at < level_start + beam_width { @pieces.push(moving) }
}

// Returns none if the ramp would wall off its own foot, or anything else that could be climbed.
fn Sketcher.try_ramp<n>(
  self,
  before: Terrain<n>,
  was_climbable: Board<n>,
  lowest: Int,
  lowest_level: Int,
) -> Ramp<n>? {
  var terrain = before, columns = Board<n>.empty(), piece = @pieces[lowest], level = lowest_level
  while piece.above is some(above) {
    terrain.set_height(piece.column, level)
    columns.set(piece.column, true)
    piece = @pieces[above]
    level += 1
  }

  climbable = terrain.climbable(@grid)
  if not climbable.has(piece.column) or not was_climbable.without(climbable).is_empty() {
    return none
  }

  Ramp { blocks: @pieces[lowest].blocks, columns, terrain, climbable }
}
