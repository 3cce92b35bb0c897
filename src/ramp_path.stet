// Lays out a ramp from the top down, cheapest first, until it meets ground that the robot can walk
// to. It only adds blocks, and may cross higher ground that it has to climb on the way.
import ./board { Board, Grid }
import ./deadline { Deadline, OutOfTime }
import ./meter { Effort }
import ./monitor { Monitor }
import ./scene { Column }
import ./site { Site }

// A column of a ramp, and how high it has to be.
pub data Piece { column: Column, level: u8 }

// No column may be raised above its cap.
pub data Survey<n> { grid: read Grid<n>, site: read Site<n>, caps: [u8] }

// The lowest piece of a partial ramp, and the index of the one before it.
data Partial { piece: Piece, above: u32? }

// Of two that need as many blocks, the better is as far from the supply point as it has levels to
// go. So a ramp heads for the supply point, but a long one uses up the far ground first.
data Entry { blocks: Int, misfit: Int, index: u32 }

fn is_better(a: Entry, b: Entry) -> Bool {
  (a.blocks, a.misfit, a.index) < (b.blocks, b.misfit, b.index)
}

// Each piece looks back along its ramp, so it also pays for each level of the tallest goal.
// Changing a rate can change plans (see Effort).
const effort_per_piece: Effort = 120
const effort_per_piece_and_level: Effort = 2

// Returns one of the goals, and then the pieces of a ramp to it. Only the first way to each piece
// is followed, so it may miss a ramp that has to wind.
pub fn cheapest<n>(survey: Survey<n>, goals: [Column], edit monitor: Monitor) -> List<Piece>? {
  claim (fails OutOfTime) == (Deadline.check failed _)

  (grid, heights, region) = (survey.grid, survey.site.terrain.heights[..], survey.site.region)
  top = try goals.map(column => heights[column]).max()
  var partials = List<Partial>(), open = Heap<Entry>()
  var found_at = List.filled(256, Board<n>.empty())  // for each level
  for column in goals {
    open.push(Entry { blocks: 0, misfit: 0, index: u32(partials.size) }, is_better)
    partials.push(Partial { piece: Piece { column, level: heights[column] }, above: none })
  }

  piece_effort = effort_per_piece + effort_per_piece_and_level * top
  while open.pop(is_better) is some(entry) {
    monitor.deadline.tick()
    monitor.meter.add(piece_effort)
    Partial { piece, above } = partials[entry.index]
    base = heights[piece.column]
    is_ready = piece.level == base
    if above is not none and is_ready and region.has(piece.column) {
      return pieces_to(partials, entry.index)
    }

    for column in grid.neighbors[piece.column] {
      height = heights[column]
      level = u8(max(Int(piece.level) - 1, height))
      if found_at[level].has(column) or level > survey.caps[column] { continue }
      if column == grid.supply and level > 0 { continue }

      // A piece is worked on from the next one. If that begins a block too high, the piece's first
      // block needs level ground beside it.
      fits = match Int(height) - base {
        0 => above is not none
        1 => above is not none
          and (is_ready or grid.neighbors[piece.column].any(side => {
            heights[side] == base
              and region.has(side)
              and not passes_through(partials, entry.index, side)
          }))
        else => height < base
      }

      if not fits or passes_through(partials, entry.index, column) { continue }
      found_at[level].add(column)
      (blocks, misfit) =
        (entry.blocks + level - height, (Int(grid.distances[column]) - level).abs())
      open.push(Entry { blocks, misfit, index: u32(partials.size) }, is_better)
      partials.push(Partial { piece: Piece { column, level }, above: entry.index })
    }
  }

  none
}

fn passes_through(partials: [Partial], lowest: u32, column: Column) -> Bool {
  var index = lowest
  while partials[index].piece.column != column { index = partials[index].above else return false }
  true
}

fn pieces_to(partials: [Partial], lowest: u32) -> List<Piece> {
  var pieces = List<Piece>(), next: u32? = lowest
  while next is some(index) {
    pieces.push(partials[index].piece)
    next = partials[index].above
  }

  pieces.reversed()
}
