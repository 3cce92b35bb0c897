// Finds a cheap ramp to any of some columns of one height, by a beam search. The ramp is laid out
// from the top down, a level at a time, and only the best few partial ramps are kept at each.
import ./board { Board, Grid }
import ./evidence { any_height }
import ./trial { Ground, Trial }

pub const beam_width = 8

// The lowest numbers seen so far, in order.
pub type Shortlist = [u32; beam_width]

pub const no_entry = u32.max_value()

inline fn with_entry(list: Shortlist, entry: u32) -> Shortlist {
  var result_list = list
  for k in 0..beam_width {
    result_list[k] = min(list[k], max(if k > 0 { list[k - 1] } else { 0 }, entry))
  }

  result_list
}

// Of two pieces that cost the same, the better one is as far from the supply point as its ramp has
// levels to go. So a ramp heads for the supply point, but a long one uses up the far ground first.
// Ties go to the first in order, which has `order_bits` bits.
inline fn rank(blocks: Int, distance: u8, level: Int, order: Int, order_bits: Int) -> u32 {
  u32((((blocks << 8) | (distance - level).abs()) << order_bits) | order)
}

// A start is a ramp's top piece, as its rank. Its order is its goal, and then its side of the goal.
const start_order_bits = 14

pub inline fn start_blocks(start: u32) -> Int { start >> (start_order_bits + 8) }

pub inline fn start_column<n>(grid: Grid<n>, start: u32) -> u16 {
  grid.neighbors[(start >> 2) & 0xfff][start & 3]
}

// Returns the best ways to start a ramp to goals that are `top` high, with one for each column.
// It also lists all of the columns that it chose from.
pub simd fn best_starts<n>(
  grid: Grid<n>,
  ground: Ground<n>,
  goals: Board<n>,
  top: Int,
  edit candidates: List<u16>,
) -> Shortlist {
  candidates.clear()
  var starts = [no_entry; beam_width], free = ground.climbable
  free.remove(grid.supply)
  goals.each(goal => {
    for side, column in grid.neighbors[goal] {
      blocks = top - 1 - ground.heights[column]
      if free.has(column) {
        free.remove(column)
        candidates.push(column)
        start = rank(blocks, grid.distances[column], top - 1, 4 * goal + side, start_order_bits)
        starts = with_entry(starts, start)
      }
    }
  })

  starts
}

// One column of a partial ramp.
data Piece {
  column: u16,
  above: u16,   // the index of the piece before this one, or `no_piece`
  blocks: u16,  // that this piece and those above it need

  // The height that this column is built up from. The piece above is built from this one, so this
  // one may first have to be dug down to that piece's base.
  base: u8,

  // The marks of this piece's column and those above it, which rule out most crossings at once.
  marks: u64,
}

const no_piece = u16.max_value()
const no_offer = Piece { column: 0, above: 0, blocks: 0, base: 0, marks: 0 }

inline fn mark(column: u16) -> u64 { u64(1) << Int((column *% 0x9e37) >> 10) }

// Each piece offers a next one on each side.
const offer_order_bits = 5
const max_offers = 1 << offer_order_bits

// More blocks than any ramp has.
const no_limit = u16.max_value()

pub data Finding {
  blocks: u16?,      // in the cheapest ramp, if there's room for one
  followed: u8,      // how many of the starts were cheap enough to look at
  passed_over: u16,  // a start of this many blocks wouldn't have been
}

// What's private is scratch space, which is kept to save allocating it for each search.
pub type Beam<n> {
  pub readonly ramp: List<u16> = [],    // the last one that was found, from the top down
  pub readonly gained: List<u16> = [],  // the columns that it makes climbable
  pub readonly trial: Trial<n>,
  pieces: List<Piece> = [],  // each level's follow the last level's, best first
  offers: [Piece; max_offers] = [no_offer; max_offers],
  offer_on: List<u8>,  // for each column, the offer that was last made there
  columns: List<u16> = [],
}

pub fn Beam.new<n>() -> Beam<n> {
  Beam { trial: Trial<n>.new(), offer_on: List.filled(64 * n, 0) }
}

// Leaves its evidence in the trial, apart from how the starts were chosen.
pub simd fn Beam.search<n>(
  edit self,
  grid: Grid<n>,
  edit ground: Ground<n>,
  starts: Shortlist,
  top: Int,
) -> Finding {
  @trial.evidence.clear()
  @ramp.clear()
  @gained.clear()
  @pieces.clear()
  for start in starts {
    if start == no_entry { break }
    column = start_column(grid, start)
    (blocks, base) = (u16(start_blocks(start)), ground.heights[column])
    @pieces.push(Piece { column, above: no_piece, blocks, base, marks: mark(column) })
  }

  var best_blocks = no_limit, level_start = 0, followed: u8 = 0, passed_over = no_limit
  for level in reverse 0..top - 1 {
    level_end = @pieces.size
    var ranks = [no_entry; max_offers]
    for index in level_start..level_end {
      blocks = @pieces[index].blocks
      if blocks >= best_blocks { break }
      first_offer = 4 * (index - level_start)
      has_footing = @offer_below(grid, ground, index, level, best_blocks, edit ranks, first_offer)
      if has_footing and @try_ramp(grid, edit ground, index, top) { best_blocks = blocks }
      if level_start == 0 { (followed, passed_over) = (followed + 1, best_blocks) }
    }

    var kept = [no_entry; beam_width]
    for offer in ranks[..4 * (level_end - level_start)] { kept = with_entry(kept, offer) }
    for offer in kept {
      if offer != no_entry { @pieces.push(@offers[offer % max_offers]) }
    }

    if @pieces.size == level_end { break }
    level_start = level_end
  }

  Finding {
    blocks: if best_blocks == no_limit { none } else { best_blocks },
    followed,
    passed_over,
  }
}

// Offers the pieces that could follow one, and keeps the better of two on the same column. Returns
// whether the ramp could end instead, because a neighbor is high enough to climb it from.
inline fn Beam.offer_below<n>(
  edit self,
  grid: Grid<n>,
  ground: Ground<n>,
  index: Int,
  level: Int,
  to_beat: Int,
  edit ranks: [u32; max_offers],
  first_offer: Int,
) -> Bool {
  piece = @pieces[index]
  var has_footing = false
  for side, column in grid.neighbors[piece.column] {
    @trial.evidence.ask(column)
    if not ground.climbable.has(column) { continue }
    if piece.marks & mark(column) != 0 and @passes_through(index, column) { continue }
    base = min(piece.base, ground.heights[column])
    if piece.base > 0 {
      @trial.evidence.limit(column, base, if base < piece.base { base } else { any_height })
    }

    blocks = piece.blocks + level - base
    if base >= level {
      has_footing = true
    } else if column != grid.supply and blocks < to_beat {
      (offer, rival) = (first_offer + side, @offer_on[column])
      offer_rank = rank(blocks, grid.distances[column], level, offer, offer_order_bits)
      if @offers[rival].column == column {
        if ranks[rival] < offer_rank { continue }
        ranks[rival] = no_entry
      }

      marks = piece.marks | mark(column)
      @offers[offer] = Piece { column, above: u16(index), blocks: u16(blocks), base, marks }
      @offer_on[column] = u8(offer)
      ranks[offer] = offer_rank
    }
  }

  has_footing
}

inline fn Beam.passes_through<n>(self, lowest: Int, column: u16) -> Bool {
  var piece = @pieces[lowest]
  while piece.column != column {
    if piece.above == no_piece { return false }
    piece = @pieces[piece.above]
  }

  true
}

// Makes the ramp that ends in a piece the best one, if it passes its trial.
fn Beam.try_ramp<n>(
  edit self,
  grid: Grid<n>,
  edit ground: Ground<n>,
  lowest: Int,
  top: Int,
) -> Bool {
  @columns.clear()
  var index = lowest
  while index != no_piece {
    @columns.push(@pieces[index].column)
    index = @pieces[index].above
  }

  @columns.reverse()
  if not @trial.passes(grid, edit ground, @columns, top) { return false }
  swap(edit @ramp, edit @columns)
  @gained.clear()
  @gained.extend(@trial.gained)
  true
}
