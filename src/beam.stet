// Finds a cheap ramp to any of some columns of one height, by a beam search. The ramp is laid out
// from the top down, a level at a time, and only the best few partial ramps are kept at each.
import masks
import ./board { Board, Grid }
import ./meter { Effort }
import ./evidence { any_height }
import ./trial { Draft, Trial }

pub const beam_width = 8

// The lowest numbers seen so far, in order.
pub type Shortlist = [u32; beam_width]

pub const no_entry = u32.max_value()

inline fn with_entry(list: Shortlist, entry: u32) -> Shortlist {
  var result_list = list
  for k in 0..beam_width {
    result_list[k] = min(list[k], max(if k > 0 { list[k - 1] } else { 0 }, entry))
  }

  result_list
}

pub inline fn only(entry: u32) -> Shortlist { with_entry([no_entry; beam_width], entry) }

// Of two pieces that cost the same, the better one is as far from the supply point as its ramp has
// levels to go. So a ramp heads for the supply point, but a long one uses up the far ground first.
// Ties go to the first in order, which has `order_bits` bits.
inline fn rank(blocks: Int, distance: u8, level: Int, order: Int, order_bits: Int) -> u32 {
  u32((((blocks << 8) | (distance - level).abs()) << order_bits) | order)
}

// A start is a ramp's top piece, as its rank. Its order is its goal, and then its side of the goal.
const start_order_bits = 14

pub inline fn start_blocks(start: u32) -> Int { start >> (start_order_bits + 8) }

pub inline fn start_column<n>(grid: Grid<n>, start: u32) -> u16 {
  grid.neighbors[(start >> 2) & 0xfff][start & 3]
}

// Returns the best ways to start a ramp to goals that are `top` high, from the columns beside them.
// Which are better is hard to predict, so this ranks them all, with no branches.
pub simd fn best_starts<n>(
  grid: Grid<n>,
  heights: [u8],
  goals: Board<n>,
  beside: Board<n>,
  top: u8,
) -> Shortlist {
  (south_of, east_of, west_of) =
    (grid.step(goals, :south), grid.step(goals, :east), grid.step(goals, :west))
  (level, row) = (Int(top) - 1, 4 * grid.width)
  var starts = [no_entry; beam_width], words = beside.used_words()
  while words != 0 {
    i = words.trailing_zeros()
    words &= words - 1
    (word_heights, distances) = (heights[64 * i..64 * i + 64], grid.distances[64 * i..64 * i + 64])
    (is_south, is_east, is_west) = (south_of.words[i], east_of.words[i], west_of.words[i])
    var rest = beside.words[i]
    while rest != 0 {
      k = rest.trailing_zeros()
      rest &= rest - 1

      // A column that's beside several goals starts a ramp to the first.
      var to_goal = row
      to_goal = if (is_west >> k) & 1 == 1 { 4 + 1 } else { to_goal }
      to_goal = if (is_east >> k) & 1 == 1 { -4 + 2 } else { to_goal }
      to_goal = if (is_south >> k) & 1 == 1 { 3 - row } else { to_goal }
      order = 4 * (64 * i + k) + to_goal
      starts = with_entry(
        starts,
        rank(level - word_heights[k], distances[k], level, order, start_order_bits),
      )
    }
  }

  starts
}

// One column of a partial ramp.
data Piece {
  column: u16,
  above: u16,   // the index of the piece before this one, or `no_piece`
  blocks: u16,  // that this piece and those above it need

  // The height that this column is built up from. The piece above is built from this one, so this
  // one may first have to be dug down to that piece's base.
  base: u8,
}

const no_piece = u16.max_value()
const no_offer = Piece { column: 0, above: 0, blocks: 0, base: 0 }

// Each piece offers a next one on each side.
const offer_order_bits = 5
const max_offers = 1 << offer_order_bits

// Each offer's place is the number of better ones, so none has to wait for the one before.
inline fn best_offers(ranks: [u32; max_offers], count: Int) -> Shortlist {
  var sorted = [no_entry; max_offers]
  for offer in ranks[..count] {
    sorted[masks.bitmask_x32(k => ranks[k] < offer).count_ones()] = offer
  }

  var kept = [no_entry; beam_width]
  for k in 0..beam_width { kept[k] = sorted[k] }
  kept
}

// More blocks than any ramp has.
pub const no_limit = u16.max_value()

// What's private is scratch space, which is kept to save allocating it for each search.
pub type Beam<n> {
  pub readonly ramp: List<u16> = [],    // the last one that was found, from the top down
  pub readonly gained: List<u16> = [],  // the columns that it makes climbable
  pub readonly trial: Trial<n>,
  pub readonly piece_count: Int = 0,  // in all of its searches
  pieces: List<Piece> = [],           // each level's follow the last level's, best first
  offers: [Piece; max_offers] = [no_offer; max_offers],
  offer_on: List<u8>,   // for each column, the offer that was last made there
  first_on: List<u16>,  // for each column, the first piece that's on it, if any is
  columns: List<u16> = [],
}

pub fn Beam.new<n>() -> Beam<n> {
  Beam {
    trial: Trial<n>.new(),
    offer_on: List.filled(64 * n, 0),
    first_on: List.filled(64 * n, no_piece),
  }
}

// Changing a rate can change plans (see Effort).
const effort_per_piece: Effort = 55  // that's kept in the beam
const effort_per_visit: Effort = 22  // to a column, when a trial looks for a way

pub inline fn Beam.effort<n>(self) -> Effort {
  effort_per_piece * @piece_count + effort_per_visit * @trial.visit_count
}

// Returns the blocks in the cheapest ramp, or `to_beat` if there's none with fewer. It leaves its
// evidence in the trial, apart from how the starts were chosen.
pub simd fn Beam.search<n>(
  edit self,
  grid: Grid<n>,
  edit draft: Draft<n>,
  starts: Shortlist,
  top: Int,
  to_beat: u16,
) -> u16 {
  @trial.evidence.clear()
  @ramp.clear()
  @gained.clear()
  for piece in @pieces { @first_on[piece.column] = no_piece }
  @pieces.clear()
  for start in starts {
    if start == no_entry { break }
    column = start_column(grid, start)
    (blocks, base) = (u16(start_blocks(start)), draft.heights[column])
    @keep(Piece { column, above: no_piece, blocks, base })
  }

  var best_blocks = to_beat, level_start = 0
  for level in reverse 0..top - 1 {
    level_end = @pieces.size
    var ranks = [no_entry; max_offers], count = 0, has_passed = false
    while level_start + count < level_end and @pieces[level_start + count].blocks < best_blocks {
      index = level_start + count
      has_footing = @offer_below(grid, draft, index, level, best_blocks, edit ranks, 4 * count)
      has_passed = has_footing and @try_ramp(grid, edit draft, index, top)
      if has_passed { best_blocks = @pieces[index].blocks }
      count += 1
    }

    kept = best_offers(ranks, 4 * count)
    last_rank = min(kept[beam_width - 1], rank(best_blocks, 0, 0, 0, offer_order_bits) - 1)
    for offer in kept {
      if offer <= last_rank { @keep(@offers[offer % max_offers]) }
    }

    for k in 0..count {
      piece = @pieces[level_start + k]
      @note_reads(grid, draft, piece, level, last_rank, 4 * k, has_passed and k == count - 1)
    }

    if @pieces.size == level_end { break }
    level_start = level_end
  }

  @piece_count += @pieces.size
  best_blocks
}

// Offers the pieces that could follow one, and keeps the better of two on the same column. Returns
// whether the ramp could end instead, because a neighbor is high enough to climb it from.
inline fn Beam.offer_below<n>(
  edit self,
  grid: Grid<n>,
  draft: Draft<n>,
  index: Int,
  level: Int,
  to_beat: Int,
  edit ranks: [u32; max_offers],
  first_offer: Int,
) -> Bool {
  piece = @pieces[index]
  var has_footing = false
  for side, column in grid.neighbors[piece.column] {
    if not draft.climbable.has(column) { continue }
    if @passes_through(index, column) { continue }
    base = min(piece.base, draft.heights[column])
    blocks = piece.blocks + level - base
    if base >= level {
      has_footing = true
    } else if column != grid.supply and blocks < to_beat {
      (offer, rival) = (first_offer + side, @offer_on[column])
      offer_rank = rank(blocks, grid.distances[column], level, offer, offer_order_bits)
      if @offers[rival].column == column {
        if ranks[rival] < offer_rank { continue }
        ranks[rival] = no_entry
      }

      @offers[offer] = Piece { column, above: u16(index), blocks: u16(blocks), base }
      @offer_on[column] = u8(offer)
      ranks[offer] = offer_rank
    }
  }

  has_footing
}

// Notes what a piece's neighbors have to stay like. That's done once it's known which offers were
// kept, since the rest need only stay worse than `last_rank`, and not become a footing. If the
// piece's ramp passed its trial, only its footing matters.
inline fn Beam.note_reads<n>(
  edit self,
  grid: Grid<n>,
  draft: Draft<n>,
  piece: Piece,
  level: Int,
  last_rank: u32,
  first_offer: Int,
  has_passed: Bool,
) {
  edit evidence = @trial.evidence
  for side, column in grid.neighbors[piece.column] {
    (distance, offer) = (grid.distances[column], first_offer + side)
    best_rank = rank(piece.blocks + level - piece.base, distance, level, offer, offer_order_bits)
    if piece.base < level and best_rank > last_rank { continue }

    base = min(piece.base, draft.heights[column])
    actual_rank = rank(piece.blocks + level - base, distance, level, offer, offer_order_bits)
    if not draft.climbable.has(column) {
      if not has_passed { evidence.ask(column) }
    } else if base >= level or actual_rank <= last_rank {
      evidence.ask(column)
      if piece.base > 0 {
        evidence.limit(column, base, if base < piece.base { base } else { any_height })
      }
    } else if not has_passed {
      evidence.limit(column, 0, base)
    }
  }
}

inline fn Beam.keep<n>(edit self, piece: Piece) {
  @first_on[piece.column] = min(@first_on[piece.column], u16(@pieces.size))
  @pieces.push(piece)
}

// It looks back only as far as the column was first used, which for most columns is not at all.
inline fn Beam.passes_through<n>(self, lowest: Int, column: u16) -> Bool {
  var index = lowest
  while index >= @first_on[column] and index != no_piece {
    if @pieces[index].column == column { return true }
    index = @pieces[index].above
  }

  false
}

// Makes the ramp that ends in a piece the best one, if it passes its trial.
fn Beam.try_ramp<n>(edit self, grid: Grid<n>, edit draft: Draft<n>, lowest: Int, top: Int) -> Bool {
  @columns.clear()
  var index = lowest
  while index != no_piece {
    @columns.push(@pieces[index].column)
    index = @pieces[index].above
  }

  @columns.reverse()
  if not @trial.passes(grid, edit draft, @columns, top) { return false }
  swap(edit @ramp, edit @columns)
  @gained.clear()
  @gained.extend(@trial.gained)
  true
}
