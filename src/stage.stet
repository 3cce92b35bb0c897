// One stage of a sketch: the choice of its next ramp, and the terrains that would get the same one.
import masks
import ./beam { Shortlist, beam_width, no_entry, no_limit, start_blocks }
import ./board { Board, Grid }
import ./envelope { Envelope }
import ./memos { MemoId, Memos, Question }
import ./trial { Ground }

pub type Stage<n> {
  pub readonly envelope: Envelope<n>,

  // If there's no room for any ramp, this has a whole one for each column that's left.
  pub readonly blocks: Int = 0,

  pub readonly ramp: List<u16> = [],  // from the top down
  pub readonly top: u8 = 0,           // the height of the column that it leads to
  pub readonly columns: Board<n> = Board<n>.empty(),
  pub readonly gained: Board<n> = Board<n>.empty(),  // the columns that it makes climbable
}

pub fn Stage.blank<n>(grid: Grid<n>) -> Stage<n> {
  Stage { envelope: Envelope<n>.new(grid.neighbors.size) }
}

// Chooses a ramp to the lowest column in the way that has room for one. The first ramp is the
// cheapest to any of them instead, which is slower to find, but it only gets cheaper as it's built.
pub simd fn Stage.choose<n>(
  edit self,
  grid: Grid<n>,
  edit ground: Ground<n>,
  edit memos: Memos<n>,
  is_first: Bool,
) {
  memos.make_room()
  @envelope.reset(ground.climbable)
  var in_the_way = grid.around(ground.climbable).without(ground.climbable)
  var best: MemoId? = none
  var to_beat = no_limit
  room = ground.climbable.count()
  while not in_the_way.is_empty() and (best is none or (is_first and to_beat > 1)) {
    (goals, top) = lowest(in_the_way, ground.heights)

    // A ramp, its footing and the way up to that take a climbable column for each level.
    if top > room { break }
    if @cheapest_ramp(grid, edit ground, edit memos, goals, top, to_beat) is some(id) {
      (best, to_beat) = (id, memos.get(id).blocks)
    }

    in_the_way = in_the_way.without(goals)
  }

  @ramp.clear()
  (@blocks, @columns, @gained) = (0, Board.empty(), Board.empty())
  if best is some(id) {
    memo = memos.get(id)
    (@blocks, @top) = (memo.blocks, memo.question.top)
    @ramp.extend(memos.ramp_of(memo))
    for column in @ramp { @columns.add(column) }
    for column in memos.gained_by(memo) { @gained.add(column) }
  } else {
    grid.columns.without(ground.climbable).each(column => {
      height = Int(ground.heights[column])
      @blocks += height * (height - 1) / 2
    })
  }

  @envelope.fix(grid.columns.without(ground.climbable), ground.heights)
}

// Returns the lowest of some columns, with all that tie, and their height.
inline fn lowest<n>(columns: Board<n>, heights: [u8]) -> (Board<n>, u8) {
  require heights.size == 64 * n

  var least = [u8.max_value(); 64], top = u8.max_value()
  for i, word in columns.words {
    row = heights[64 * i..64 * i + 64]
    for k in 0..64 {
      least[k] = if (word >> k) & 1 == 1 { min(least[k], row[k]) } else { least[k] }
    }
  }

  for k in 0..64 { top = min(top, least[k]) }
  (columns.within(Board.of_words(i => masks.bitmask_x64(k => heights[64 * i + k] == top))), top)
}

// Returns a ramp of fewer blocks than `to_beat`, to any of some goals that are `top` high.
inline fn Stage.cheapest_ramp<n>(
  edit self,
  grid: Grid<n>,
  edit ground: Ground<n>,
  edit memos: Memos<n>,
  goals: Board<n>,
  top: u8,
  to_beat: u16,
) -> MemoId? {
  var beside = grid.around(goals).within(ground.climbable)
  beside.remove(grid.supply)
  starts = beam.best_starts(grid, ground.heights, goals, beside, top)

  // Nothing beats a ramp of one block, so those are asked about singly, which shares more memos.
  var followed = 0
  var found: MemoId? = none
  while found is none and followed < beam_width and start_blocks(starts[followed]) == 1 {
    found = @ask(
      grid,
      edit ground,
      edit memos,
      Question { starts: beam.only(starts[followed]), top, to_beat: 2 },
      to_beat,
    )
    followed += 1
  }

  var passed_over = if found is none { to_beat } else { 1 }
  if max(start_blocks(starts[0]), 2) < passed_over {
    found =
      @ask(grid, edit ground, edit memos, Question { starts, top, to_beat: no_limit }, to_beat)
    followed = starts.count(start => start != no_entry)
    passed_over = no_limit
  }

  @rely_on_starts(grid, ground.heights, starts, followed, beside, top, passed_over)
  found
}

inline fn Stage.ask<n>(
  edit self,
  grid: Grid<n>,
  edit ground: Ground<n>,
  edit memos: Memos<n>,
  question: Question,
  to_beat: u16,
) -> MemoId? {
  id = memos.search(grid, edit ground, question)
  @envelope.limit_all(memos.bounds_of(memos.get(id)))
  if memos.get(id).blocks < min(question.to_beat, to_beat) { id } else { none }
}

// The starts that were followed have to stay as they are. The other columns beside the goals may be
// raised, as long as they'd still come after those, and cost at least `passed_over` if there's room
// for them in the beam.
inline fn Stage.rely_on_starts<n>(
  edit self,
  grid: Grid<n>,
  heights: [u8],
  starts: Shortlist,
  followed: Int,
  beside: Board<n>,
  top: Int,
  passed_over: Int,
) {
  var fewest_blocks = if followed == beam_width { 0 } else { passed_over }
  if followed > 0 {
    fewest_blocks = max(fewest_blocks, start_blocks(starts[followed - 1]) + 1)
  }

  cap = u8(max(top - 1 - fewest_blocks, 0))
  var capped = beside
  for k, start in starts {
    height = top - 1 - start_blocks(start)
    if height <= cap { break }
    column = beam.start_column(grid, start)
    capped.remove(column)
    @envelope.limit(column, if k < followed { u8(height) } else { 0 }, u8(height))

    // More may tie with the last start, and have been left out.
    if k == beam_width - 1 {
      others = capped
      others.each(other => {
        if heights[other] == height {
          capped.remove(other)
          @envelope.limit(other, 0, u8(height))
        }
      })
    }
  }

  @envelope.cap(capped, cap)
}
