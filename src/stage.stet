// One stage of a sketch: the choice of its next ramp, and the terrains that would get the same one.
import ./beam { Shortlist, beam_width, no_entry, no_limit, start_blocks }
import ./board { Board, Grid }
import ./meter { Effort }
import ./envelope { Envelope }
import ./height_limits { HeightLimits }
import ./memos { Memo, MemoId, Memos, Question }
import ./terrain { PlaneCount }
import ./trial { Draft }

pub type Stage<n> {
  pub readonly envelope: Envelope<n>,

  // If there's no room for any ramp, this has a whole one for each column that's left.
  pub readonly blocks: Int = 0,

  pub readonly is_first: Bool = false,
  pub readonly has_ramp: Bool = false,
  pub readonly columns: Board<n> = Board<n>.empty(),
  pub readonly heights: List<Board<n>>,                 // of those columns, as planes
  pub readonly climbable: Board<n> = Board<n>.empty(),  // once the ramp is there
  pub readonly climbable_hash: u64 = 0,
}

pub fn Stage.blank<n>(plane_count: PlaneCount) -> Stage<n> {
  Stage {
    envelope: Envelope<n>.new(plane_count),
    heights: List.filled(plane_count, Board<n>.empty()),
  }
}

// What it takes to work a stage out afresh.
pub type Chooser<n> { draft: Draft<n>, memos: Memos<n>, limits: HeightLimits<n> }

pub fn Chooser.new<n>() -> Chooser<n> {
  Chooser {
    draft: Draft { heights: List.filled(64 * n, u8(0)), climbable: Board<n>.empty() },
    memos: Memos<n>.new(),
    limits: HeightLimits<n>.new(),
  }
}

pub inline fn Chooser.effort<n>(self) -> Effort { @memos.effort() }

// Fills in a stage, given the heights as planes.
pub simd fn Chooser.choose<n>(
  edit self,
  grid: Grid<n>,
  planes: [Board<n>],
  climbable: Board<n>,
  is_first: Bool,
  edit stage: Stage<n>,
) {
  @memos.make_room()
  unpack(planes, edit @draft.heights)
  (@draft.climbable, @limits) = (climbable, HeightLimits.new())
  wanted = grid.wanted(planes).without(climbable)
  best = @best_ramp(grid, planes, wanted, is_first)
  stage.envelope.set(climbable, @limits, planes)
  (stage.is_first, stage.has_ramp, stage.blocks) = (is_first, best is not none, 0)
  if best is some(id) {
    stage.set_ramp(climbable, @memos, @memos.get(id))
  } else {
    wanted.each(column => {
      height = Int(@draft.heights[column])
      stage.blocks += height * (height - 1) / 2
    })
  }
}

inline fn Stage.set_ramp<n>(edit self, was_climbable: Board<n>, memos: Memos<n>, memo: Memo) {
  (@blocks, @columns, @climbable) = (memo.blocks, Board.empty(), was_climbable)
  @heights.fill(Board.empty())
  for i, column in memos.ramp_of(memo) {
    @columns.add(column)
    height = memo.question.top - 1 - i
    for k, edit plane in @heights { plane.add_if(column, (height >> k) & 1 == 1) }
  }

  for column in memos.gained_by(memo) { @climbable.add(column) }
  @climbable_hash = @climbable.hash()
}

// Returns a ramp to the lowest column in the way that has room for one. The first ramp is the
// cheapest to any of them instead, which is slower to find, but it only gets cheaper as it's built.
inline fn Chooser.best_ramp<n>(
  edit self,
  grid: Grid<n>,
  planes: [Board<n>],
  wanted: Board<n>,
  is_first: Bool,
) -> MemoId? {
  // A rock or a standing house is in the way only if it may lead to a column that's wanted.
  var in_the_way = grid.around(@draft.climbable)
    .within(grid.joined_to(wanted, grid.columns.without(@draft.climbable)))
  var best: MemoId? = none
  var to_beat = no_limit
  room = @draft.climbable.count()
  while not in_the_way.is_empty() and (best is none or (is_first and to_beat > 1)) {
    (goals, top) = lowest(in_the_way, planes)

    // A ramp, its footing and the way up to that take a climbable column for each level.
    if top > room { break }
    if @cheapest_ramp(grid, goals, top, to_beat) is some(id) {
      (best, to_beat) = (id, @memos.get(id).blocks)
    }

    in_the_way = in_the_way.without(goals)
  }

  best
}

inline fn unpack<n>(planes: [Board<n>], edit heights: [u8]) {
  require heights.size == 64 * n

  for i in 0..n {
    var row = [u8(0); 64]
    for plane, board in planes {
      (word, bit) = (board.words[i], u8(1) << plane)
      for k in 0..64 {
        row[k] = if (word >> k) & 1 == 1 { row[k] | bit } else { row[k] }
      }
    }

    heights[64 * i..64 * i + 64].copy_from(row)
  }
}

// Returns the lowest of some columns, with all that tie, and their height.
inline fn lowest<n>(columns: Board<n>, planes: [Board<n>]) -> (Board<n>, u8) {
  var best = columns, height = 0
  for plane in reverse planes {
    lower = best.without(plane)
    height = 2 * height + Int(lower.is_empty())
    if not lower.is_empty() { best = lower }
  }

  (best, u8(height))
}

// Returns a ramp of fewer blocks than `to_beat`, to any of some goals that are `top` high.
inline fn Chooser.cheapest_ramp<n>(
  edit self,
  grid: Grid<n>,
  goals: Board<n>,
  top: u8,
  to_beat: u16,
) -> MemoId? {
  var beside = grid.around(goals).within(@draft.climbable)
  beside.remove(grid.supply)
  starts = beam.best_starts(grid, @draft.heights, goals, beside, top)

  // Nothing beats a ramp of one block, so those are asked about singly, which shares more memos.
  var followed = 0
  var found: MemoId? = none
  while found is none and followed < beam_width and start_blocks(starts[followed]) == 1 {
    found = @ask(grid, Question { starts: beam.only(starts[followed]), top, to_beat: 2 }, to_beat)
    followed += 1
  }

  var passed_over = if found is none { to_beat } else { 1 }
  if max(start_blocks(starts[0]), 2) < passed_over {
    found = @ask(grid, Question { starts, top, to_beat: no_limit }, to_beat)
    followed = starts.count(start => start != no_entry)
    passed_over = no_limit
  }

  @rely_on_starts(grid, starts, followed, beside, top, passed_over)
  found
}

inline fn Chooser.ask<n>(edit self, grid: Grid<n>, question: Question, to_beat: u16) -> MemoId? {
  id = @memos.search(grid, edit @draft, question)
  @limits.limit_all(@memos.bounds_of(@memos.get(id)))
  if @memos.get(id).blocks < min(question.to_beat, to_beat) { id } else { none }
}

// The starts that were followed have to stay as they are. The other columns beside the goals may be
// raised, as long as they'd still come after those, and cost at least `passed_over` if there's room
// for them in the beam.
inline fn Chooser.rely_on_starts<n>(
  edit self,
  grid: Grid<n>,
  starts: Shortlist,
  followed: Int,
  beside: Board<n>,
  top: Int,
  passed_over: Int,
) {
  var fewest_blocks = if followed == beam_width { 0 } else { passed_over }
  if followed > 0 {
    fewest_blocks = max(fewest_blocks, start_blocks(starts[followed - 1]) + 1)
  }

  cap = u8(max(top - 1 - fewest_blocks, 0))
  var capped = beside
  for k, start in starts {
    height = top - 1 - start_blocks(start)
    if height <= cap { break }
    column = beam.start_column(grid, start)
    capped.remove(column)
    @limits.limit(column, if k < followed { u8(height) } else { 0 }, u8(height))

    // More may tie with the last start, and have been left out.
    if k == beam_width - 1 {
      others = capped
      others.each(other => {
        if @draft.heights[other] == height {
          capped.remove(other)
          @limits.limit(other, 0, u8(height))
        }
      })
    }
  }

  @limits.cap(capped, cap)
}
