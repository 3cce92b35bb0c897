// Sketches the ramps that it would take to climb every column. The sketch only steers the search,
// so a poor one costs time or scaffolding, but can't make a plan wrong or hide one.
//
// It adds one ramp at a time. Later ones can use the earlier ones, and the columns that those lead
// to. It stops as soon as the cache has the rest, and then works back to the start, to find the
// envelope of each stage for later sketches.
import ./beam { Shortlist, beam_width, no_entry, no_limit, start_blocks }
import ./board { Board, Grid }
import ./envelopes { Cache, Cap, Envelope, Sketch }
import ./evidence { Bound, any_height }
import ./memos { MemoId, Memos, Question }
import ./terrain { Job, Terrain }
import ./trial { Ground }

// The sizes of a Sketcher's lists of evidence.
data Counts { bounds: Size, caps: Size, memos: Size }

// One ramp of the sketch, and how much had been relied on before it was chosen.
data Stage { ramp: MemoId, blocks: Int, board_hash: u64, relied_on: Counts }

pub type Sketcher<n> {
  grid: Grid<n>,
  ground: Ground<n>,
  memos: Memos<n>,
  cache: Cache<n>,
  stages: List<Stage> = [],
  bounds: List<Bound> = [],  // that the choices of starts relied on
  caps: List<Cap<n>> = [],
  used_memos: List<MemoId> = [],
  envelope: Envelope<n>,
}

pub fn Sketcher.new<n>(grid: Grid<n>) -> Sketcher<n> {
  ground = Ground { heights: List.filled(64 * n, u8(0)), climbable: Board<n>.empty() }
  envelope = Envelope<n>.new(grid.neighbors.size.round_up(64))
  Sketcher { grid, ground, memos: Memos<n>.new(), cache: Cache<n>.new(), envelope }
}

pub fn Sketcher.blank_envelope<n>(self) -> Envelope<n> { Envelope<n>.new(@envelope.low.size) }

// Makes the envelope that of a state that's being expanded. Each of its stages is cached, since the
// sketches of its results soon rejoin them.
pub fn Sketcher.update<n>(
  edit self,
  edit envelope: Envelope<n>,
  terrain: Terrain<n>,
  climbable: Board<n>,
) {
  if envelope.covers(terrain.heights, climbable) { return }
  @sketch(terrain, climbable, none)
  envelope.copy_from(@envelope)
}

// Returns the sketch of a job's result. It's cached under that job, for the next state that's
// alike. That one often differs only in the blocks of its first ramp, so the second stage is cached
// too.
pub fn Sketcher.sketch_result<n>(
  edit self,
  job: Job,
  terrain: Terrain<n>,
  climbable: Board<n>,
) -> Sketch<n> {
  key = cache_key(hash(climbable), 0, job)
  if @cache.find(key, terrain.heights, climbable) is some(index) { return @cache.get(index).sketch }
  @sketch(terrain, climbable, job)
  @envelope.sketch
}

const golden_ratio = u64(0x9e37_79b9_7f4a_7c15)

inline fn hash<n>(board: Board<n>) -> u64 {
  var sum: u64 = 0
  for word in board.words { sum = sum.rotate_left(5) +% word }
  sum
}

// The first ramp is chosen by a rule of its own, so its stage is cached apart from the others.
inline fn cache_key(board_hash: u64, stage: Int, job: Job?) -> u64 {
  label = if job is some(done) { 2 * done.column + Int(done.work) + 1 } else { 0 }
  (((board_hash *% golden_ratio).rotate_left(32) +% (u64(label) *% golden_ratio)) & ~1)
    | u64(min(stage, 1))
}

// Leaves the sketch in @envelope.
simd fn Sketcher.sketch<n>(edit self, terrain: Terrain<n>, climbable: Board<n>, job: Job?) {
  @memos.make_room()
  @stages.clear()
  @ground.heights.copy_from(terrain.heights)
  @ground.climbable = climbable

  loop {
    board_hash = hash(@ground.climbable)
    if @find_rest(board_hash, job) is some(index) {
      @envelope.copy_from(@cache.get(index))
      break
    }

    relied_on = Counts { bounds: @bounds.size, caps: @caps.size, memos: @used_memos.size }
    (ramp, blocks) = @next_ramp(terrain) else {
      @count_the_rest()
      @narrow_from(relied_on)
      @remember(board_hash, job)
      break
    }

    @stages.push(Stage { ramp, blocks, board_hash, relied_on })
    memo = @memos.get(ramp)
    for i, column in @memos.ramp_of(memo) {
      @ground.heights[column] = u8(memo.question.top - 1 - i)
    }

    for column in @memos.gained_by(memo) { @ground.climbable.add(column) }
  }

  while @stages.pop() is some(stage) {
    @add_stage(stage)
    @remember(stage.board_hash, job)
  }
}

inline fn Sketcher.find_rest<n>(edit self, board_hash: u64, job: Job?) -> u32? {
  stage = @stages.size
  if stage == 1 and job is not none {
    found = @cache.find(cache_key(board_hash, stage, job), @ground.heights, @ground.climbable)
    if found is not none { return found }
  }

  @cache.find(cache_key(board_hash, stage, none), @ground.heights, @ground.climbable)
}

inline fn Sketcher.remember<n>(edit self, board_hash: u64, job: Job?) {
  if job is none or @stages.size <= 1 {
    @cache.put(cache_key(board_hash, @stages.size, job), @envelope)
  }
}

// Starts the envelope where no more ramps were found, with a whole ramp for each column that's
// left.
inline fn Sketcher.count_the_rest<n>(edit self) {
  edit envelope = @envelope
  envelope.sketch = Sketch<n> {}
  envelope.climbable = @ground.climbable
  envelope.low.fill(0)
  envelope.high.fill(any_height)
  @grid.columns.without(@ground.climbable).each(column => {
    height = @ground.heights[column]
    envelope.narrow([Bound { column: u16(column), low: height, high: height }])
    envelope.sketch.blocks += Int(height) * (Int(height) - 1) / 2
    envelope.sketch.out_of_reach += 1
  })
}

// Takes the envelope back to before a ramp. The later stages saw the ramp's heights, and not what
// was under it.
inline fn Sketcher.add_stage<n>(edit self, stage: Stage) {
  edit envelope = @envelope
  memo = @memos.get(stage.ramp)
  for column in @memos.ramp_of(memo) {
    envelope.free(column)
    envelope.sketch.columns.add(column)
  }

  for column in @memos.gained_by(memo) { envelope.climbable.remove(column) }
  envelope.sketch.out_of_reach += @memos.gained_by(memo).size
  envelope.sketch.blocks += stage.blocks
  envelope.sketch.first_blocks = stage.blocks
  @narrow_from(stage.relied_on)
}

// Moves the latest evidence into the envelope.
inline fn Sketcher.narrow_from<n>(edit self, counts: Counts) {
  @envelope.narrow(@bounds[counts.bounds..])
  for id in @used_memos[counts.memos..] { @envelope.narrow(@memos.bounds_of(@memos.get(id))) }
  for cap in @caps[counts.caps..] { @envelope.cap(cap) }
  @caps.truncate(counts.caps)
  @bounds.truncate(counts.bounds)
  @used_memos.truncate(counts.memos)
}

// Returns a ramp to the lowest column in the way that has room for one, and its blocks. The first
// ramp is the cheapest to any of them instead, which is slower to find, but it only gets cheaper as
// it's built. No ramp has changed the terrain of a column that's in the way.
inline fn Sketcher.next_ramp<n>(edit self, terrain: Terrain<n>) -> (MemoId, Int)? {
  var in_the_way = @grid.around(@ground.climbable).without(@ground.climbable)
  var best: (MemoId, Int)? = none
  var to_beat = no_limit
  room = @ground.climbable.count()
  while best is none or (@stages.is_empty() and to_beat > 1) {
    goals = terrain.lowest(in_the_way)
    top = @ground.heights[goals.first() else break]

    // A ramp, its footing and the way up to that take a climbable column for each level.
    if top > room { break }
    if @cheapest_ramp(goals, top, to_beat) is some(id) {
      to_beat = @memos.get(id).blocks
      best = (id, to_beat)
    }

    in_the_way = in_the_way.without(goals)
  }

  best
}

// Returns a ramp of fewer blocks than `to_beat`, to any of some goals that are `top` high.
inline fn Sketcher.cheapest_ramp<n>(edit self, goals: Board<n>, top: u8, to_beat: u16) -> MemoId? {
  var beside = @grid.around(goals).within(@ground.climbable)
  beside.remove(@grid.supply)
  starts = beam.best_starts(@grid, @ground.heights, goals, beside, top)

  // Nothing beats a ramp of one block, so those are asked about singly, which shares more memos.
  var followed = 0
  var found: MemoId? = none
  while found is none and followed < beam_width and start_blocks(starts[followed]) == 1 {
    found = @ask(Question { starts: beam.only(starts[followed]), top, to_beat: 2 }, to_beat)
    followed += 1
  }

  var passed_over = if found is none { to_beat } else { 1 }
  if max(start_blocks(starts[0]), 2) < passed_over {
    found = @ask(Question { starts, top, to_beat: no_limit }, to_beat)
    followed = starts.count(start => start != no_entry)
    passed_over = no_limit
  }

  @rely_on_starts(starts, followed, beside, top, passed_over)
  found
}

inline fn Sketcher.ask<n>(edit self, question: Question, to_beat: u16) -> MemoId? {
  id = @memos.search(@grid, edit @ground, question)
  @used_memos.push(id)
  if @memos.get(id).blocks < min(question.to_beat, to_beat) { id } else { none }
}

// The starts that were followed have to stay as they are. The other columns beside the goals may be
// raised, as long as they'd still come after those, and cost at least `passed_over` if there's room
// for them in the beam.
inline fn Sketcher.rely_on_starts<n>(
  edit self,
  starts: Shortlist,
  followed: Int,
  beside: Board<n>,
  top: Int,
  passed_over: Int,
) {
  var fewest_blocks = if followed == beam_width { 0 } else { passed_over }
  if followed > 0 {
    fewest_blocks = max(fewest_blocks, start_blocks(starts[followed - 1]) + 1)
  }

  var cap = Cap { columns: beside, high: u8(max(top - 1 - fewest_blocks, 0)) }
  for k, start in starts {
    if start == no_entry or top - 1 - start_blocks(start) <= cap.high and k >= followed { break }
    column = beam.start_column(@grid, start)
    height = @ground.heights[column]
    if height == 0 { break }
    cap.columns.remove(column)
    @bounds.push(Bound { column, low: if k < followed { height } else { 0 }, high: height })

    // More may tie with the last start, and would have been left out.
    if k == beam_width - 1 {
      others = cap.columns
      others.each(other => {
        if @ground.heights[other] == height {
          cap.columns.remove(other)
          @bounds.push(Bound { column: u16(other), low: 0, high: height })
        }
      })
    }
  }

  @caps.push(cap)
}
