// Tries a ramp out. It fails if it would wall off its own foot, or anything else that could be
// climbed. Only a few columns can lose their way in, so this looks for a way to each of those,
// instead of flooding the whole site.
import ./board { Board, Grid }
import ./evidence { Evidence, any_height }

// The site as a sketch has left it so far.
pub data Draft<n> { heights: List<u8>, climbable: Board<n> }

// The lists are kept between trials to save allocating them.
pub type Trial<n> {
  pub evidence: Evidence<n>,
  pub readonly gained: List<u16> = [],  // the columns that the last ramp made climbable
  pub readonly visit_count: Int = 0,    // of columns, in all of its searches for a way
  on_ramp: Board<n> = Board<n>.empty(),
  old_heights: List<u8> = [],  // of the ramp's columns
  pending: List<u16> = [],
  sidesteps: List<u16> = [],
  drops: List<u16> = [],
  next_on_way: List<u16>,

  // For each column on a way that was found before, the one before it. Any other has itself.
  previous_on_way: List<u16>,
}

pub fn Trial.new<n>() -> Trial<n> {
  Trial {
    evidence: Evidence<n>.new(),
    next_on_way: List.filled(64 * n, 0),
    previous_on_way: List.filled_by(64 * n, column => u16(column)),
  }
}

// The ramp's columns are given from the top down, and lead to a column that's `top` high. The
// draft is left as it was.
pub fn Trial.passes<n>(
  edit self,
  grid: Grid<n>,
  edit draft: Draft<n>,
  ramp: [u16],
  top: Int,
) -> Bool {
  @old_heights.clear()
  for i, column in ramp {
    @old_heights.push(replace(edit draft.heights[column], u8(top - 1 - i)))
    @on_ramp.add(column)
  }

  passed = @keeps_every_way(grid, draft, ramp)
  for i, column in ramp {
    draft.heights[column] = @old_heights[i]
    @on_ramp.remove(column)
  }

  passed
}

// The ramp's own heights don't depend on the draft.
inline fn Trial.rely_on<n>(edit self, column: u16, low: u8, high: u8) {
  if not @on_ramp.has(column) { @evidence.limit(column, low, high) }
}

fn Trial.keeps_every_way<n>(edit self, grid: Grid<n>, draft: Draft<n>, ramp: [u16]) -> Bool {
  if not @has_way_to(grid, draft.heights, draft.climbable, ramp[ramp.size - 1]) { return false }
  climbable = @climb_from(grid, draft, ramp)

  // A way that crossed the ramp can now come up it, unless the ramp is lower than what was there.
  for i, column in ramp {
    (was, height) = (@old_heights[i], draft.heights[column])
    @evidence.limit(column, if was > height { was } else { 0 }, max(was, height))
    if was <= height { continue }
    for other in grid.neighbors[column] {
      beside = draft.heights[other]
      @rely_on(other, beside, beside)
      is_stranded = Int(height) + 1 < beside <= Int(was) + 1
      if is_stranded and not @has_way_to(grid, draft.heights, climbable, other) { return false }
    }
  }

  true
}

// Returns what can be climbed once the ramp can.
fn Trial.climb_from<n>(edit self, grid: Grid<n>, draft: Draft<n>, ramp: [u16]) -> Board<n> {
  var climbable = draft.climbable
  @gained.clear()
  @pending.clear()
  @pending.extend(ramp)
  while @pending.pop() is some(column) {
    for other in grid.neighbors[column] {
      @evidence.ask(other)
      if climbable.has(other) { continue }
      height = draft.heights[other]
      @evidence.limit(other, height, height)
      if height <= Int(draft.heights[column]) + 1 {
        climbable.add(other)
        @gained.push(other)
        @pending.push(other)
      }
    }
  }

  climbable
}

// Searches backward from a column, for a way up from the supply point through the allowed columns.
// It goes straight for the supply point, and steps aside only when that leads nowhere. It goes
// over higher columns last of all, since those are the likeliest to change.
fn Trial.has_way_to<n>(
  edit self,
  grid: Grid<n>,
  heights: [u8],
  allowed: Board<n>,
  end: u16,
) -> Bool {
  var unvisited = allowed
  unvisited.remove(end)
  @pending.clear()
  @sidesteps.clear()
  @drops.clear()
  @pending.push(end)
  while @pending.pop() is some(column) {
    @visit_count += 1
    if @has_known_way(grid, heights, column) {
      @rely_on_way(grid, heights, column, end)
      return true
    }

    for other in grid.neighbors[column] {
      if not unvisited.has(other) or heights[column] > Int(heights[other]) + 1 { continue }
      unvisited.remove(other)
      @next_on_way[other] = column
      if heights[other] > Int(heights[column]) + 1 {
        @drops.push(other)
      } else if heights[other] <= heights[column]
          and grid.distances[other] < grid.distances[column] {
        @pending.push(other)
      } else {
        @sidesteps.push(other)
      }
    }

    if @pending.is_empty() { swap(edit @pending, edit @sidesteps) }
    if @pending.is_empty() { swap(edit @pending, edit @drops) }
  }

  @rely_on_walls(grid, heights, allowed, allowed.without(unvisited))
  false
}

// Returns whether the way that was last found to a column is still open, and forgets it if not.
inline fn Trial.has_known_way<n>(edit self, grid: Grid<n>, heights: [u8], end: u16) -> Bool {
  var column = end
  while column != grid.supply {
    previous = @previous_on_way[column]
    if previous == column or heights[column] > Int(heights[previous]) + 1 {
      var stale = end
      while @previous_on_way[stale] != stale and stale != previous {
        stale = replace(edit @previous_on_way[stale], stale)
      }

      return false
    }

    column = previous
  }

  true
}

// Extends the known way to `joint` as far as `end`. It stays open as long as none of its steps
// rises by more than one.
fn Trial.rely_on_way<n>(edit self, grid: Grid<n>, heights: [u8], joint: u16, end: u16) {
  var column = joint
  while column != end {
    @previous_on_way[@next_on_way[column]] = column
    column = @next_on_way[column]
  }

  var low: u8 = 0
  while column != grid.supply {
    previous = @previous_on_way[column]
    level = min(heights[previous], heights[column])
    @rely_on(column, low, level.saturating_add(1))
    (column, low) = (previous, level)
  }
}

// Some columns stay walled off as long as each of their neighbors is too low, or can't be climbed.
fn Trial.rely_on_walls<n>(
  edit self,
  grid: Grid<n>,
  heights: [u8],
  allowed: Board<n>,
  inside: Board<n>,
) {
  inside.each(column => {
    for other in grid.neighbors[column] {
      if not allowed.has(other) {
        @evidence.ask(other)
      } else if not inside.has(other) {
        high = min(heights[other] + 1, heights[column] - 2)
        @rely_on(u16(column), high + 2, any_height)
        @rely_on(other, 0, high)
      }
    }
  })
}
