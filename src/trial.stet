// Tries a ramp out. It fails if it would wall off its own foot, or anything else that could be
// climbed. Only a few columns can lose their way in, so this looks for a way to each of those,
// instead of flooding the whole site.
import ./board { Board, Grid }
import ./evidence { Evidence, any_height }

// The site as a sketch has left it so far.
pub data Ground<n> { heights: List<u8>, climbable: Board<n> }

// The lists are kept between trials to save allocating them.
pub type Trial<n> {
  pub evidence: Evidence<n>,
  pub readonly gained: List<u16> = [],  // the columns that the last ramp made climbable
  on_ramp: Board<n> = Board<n>.empty(),
  old_heights: List<u8> = [],  // of the ramp's columns
  pending: List<u16> = [],
  detours: List<u16> = [],
  drops: List<u16> = [],
  next_on_way: List<u16>,
}

pub fn Trial.new<n>() -> Trial<n> {
  Trial { evidence: Evidence<n>.new(), next_on_way: List.filled(64 * n, 0) }
}

// The ramp's columns are given from the top down, and lead to a column that's `top` high. The
// ground is left as it was.
pub fn Trial.passes<n>(
  edit self,
  grid: Grid<n>,
  edit ground: Ground<n>,
  ramp: [u16],
  top: Int,
) -> Bool {
  @old_heights.clear()
  for i, column in ramp {
    @old_heights.push(replace(edit ground.heights[column], u8(top - 1 - i)))
    @on_ramp.add(column)
  }

  passed = @keeps_every_way(grid, ground, ramp)
  for i, column in ramp {
    ground.heights[column] = @old_heights[i]
    @on_ramp.remove(column)
  }

  passed
}

// The ramp's own heights don't depend on the ground.
inline fn Trial.rely_on<n>(edit self, column: u16, low: u8, high: u8) {
  if not @on_ramp.has(column) { @evidence.limit(column, low, high) }
}

fn Trial.keeps_every_way<n>(edit self, grid: Grid<n>, ground: Ground<n>, ramp: [u16]) -> Bool {
  if not @has_way_to(grid, ground.heights, ground.climbable, ramp[ramp.size - 1]) { return false }
  climbable = @climb_from(grid, ground, ramp)

  // A way that crossed the ramp can now come up it, unless the ramp is lower than what was there.
  for i, column in ramp {
    (was, height) = (@old_heights[i], ground.heights[column])
    @evidence.limit(column, if was > height { was } else { 0 }, max(was, height))
    if was <= height { continue }
    for other in grid.neighbors[column] {
      beside = ground.heights[other]
      @rely_on(other, beside, beside)
      is_stranded = Int(height) + 1 < beside <= Int(was) + 1
      if is_stranded and not @has_way_to(grid, ground.heights, climbable, other) { return false }
    }
  }

  true
}

// Returns what can be climbed once the ramp can.
fn Trial.climb_from<n>(edit self, grid: Grid<n>, ground: Ground<n>, ramp: [u16]) -> Board<n> {
  var climbable = ground.climbable
  @gained.clear()
  @pending.clear()
  @pending.extend(ramp)
  while @pending.pop() is some(column) {
    for other in grid.neighbors[column] {
      @evidence.ask(other)
      if climbable.has(other) { continue }
      height = ground.heights[other]
      @evidence.limit(other, height, height)
      if height <= Int(ground.heights[column]) + 1 {
        climbable.add(other)
        @gained.push(other)
        @pending.push(other)
      }
    }
  }

  climbable
}

// Searches backward from a column, for a way up from the supply point through the allowed columns.
// It goes straight for the supply point, and takes detours only when that leads nowhere. It goes
// over higher columns last of all, since those are the likeliest to change.
fn Trial.has_way_to<n>(
  edit self,
  grid: Grid<n>,
  heights: [u8],
  allowed: Board<n>,
  end: u16,
) -> Bool {
  var unvisited = allowed
  unvisited.remove(end)
  @pending.clear()
  @detours.clear()
  @drops.clear()
  @pending.push(end)
  while @pending.pop() is some(column) {
    if column == grid.supply {
      @rely_on_way(heights, column, end)
      return true
    }

    for other in grid.neighbors[column] {
      if not unvisited.has(other) or heights[column] > Int(heights[other]) + 1 { continue }
      unvisited.remove(other)
      @next_on_way[other] = column
      if heights[other] > Int(heights[column]) + 1 {
        @drops.push(other)
      } else if heights[other] <= heights[column]
          and grid.distances[other] < grid.distances[column] {
        @pending.push(other)
      } else {
        @detours.push(other)
      }
    }

    if @pending.is_empty() { swap(edit @pending, edit @detours) }
    if @pending.is_empty() { swap(edit @pending, edit @drops) }
  }

  @rely_on_walls(grid, heights, allowed, allowed.without(unvisited))
  false
}

// A way stays open as long as none of its steps rises by more than one.
fn Trial.rely_on_way<n>(edit self, heights: [u8], start: u16, end: u16) {
  var column = start, high = any_height
  while column != end {
    next = @next_on_way[column]
    low = min(heights[column], heights[next])
    @rely_on(column, low, high)
    (column, high) = (next, low.saturating_add(1))
  }

  @rely_on(end, 0, high)
}

// Some columns stay walled off as long as each of their neighbors is too low, or can't be climbed.
fn Trial.rely_on_walls<n>(
  edit self,
  grid: Grid<n>,
  heights: [u8],
  allowed: Board<n>,
  inside: Board<n>,
) {
  inside.each(column => {
    for other in grid.neighbors[column] {
      if not allowed.has(other) {
        @evidence.ask(other)
      } else if not inside.has(other) {
        high = min(heights[other] + 1, heights[column] - 2)
        @rely_on(u16(column), high + 2, any_height)
        @rely_on(other, 0, high)
      }
    }
  })
}
