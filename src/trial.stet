// Tries a ramp out. It fails if it would wall off its own foot, or anything else that could be
// climbed. Only a few columns can lose their way in, so this looks for a way to each of those,
// instead of flooding the whole site.
import ./board { Board, Grid }

// The site as a sketch has left it so far.
pub data Ground<n> { heights: List<u8>, climbable: Board<n> }

// The lists are kept between trials to save allocating them.
pub type Trial<n> {
  pub readonly gained: List<u16> = [],  // the columns that the last ramp made climbable
  old_heights: List<u8> = [],           // of the ramp's columns
  pending: List<u16> = [],
  detours: List<u16> = [],
}

pub fn Trial.new<n>() -> Trial<n> { Trial {} }

// The ramp's columns are given from the top down, and lead to a column that's `top` high. The
// ground is left as it was.
pub fn Trial.passes<n>(
  edit self,
  grid: Grid<n>,
  edit ground: Ground<n>,
  ramp: [u16],
  top: Int,
) -> Bool {
  @old_heights.clear()
  for i, column in ramp {
    @old_heights.push(replace(edit ground.heights[column], u8(top - 1 - i)))
  }

  passed = @keeps_every_way(grid, ground, ramp)
  for i, column in ramp { ground.heights[column] = @old_heights[i] }
  passed
}

fn Trial.keeps_every_way<n>(edit self, grid: Grid<n>, ground: Ground<n>, ramp: [u16]) -> Bool {
  if not @has_way_to(grid, ground.heights, ground.climbable, ramp[ramp.size - 1]) { return false }
  climbable = @climb_from(grid, ground, ramp)

  // A way that crossed the ramp can now come up it, unless the ramp is lower than what was there.
  for i, column in ramp {
    (was, height) = (Int(@old_heights[i]), Int(ground.heights[column]))
    if was <= height { continue }
    for other in grid.neighbors[column] {
      is_stranded = height + 1 < ground.heights[other] <= was + 1
      if is_stranded and not @has_way_to(grid, ground.heights, climbable, other) { return false }
    }
  }

  true
}

// Returns what can be climbed once the ramp can.
fn Trial.climb_from<n>(edit self, grid: Grid<n>, ground: Ground<n>, ramp: [u16]) -> Board<n> {
  var climbable = ground.climbable
  @gained.clear()
  @pending.clear()
  @pending.extend(ramp)
  while @pending.pop() is some(column) {
    for other in grid.neighbors[column] {
      if not climbable.has(other) and ground.heights[other] <= Int(ground.heights[column]) + 1 {
        climbable.add(other)
        @gained.push(other)
        @pending.push(other)
      }
    }
  }

  climbable
}

// Searches backward from a column, for a way up from the supply point through the allowed columns.
// It goes straight for the supply point, and takes detours only when that leads nowhere.
fn Trial.has_way_to<n>(
  edit self,
  grid: Grid<n>,
  heights: [u8],
  allowed: Board<n>,
  end: u16,
) -> Bool {
  var unvisited = allowed
  unvisited.remove(end)
  @pending.clear()
  @detours.clear()
  @pending.push(end)
  while @pending.pop() is some(column) {
    if column == grid.supply { return true }
    for other in grid.neighbors[column] {
      if not unvisited.has(other) or heights[column] > Int(heights[other]) + 1 { continue }
      unvisited.remove(other)
      if grid.distances[other] < grid.distances[column] {
        @pending.push(other)
      } else {
        @detours.push(other)
      }
    }

    if @pending.is_empty() { swap(edit @pending, edit @detours) }
  }

  false
}
