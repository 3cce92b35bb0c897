// One state of the search in full, and the placements and removals that lead on from it. It's
// changed a block at a time, and floods again only if a change opened or closed a way.
//
// Any walk can be undone, so a state says only which region the robot is in. If that region has the
// supply point, the robot can fetch or return a block at will, and so its load is left out too.
import ./bits { has_bit }
import ./board { Board, Grid, WordSet, word_of }
import ./ground { work_is_inside }
import ./scene { Column }
import ./terrain { Job, PlaneCount, Terrain, Work }

// If the robot can reach the supply point, it's there and unloaded. Otherwise it's cut off, and is
// on the first column of its region.
pub data Robot { column: Column, is_loaded: Bool }

pub inline fn Robot.at_supply<n>(grid: Grid<n>) -> Robot {
  Robot { column: grid.supply, is_loaded: false }
}

pub inline fn Robot.is_cut_off<n>(self, grid: Grid<n>) -> Bool { @column != grid.supply }

pub type Site<n> {
  pub readonly terrain: Terrain<n>,
  pub readonly robot: Robot,
  pub readonly region: Board<n> = Board<n>.empty(),
  pub readonly climbable: Board<n> = Board<n>.empty(),  // from the supply point

  // What has happened since those two were flooded.
  has_closed_way: Bool = true,
  opened: WordSet = 0,
}
  claim @has_closed_way
    or (@region.holds(@robot.column) and @terrain.ground().leaks_only_from(@region.words, @opened))

pub spec fn Site.is_on<n>(self, grid: Grid<n>) -> Bool { @terrain.floor == grid.floor() }

pub spec fn Site.is_settled<n>(self) -> Bool { not @has_closed_way and @opened == 0 }

pub fn Site.new<n>(grid: Grid<n>, heights: [u8], plane_count: PlaneCount) -> Site<n> {
  proved require heights.size == grid.floor().size
  claim result.is_on(grid)

  robot = Robot.at_supply(grid)
  var site = Site { terrain: Terrain.new(grid, heights, plane_count), robot }
  site.settle(grid, robot)
  site
}

// Whether a job makes a step into a cliff, or a cliff into a step.
data Effect { closes_way: Bool, opens_way: Bool }

inline fn Site.effect<n>(self, grid: Grid<n>, job: Job) -> Effect {
  proved require @is_on(grid)
  claim result.opens_way or every other: Int {
    if grid.floor().joins(job.column, other) {
      @terrain.ground().rise(job.column, other) != 2 * job.work.change
    }
  }

  height = Int(@terrain.heights[job.column])
  var closes_way = false, opens_way = false
  for other in grid.neighbors[job.column] {
    rise = @terrain.heights[other] - height
    closes_way |= rise == -job.work.change
    opens_way |= rise == 2 * job.work.change
  }

  Effect { closes_way, opens_way }
}

inline fn words_around<n>(grid: Grid<n>, column: Column) -> WordSet {
  claim every other: Int {
    if other == column or grid.floor().joins(column, other) { has_bit(result, other / 64) }
  }

  [north, west, east, south] = grid.neighbors[column]

  word_of(column) | word_of(north) | word_of(west) | word_of(east) | word_of(south)
}

// After any number of these, call settle.
pub inline fn Site.apply<n>(edit self, grid: Grid<n>, job: Job) {
  proved require @is_on(grid)
  claim @is_on(grid)

  effect = @effect(grid, job)
  @has_closed_way |= effect.closes_way
  if effect.opens_way { @opened |= words_around(grid, job.column) }
  @terrain.apply(grid, job)
}

pub fn Site.settle<n>(edit self, grid: Grid<n>, robot: Robot) {
  proved require @is_on(grid)
  claim @is_settled() and @robot == robot and identical(@terrain, old @terrain)

  if @has_closed_way or robot.column != @robot.column {
    @region = Board.only(robot.column)
    @terrain.walk(grid, edit @region, word_of(robot.column), :everywhere)
  } else {
    @terrain.walk(grid, edit @region, @opened, :everywhere)
  }

  if @has_closed_way {
    @climbable = Board.only(grid.supply)
    @terrain.climb(grid, edit @climbable, word_of(grid.supply))
  } else {
    @terrain.climb(grid, edit @climbable, @opened)
  }

  (@robot, @has_closed_way, @opened) = (robot, false, 0)
}

// What the robot can do next. Placements at the ceiling are left out, since no Terrain could hold
// their result.
pub data Choices<n> { placements: Board<n>, removals: Board<n>, meets_ceiling: Bool }

pub inline fn Site.choices<n>(self, grid: Grid<n>) -> Choices<n> {
  proved require @is_on(grid) and @is_settled()

  // No work that the robot could walk to is missed, unless it would take a kept block.
  claim every column: Int {
    if not @robot.is_loaded
        and @terrain.ground().can_get_at(@robot.column, :remove, column)
        and @terrain.heights[column] > grid.kept[column] {
      result.removals.holds(column)
    }
  }

  claim every column: Int {
    if (@robot.is_loaded or @robot.column == grid.supply)
        and column != grid.supply
        and @terrain.ground().can_get_at(@robot.column, :place, column) {
      result.placements.holds(column) or result.meets_ceiling
    }
  }

  proof work_is_inside(@terrain.ground(), @robot.column, @region.words)
  can_place = @robot.is_loaded or not @robot.is_cut_off(grid)
  placements = if can_place { @terrain.placements(grid, @region) } else { Board<n>.empty() }
  too_tall = placements.within(@terrain.at_ceiling())
  var removals = @terrain.removals(grid, @region)
  if not grid.starts_bare {
    removals = removals.within(grid.above_kept(@terrain.heights))
  }

  Choices {
    placements: placements.without(too_tall),
    removals: if @robot.is_loaded { Board<n>.empty() } else { removals },
    meets_ceiling: not too_tall.is_empty(),
  }
}

// The likeliest work comes first. Within each group, the search tries the tallest columns first.
pub inline fn Choices.in_order<n>(self, sketched: Board<n>) -> [(Work, Board<n>); 3] {
  [
    (:place, @placements.within(sketched)),
    (:remove, @removals),
    (:place, @placements.without(sketched)),
  ]
}

// Returns where one of the choices would leave the robot. Wherever it stands, it can still step
// onto the column, so there's only one answer.
pub inline fn Site.robot_after<n>(edit self, grid: Grid<n>, job: Job) -> Robot {
  proved require @is_on(grid)
  claim @is_on(grid)

  effect = @effect(grid, job)
  if not effect.closes_way {
    if not @robot.is_cut_off(grid) { return @robot }
    if not effect.opens_way {
      return Robot { column: @robot.column, is_loaded: job.work is :remove }
    }
  }

  @flood_for_robot(grid, job)
}

fn Site.flood_for_robot<n>(edit self, grid: Grid<n>, job: Job) -> Robot {
  proved require @is_on(grid)
  claim @is_on(grid) and @terrain.heights == old @terrain.heights

  var region = Board<n>.only(job.column)
  @terrain.apply(grid, job)
  @terrain.walk(grid, edit region, word_of(job.column), :until_supply)
  @terrain.apply(grid, job.undone())
  if region.has(grid.supply) { return Robot.at_supply(grid) }
  column = region.first() else panic("a region has the column that it was flooded from")
  Robot { column, is_loaded: job.work is :remove }
}

// Returns true if one of the choices plainly leaves the climbable columns as they are.
pub inline fn Site.keeps_climbable<n>(self, grid: Grid<n>, job: Job, robot: Robot) -> Bool {
  proved require @is_on(grid)

  effect = @effect(grid, job)
  if @can_lose_climbable(grid, job, robot, effect) { return false }
  not effect.opens_way
    or (@climbable.has(job.column)
      and grid.neighbors[job.column].all(other => @climbable.has(other)))
}

// A column that's raised can be left in all the ways that it could before, so nothing is lost as
// long as it can still be reached.
inline fn Site.can_lose_climbable<n>(
  self,
  grid: Grid<n>,
  job: Job,
  robot: Robot,
  effect: Effect,
) -> Bool {
  effect.closes_way
    and @climbable.has(job.column)
    and (job.work is :remove or robot.is_cut_off(grid))
}

// Calls `look` with the terrain and the climbable columns as they'd be after one of the choices,
// which leaves the robot as given.
pub inline fn Site.preview<n, R: Owned, E>(
  edit self,
  grid: Grid<n>,
  job: Job,
  robot: Robot,
  look: fn(Terrain<n>, Board<n>) -> R fails E,
) -> R {
  proved require @is_on(grid)
  claim @is_on(grid)

  effect = @effect(grid, job)
  can_lose = @can_lose_climbable(grid, job, robot, effect)
  @terrain.apply(grid, job)
  var climbable = copy @climbable
  if can_lose {
    climbable = Board.only(grid.supply)
    @terrain.climb(grid, edit climbable, word_of(grid.supply))
  } else if effect.opens_way {
    @terrain.climb(grid, edit climbable, words_around(grid, job.column))
  }

  seen = look(@terrain, climbable) catch e {
    @terrain.apply(grid, job.undone())
    fail e
  }

  @terrain.apply(grid, job.undone())
  prove @terrain.heights == old @terrain.heights
  seen
}
