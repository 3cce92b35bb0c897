// The states that the search visits, and the placements and removals between them.
//
// Any walk can be undone, so a state says only which region the robot is in. If that region has the
// supply point, the robot can fetch or return a block at will, and so its load is left out too.
import ./board { Board, Grid }
import ./scene { Column }
import ./terrain { Terrain }

// If the robot can reach the supply point, it's there and unloaded. Otherwise it's cut off, and is
// on the first column of its region.
pub data State<n> { terrain: Terrain<n>, robot: Column, is_loaded: Bool }

pub type Work = place | remove

pub inline fn State.at_supply<n>(grid: Grid<n>, terrain: Terrain<n>) -> State<n> {
  State { terrain, robot: grid.supply, is_loaded: false }
}

pub inline fn State.is_cut_off<n>(self, grid: Grid<n>) -> Bool { @robot != grid.supply }

pub inline fn State.region<n>(self, grid: Grid<n>) -> Board<n> { @terrain.walkable(grid, @robot) }

// What the robot can do next. Placements at the ceiling are left out, since no Terrain could hold
// their result.
pub data Choices<n> {
  region: Board<n>,
  placements: Board<n>,
  removals: Board<n>,
  meets_ceiling: Bool,
}

pub fn State.choices<n>(self, grid: Grid<n>) -> Choices<n> {
  region = @region(grid)
  can_place = @is_loaded or not @is_cut_off(grid)
  placements = if can_place { @terrain.placements(grid, region) } else { Board<n>.empty() }
  too_tall = placements.within(@terrain.at_ceiling())
  Choices {
    region,
    placements: placements.without(too_tall),
    removals: if @is_loaded { Board<n>.empty() } else { @terrain.removals(grid, region) },
    meets_ceiling: not too_tall.is_empty(),
  }
}

// Visits each state that one of the choices can lead to. There may be several, since the work can
// split the region, and the robot chooses which side to stand on.
pub inline fn State.each_result<n>(
  self,
  grid: Grid<n>,
  region: Board<n>,
  work: Work,
  column: Column,
  visit: fn(State<n>),
) {
  height = @terrain.height(column)
  (level, new_height) = match work {
    :place => (height, height + 1)
    :remove => (height - 1, height - 1)
  }

  var terrain = @terrain, stands = region
  terrain.set_height(column, new_height)
  grid.each_neighbor(column, stand => {
    if not stands.has(stand) or terrain.height(stand) != level { return }
    new_region = terrain.walkable(grid, stand)
    stands = stands.without(new_region)
    visit(
      if new_region.has(grid.supply) {
        State.at_supply(grid, terrain)
      } else {
        robot = new_region.first() else panic("a region has the column that it was flooded from")
        State { terrain, robot, is_loaded: work is :remove }
      }
    )
  })
}
