// The planner, written plainly: lists of heights, and everything worked out afresh for each state.
// The real one has to give exactly the same answers. This calls none of its code.
import ./model { World }
import ./plan { Step }
import ./scene { Scene }

pub fn reachable(scene: Scene, heights: [u8], start: Int, max_drop: Int) -> List<Bool> {
  var is_reached = List.filled(heights.size, false), pending: List<Int> = [start]
  is_reached[start] = true
  while pending.pop() is some(from) {
    for to in neighbors(scene, from) {
      if to >= 0 and not is_reached[to] and -max_drop <= Int(heights[to]) - heights[from] <= 1 {
        is_reached[to] = true
        pending.push(to)
      }
    }
  }

  is_reached
}

// North, west, east and south, with -1 for one that's off the site.
fn neighbors(scene: Scene, column: Int) -> [Int; 4] {
  (x, y) = (column % scene.width, column / scene.width)
  [
    if y > 0 { column - scene.width } else { -1 },
    if x > 0 { column - 1 } else { -1 },
    if x + 1 < scene.width { column + 1 } else { -1 },
    if y + 1 < scene.rows { column + scene.width } else { -1 },
  ]
}

fn columns_where(scene: Scene, test: fn(Int) -> Bool) -> List<Int> {
  List.filled_by(scene.target.size, column => column).filter(test)
}

// The sketch.

pub data Sketch { blocks: Int, columns: List<Int>, first_blocks: Int?, out_of_reach: Int }

data Draft { heights: List<u8>, is_climbable: List<Bool> }

fn draft_of(scene: Scene, heights: [u8]) -> Draft {
  Draft { heights: copy heights, is_climbable: reachable(scene, heights, scene.supply, 255) }
}

// A path runs from the column that a ramp leads to, down to the ramp's lowest column so far.
data Partial { path: List<Int>, blocks: Int, base: Int }

data Ramp { partial: Partial, after: Draft }

// Returns the columns that can't be climbed, and have to come down or are on a site that was bare.
fn wanted(scene: Scene, draft: Draft) -> List<Int> {
  was_bare = scene.start.all(height => height == 0)
  columns_where(scene, column => {
    not draft.is_climbable[column] and (was_bare or draft.heights[column] > scene.start[column])
  })
}

pub fn sketch(scene: Scene, heights: [u8]) -> Sketch {
  var draft = draft_of(scene, heights)
  out_of_reach = wanted(scene, draft).size
  var sum = Sketch { blocks: 0, columns: [], first_blocks: none, out_of_reach }
  while next_ramp(scene, draft, sum.first_blocks is none) is some(ramp) {
    if sum.first_blocks is none { sum.first_blocks = ramp.partial.blocks }
    sum.blocks += ramp.partial.blocks
    for column in ramp.partial.path[1..] { sum.columns.push_unique(column) }
    draft = ramp.after
  }

  for column in wanted(scene, draft) {
    height = Int(draft.heights[column])
    sum.blocks += height * (height - 1) / 2
  }

  sum.columns.sort()
  sum
}

fn next_ramp(scene: Scene, draft: Draft, is_first: Bool) -> Ramp? {
  var joined = Set.of(wanted(scene, draft)), pending = wanted(scene, draft)
  while pending.pop() is some(column) {
    for other in neighbors(scene, column) {
      if other < 0 or draft.is_climbable[other] or joined.has(other) { continue }
      joined.add(other)
      pending.push(other)
    }
  }

  in_the_way = columns_where(scene, column => {
    joined.has(column)
      and neighbors(scene, column).any(other => other >= 0 and draft.is_climbable[other])
  })

  var best: Ramp? = none
  for top in Set.of(in_the_way.map(column => draft.heights[column])).keys().sorted() {
    if best is not none and not is_first { break }
    var beam = in_the_way
      .filter(column => draft.heights[column] == top)
      .map(goal => Partial { path: [goal], blocks: 0, base: top })
    for level in reverse 0..Int(top) {
      var offers = List<Partial>()
      for partial in beam {
        to_beat = best?.partial.blocks else Int.max_value()
        if partial.blocks >= to_beat { break }

        var has_footing = false
        for column in neighbors(scene, end_of(partial)) {
          if column < 0 or not draft.is_climbable[column] or partial.path.has(column) { continue }
          base = min(partial.base, draft.heights[column])
          blocks = partial.blocks + level - base
          if base >= level {
            has_footing = true
          } else if column != scene.supply and blocks < to_beat {
            offers.push(Partial { path: partial.path + [column], blocks, base })
          }
        }

        if has_footing and try_ramp(scene, draft, partial) is some(ramp) { best = ramp }
      }

      offers.sort_by(offer => (offer.blocks, (distance(scene, end_of(offer)) - level).abs()))
      beam = []
      for offer in offers {
        if beam.size < 8 and not beam.any(kept => end_of(kept) == end_of(offer)) {
          beam.push(offer)
        }
      }
    }
  }

  best
}

fn end_of(partial: Partial) -> Int { partial.path[partial.path.size - 1] }

fn distance(scene: Scene, column: Int) -> Int {
  (column % scene.width - scene.supply % scene.width).abs()
    + (column / scene.width - scene.supply / scene.width).abs()
}

fn try_ramp(scene: Scene, before: Draft, partial: Partial) -> Ramp? {
  goal = partial.path[0]
  var heights = copy before.heights
  for down, column in partial.path { heights[column] = u8(Int(before.heights[goal]) - down) }
  after = draft_of(scene, heights)
  for column, is_climbable in after.is_climbable {
    if not is_climbable and (column == goal or before.is_climbable[column]) { return none }
  }

  Ramp { partial, after }
}

// The search.

pub type Verdict = found(List<Step>) | impossible | out_of_memory

pub data Answer { verdict: Verdict, state_count: Int, met_ceiling: Bool }

data State { world: World, parent: Int, costs: [Int; 2], is_closed: Bool = false }

type Search {
  scene: Scene,
  states: List<State> = [],
  seen: Set<World> = Set(),
  costs_seen: Set<(Int, Int)> = Set(),
}

fn Search.add(edit self, world: World, parent: Int) -> [Int; 2]? {
  if @seen.has(world) { return none }
  @seen.add(world)

  ramps = sketch(@scene, world.heights)
  var gap = 0
  for column, height in world.heights { gap += (Int(height) - @scene.start[column]).abs() }
  common = gap + if world.robot == @scene.supply { 0 } else { 1 << 48 }
  next = if ramps.out_of_reach == 0 { 0 } else { ramps.first_blocks else (1 << 24) }
  costs = [common + 2 * ramps.blocks, common + 2 * next + (ramps.out_of_reach << 32)]
  @states.push(State { world, parent, costs })
  for order, cost in costs { @costs_seen.add((order, cost)) }
  costs
}

// Returns the newest of the cheapest open states.
fn Search.best(self, order: Int) -> Int? {
  var best: Int? = none
  for id, state in @states {
    if state.is_closed { continue }
    if best is some(other) and @states[other].costs[order] < state.costs[order] { continue }
    best = id
  }

  best
}

// Returns the columns that the robot can raise or lower by one, tallest first.
fn workable(scene: Scene, world: World, change: Int) -> List<Int> {
  if world.robot != scene.supply and world.is_loaded != (change > 0) { return [] }
  region = reachable(scene, world.heights, world.robot, 1)
  columns = columns_where(scene, column => {
    column != scene.supply
      and Int(world.heights[column]) + change >= min(scene.start[column], scene.target[column])
      and stands(scene, world.heights, column, change).any(stand => region[stand])
  })

  columns.sorted_by(column => -Int(world.heights[column]))
}

fn stands(scene: Scene, heights: [u8], column: Int, change: Int) -> List<Int> {
  level = Int(heights[column]) + min(change, 0)
  neighbors(scene, column).filter(other => other >= 0 and heights[other] == level)
}

fn worked(scene: Scene, world: World, column: Int, change: Int) -> World {
  var heights = copy world.heights
  heights[column] = u8(Int(heights[column]) + change)
  region = reachable(scene, heights, column, 1)
  if region[scene.supply] {
    return World { heights, robot: scene.supply, is_loaded: false }
  }

  World { heights, robot: region.find(true) else column, is_loaded: change < 0 }
}

// Returns whether a placement was left out for being above the ceiling.
fn Search.expand(edit self, id: Int, order: Int, ceiling: Int) -> Bool {
  state = @states[id]
  sketched = sketch(@scene, state.world.heights).columns
  unlimited = workable(@scene, state.world, 1)
  placements = unlimited.filter(column => state.world.heights[column] < ceiling)
  moves = placements.filter(column => sketched.has(column)).map(column => (column, 1))
    + workable(@scene, state.world, -1).map(column => (column, -1))
    + placements.filter(column => not sketched.has(column)).map(column => (column, 1))

  has_improved = moves.any(((column, change)) => {
    @add(worked(@scene, state.world, column, change), id) is some(costs)
      and costs[order] < state.costs[order]
  })

  @states[id].is_closed = not has_improved
  placements.size < unlimited.size
}

// The limit is a number of states, so that a test can give a small one.
pub fn solve(scene: Scene, max_states: Int) -> Answer {
  var ceiling = 1
  while (scene.start + scene.target).any(height => height > ceiling) { ceiling = 2 * ceiling + 1 }

  loop {
    answer = attempt(scene, ceiling, max_states)
    if answer.verdict is not :impossible or not answer.met_ceiling { return answer }
    ceiling = 2 * ceiling + 1
  }
}

// Searches with no column higher than the ceiling.
pub fn attempt(scene: Scene, ceiling: Int, max_states: Int) -> Answer {
  var search = Search { scene }, order = 0, met_ceiling = false
  _ = search.add(World { heights: scene.target, robot: scene.supply, is_loaded: false }, 0)
  while search.best(order) is some(id) {
    state_count = search.states.size
    if search.states[id].world
        == World { heights: scene.start, robot: scene.supply, is_loaded: false } {
      return Answer { verdict: :found(search.steps_from(id)), state_count, met_ceiling }
    }

    for_costs = if scene.target.size > 64 { 4 * search.costs_seen.size } else { 0 }
    if state_count + for_costs >= max_states {
      return Answer { verdict: :out_of_memory, state_count, met_ceiling }
    }

    if search.expand(id, order, ceiling) { met_ceiling = true }
    order = 1 - order
  }

  Answer { verdict: :impossible, state_count: search.states.size, met_ceiling }
}

fn Search.steps_from(self, start: Int) -> List<Step> {
  var changes = List<(Int, Int)>(), id = start
  while id != 0 {
    before = @states[id].world.heights
    id = @states[id].parent
    for column, height in @states[id].world.heights {
      if height != before[column] { changes.push((column, Int(height) - before[column])) }
    }
  }

  route(@scene, changes)
}

// The walking.

// Each change is a column, and 1 to raise it or -1 to lower it.
pub fn route(scene: Scene, changes: [(Int, Int)]) -> List<Step> {
  var steps = List<Step>()
  var world = World { heights: scene.start, robot: scene.supply, is_loaded: false }

  for (column, change) in changes {
    if world.is_loaded != (change > 0) {
      walk(scene, edit world, [scene.supply], edit steps)
      steps.push(if change > 0 { :fetch } else { :give_back })
    }

    walk(scene, edit world, stands(scene, world.heights, column, change), edit steps)
    steps.push(if change > 0 { :place(u16(column)) } else { :remove(u16(column)) })
    world.heights[column] = u8(Int(world.heights[column]) + change)
    world.is_loaded = change < 0
  }

  walk(scene, edit world, [scene.supply], edit steps)
  if world.is_loaded { steps.push(:give_back) }
  steps
}

// A breadth-first search outward from the goals tells each column which way to go.
fn walk(scene: Scene, edit world: World, goals: [Int], edit steps: List<Step>) {
  var toward_goal = List<Int?>.filled(world.heights.size, none), found = copy goals, done = 0
  for goal in goals { toward_goal[goal] = goal }
  while toward_goal[world.robot] is none {
    column = found[done]
    for other in neighbors(scene, column) {
      if other < 0 or toward_goal[other] is not none { continue }
      if (Int(world.heights[other]) - world.heights[column]).abs() <= 1 {
        toward_goal[other] = column
        found.push(other)
      }
    }

    done += 1
  }

  while toward_goal[world.robot] is some(next) and next != world.robot {
    world.robot = next
    steps.push(:walk(u16(next)))
  }
}
