// Puts back the walking that the search left out.
import ./plan { Step }
import ./scene { Neighbors, Scene }
import ./terrain { Job }

const unfound = u16.max_value()

data Waypoint { order: u16 = unfound, distance: u16 = unfound, previous: u16 = 0 }

// A breadth-first search outward from some goals, which goes only as far as it's asked to. When a
// height changes, it forgets just the part of its work that might have gone differently.
type Paths {
  waypoints: List<Waypoint>,  // for each column
  found: List<u16> = [],      // the columns in order
  done: Size = 0,             // how many of those have had their neighbors looked at
}

fn Paths.new(scene: Scene) -> Paths {
  Paths { waypoints: List.filled(scene.target.size, Waypoint {}) }
}

fn Paths.restart(edit self, goals: [u16]) {
  for column in @found { @waypoints[column] = Waypoint {} }
  @found.clear()
  @done = 0
  for goal in goals { @add(goal, goal, 0) }
}

inline fn Paths.add(edit self, column: u16, previous: u16, distance: u16) {
  @waypoints[column] = Waypoint { order: u16(@found.size), distance, previous }
  @found.push(column)
}

// Searches on until the column is found, and returns how far it is from the nearest goal.
fn Paths.distance(edit self, map: HeightMap, wanted: u16) -> Int {
  while @waypoints[wanted].order == unfound {
    column = @found.get(@done) else panic("the search only gives jobs that the robot can walk to")
    (height, distance) = (map.heights[column], @waypoints[column].distance + 1)
    for other in map.neighbors[column] {
      if (@waypoints[other].order == unfound) & can_step(height, map.heights[other]) {
        @add(other, column, distance)
      }
    }

    @done += 1
  }

  @waypoints[wanted].distance
}

// Call this when the robot becomes able or unable to step between two neighbors.
fn Paths.note_change(edit self, a: u16, b: u16) {
  order = min(@waypoints[a].order, @waypoints[b].order)
  later = if @waypoints[a].order == order { b } else { a }
  if order >= @done or @was_found_before(later, order) { return }

  @done = order
  while @found.last() is some(column) and not @was_found_before(column, order) {
    @waypoints[column] = Waypoint {}
    _ = @found.pop()
  }
}

// Returns whether a column had been found before the search looked around the one in that order.
inline fn Paths.was_found_before(self, column: u16, order: u16) -> Bool {
  waypoint = @waypoints[column]
  waypoint.distance == 0
    or (waypoint.order != unfound and @waypoints[waypoint.previous].order < order)
}

data HeightMap { neighbors: List<Neighbors>, heights: List<u8> }

inline fn can_step(from: u8, to: u8) -> Bool { (Int(to) - from).abs() <= 1 }

type Walker {
  map: HeightMap,
  supply: u16,
  at: u16,
  is_loaded: Bool = false,
  from_supply: Paths,  // is kept up to date, since nearly every walk starts or ends there
  from_stands: Paths,
  stands: List<u16> = [],
  steps: List<Step> = [],
}

fn Walker.new(scene: Scene) -> Walker {
  supply = u16(scene.supply)
  var from_supply = Paths.new(scene)
  from_supply.restart([supply])
  Walker {
    map: HeightMap { neighbors: scene.neighbors(), heights: scene.start },
    supply,
    at: supply,
    from_supply,
    from_stands: Paths.new(scene),
  }
}

// The robot visits the supply point only when its load is wrong for the next job, so a block that
// it has just removed goes straight to the next placement.
pub fn steps_for(scene: Scene, jobs: [Job]) -> List<Step> {
  var walker = Walker.new(scene)
  for job in jobs {
    walker.set_load(job.work is :place)
    walker.walk_to(job)
    walker.work(job)
  }

  walker.set_load(false)
  walker.walk_home()
  walker.steps
}

fn Walker.set_load(edit self, is_loaded: Bool) {
  if @is_loaded == is_loaded { return }
  @walk_home()
  @steps.push(if is_loaded { :fetch } else { :give_back })
  @is_loaded = is_loaded
}

fn Walker.work(edit self, job: Job) {
  column = u16(job.column)
  before = @map.heights[column]
  after = if job.work is :place { before + 1 } else { before - 1 }
  for other in @map.neighbors[column] {
    height = @map.heights[other]
    if can_step(before, height) != can_step(after, height) {
      @from_supply.note_change(column, other)
    }
  }

  @map.heights[column] = after
  @steps.push(if job.work is :place { :place(column) } else { :remove(column) })
  @is_loaded = job.work is :remove
}

fn Walker.walk_home(edit self) {
  follow(edit @from_supply, @map, @at, edit @steps)
  @at = @supply
}

// Walks to the nearest column that the job can be done from.
fn Walker.walk_to(edit self, job: Job) {
  level = Int(@map.heights[job.column]) - Int(job.work is :remove)
  @stands.clear()
  for other in @map.neighbors[job.column] {
    if other != job.column and @map.heights[other] == level { @stands.push(other) }
  }

  if @at == @supply {
    @walk_out()
  } else {
    @from_stands.restart(@stands)
    follow(edit @from_stands, @map, @at, edit @steps)
    if @steps.last() is some(:walk(stand)) { @at = stand }
  }
}

// Of the shortest walks, a search from the stands would find the one that takes the earliest stand
// and then the earliest neighbor each time. So the same walk can be traced back with no search.
fn Walker.walk_out(edit self) {
  var length = Int.max_value()
  for stand in @stands {
    distance = @from_supply.distance(@map, stand)
    if distance < length { (length, @at) = (distance, stand) }
  }

  start = @steps.size
  @steps.grow_by(length, :fetch)
  var column = @at
  for distance, edit step in reverse @steps[start..] {
    step = :walk(column)
    column = step_back(@from_supply, @map, column, distance)
  }
}

inline fn step_back(paths: Paths, map: HeightMap, column: u16, distance: Int) -> u16 {
  for other in map.neighbors[column] {
    if paths.waypoints[other].distance == distance
        and can_step(map.heights[column], map.heights[other]) {
      return other
    }
  }

  panic("a column was found from one that's a step nearer")
}

// Walks to the nearest of the goals.
fn follow(edit paths: Paths, map: HeightMap, start: u16, edit steps: List<Step>) {
  var column = start
  for _ in 0..paths.distance(map, start) {
    column = paths.waypoints[column].previous
    steps.push(:walk(column))
  }
}
