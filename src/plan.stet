// The robot's rules, and the check that a list of steps has to pass to become a Plan. Nothing here
// depends on the search or its bitboards.
import ./ground { floor_of }
import ./scene { Column, Scene }

part proofs/plan

// A step names a column in 16 bits, since a plan can have millions of them.
pub type Step =
  | walk(u16)
  | fetch      // takes a block from the supply
  | give_back  // returns one to it
  | place(u16)
  | remove(u16)

pub type Plan { pub readonly scene: Scene, pub readonly steps: List<Step> }
  claim builds(@scene, @steps)

pub type Fault = not_allowed(at: Int) | unfinished

// Replays the steps from the scene's start.
pub fn Plan.checked(scene: Scene, take steps: List<Step>) -> Plan {
  claim succeeds == builds(scene, steps)
  claim if succeeds { result.scene == scene and result.steps == steps }

  var heights = scene.start.map(height => Int(height))
  var robot: Column = scene.supply
  var is_loaded = false
  for at, step in steps {
    invariant every column in 0..heights.size {
      heights[column] == height(scene, steps[..at], column)
    }

    invariant robot == position(scene, steps[..at]) and Int(is_loaded) == load(steps[..at])
    invariant keeps_rules(scene, steps[..at])

    is_legal = match step {
      :walk(to) => is_beside(scene, robot, to) and (heights[to] - heights[robot]).abs() <= 1
      :fetch => robot == scene.supply and not is_loaded
      :give_back => robot == scene.supply and is_loaded
      :place(on) => is_loaded
        and on != scene.supply
        and is_beside(scene, robot, on)
        and heights[on] == heights[robot]
      :remove(from) => not is_loaded
        and is_beside(scene, robot, from)
        and heights[from] == heights[robot] + 1
        and heights[from] > scene.kept(from)
    }

    if not is_legal { fail Fault.not_allowed(at) }
    match step {
      :walk(to) => robot = to
      :fetch => is_loaded = true
      :give_back => is_loaded = false
      :place(on) => {
        heights[on] += 1
        is_loaded = false
      }
      :remove(from) => {
        heights[from] -= 1
        is_loaded = true
      }
    }
  }

  if robot != scene.supply or is_loaded { fail Fault.unfinished }
  for column, wanted in scene.target {
    if heights[column] != wanted { fail Fault.unfinished }
  }

  Plan { scene, steps }
}

fn is_beside(scene: Scene, robot: Column, other: u16) -> Bool {
  claim result == (other < scene.target.size and are_neighbors(scene, robot, other))

  // Two columns with consecutive numbers are neighbors unless the later one starts a row of the
  // site.
  (apart, later) = ((robot - other).abs(), u32(max(robot, other)))
  other < scene.target.size
    and (apart == scene.width or (apart == 1 and later % u32(scene.width) != 0))
}

// The rules, in terms of the steps that have been taken.

spec fn builds(scene: Scene, steps: [Step]) -> Bool {
  keeps_rules(scene, steps)
    and position(scene, steps) == scene.supply
    and load(steps) == 0
    and every column, wanted in scene.target { height(scene, steps, column) == wanted }
}

pub spec fn keeps_rules(scene: Scene, steps: [Step]) -> Bool {
  every at, step in steps { is_allowed(scene, steps[..at], step) }
}

spec fn is_allowed(scene: Scene, taken: [Step], step: Step) -> Bool {
  robot = position(scene, taken)
  level = height(scene, taken, robot)
  match step {
    :walk(to) => can_touch(scene, robot, to) and level - 1 <= height(scene, taken, to) <= level + 1
    :fetch => robot == scene.supply and load(taken) == 0
    :give_back => robot == scene.supply and load(taken) == 1
    :place(on) => can_touch(scene, robot, on)
      and on != scene.supply
      and height(scene, taken, on) == level
      and load(taken) == 1
    :remove(from) => can_touch(scene, robot, from)
      and height(scene, taken, from) == level + 1
      and (level >= scene.start[from] or level >= scene.target[from])
      and load(taken) == 0
  }
}

spec fn can_touch(scene: Scene, robot: Int, other: Int) -> Bool {
  other < scene.target.size and are_neighbors(scene, robot, other)
}

spec fn are_neighbors(scene: Scene, a: Int, b: Int) -> Bool {
  (ax, ay) = (a % scene.width, a / scene.width)
  (bx, by) = (b % scene.width, b / scene.width)
  (ay == by and (ax == bx + 1 or bx == ax + 1)) or (ax == bx and (ay == by + 1 or by == ay + 1))
}

pub spec fn position(scene: Scene, taken: [Step]) -> Int {
  last = taken.last() else return scene.supply
  if last is :walk(to) { to } else { position(scene, taken[..taken.size - 1]) }
}

pub spec fn height(scene: Scene, taken: [Step], column: Int) -> Int {
  Int(scene.start.get(column) else 0)
    + taken.count(step => step is :place(on) and on == column)
    - taken.count(step => step is :remove(from) and from == column)
}

// Returns the number of blocks that the robot is carrying.
spec fn load(taken: [Step]) -> Int {
  taken.count(step => step is :fetch | :remove(_))
    - taken.count(step => step is :give_back | :place(_))
}

// The harms that the rules are there to prevent.

// No step of any kind moves the robot by more than a level, so it never digs under its own feet.
pub proof fn never_falls(plan: Plan, at: Size) {
  require at < plan.steps.size
  claim (altitude(plan.scene, plan.steps[..at + 1]) - altitude(plan.scene, plan.steps[..at])).abs()
    <= 1
}

// The robot never has two blocks, never uses one that it doesn't have, and never digs a hole.
pub proof fn never_overdraws(plan: Plan, at: Size) {
  require at <= plan.steps.size
  claim 0 <= load(plan.steps[..at]) <= 1
  claim every column: Int { height(plan.scene, plan.steps[..at], column) >= 0 }

  if at > 0 { never_overdraws(plan, at - 1) }
}

// No column is ever lower than in both drawings, even for a while.
pub proof fn never_takes_kept_blocks(plan: Plan, at: Size) {
  require at <= plan.steps.size
  claim every column, first in plan.scene.start {
    height(plan.scene, plan.steps[..at], column) >= min(first, plan.scene.target[column])
  }
}

spec fn altitude(scene: Scene, taken: [Step]) -> Int {
  height(scene, taken, position(scene, taken))
}

// Whatever can be built can be taken down by the same rules. So a search that can't get from the
// finished structure to the start has shown that there's no plan.
pub proof fn can_be_taken_down(plan: Plan) {
  spec there_and_back = plan.steps + backward(plan.scene, plan.steps)
  claim keeps_rules(plan.scene, there_and_back)
  claim every column: Int {
    height(plan.scene, there_and_back, column) == (plan.scene.start.get(column) else 0)
  }

  undoes_steps(plan.scene, plan.steps, plan.steps)
}

// The claims about the search's bitboards mean the same by "neighbor" as the rules do.
pub proof fn floor_joins_neighbors(scene: Scene, robot: Column, other: u16) {
  require robot < scene.target.size
  claim floor_of(scene).joins(robot, other) == can_touch(scene, robot, other)
}

spec fn backward(scene: Scene, taken: [Step]) -> [Step] {
  last = taken.last() else return []
  earlier = taken[..taken.size - 1]
  [undoing(scene, earlier, last)] + backward(scene, earlier)
}

spec fn undoing(scene: Scene, taken: [Step], step: Step) -> Step {
  match step {
    :walk(_) => :walk(u16.wrap(position(scene, taken)))
    :fetch => :give_back
    :give_back => :fetch
    :place(on) => :remove(on)
    :remove(from) => :place(from)
  }
}
