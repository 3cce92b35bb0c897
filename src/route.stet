// Puts back the walking that the search left out.
import ./plan { Step }
import ./scene { Column, Scene }
import ./search { Job }

type Robot { heights: List<Int>, at: Column, is_loaded: Bool = false, steps: List<Step> = [] }

// The robot visits the supply point only when its load is wrong for the next job, so a block that
// it has just removed goes straight to the next placement.
pub fn steps_for(scene: Scene, jobs: [Job]) -> List<Step> {
  var robot = Robot { heights: List.filled(scene.target.size, 0), at: scene.supply }
  for job in jobs {
    robot.set_load(scene, job.work is :place)
    robot.walk_to_nearest(scene, job.stands)
    robot.work(job)
  }

  robot.set_load(scene, false)
  robot.walk_to_nearest(scene, [scene.supply])
  robot.steps
}

fn Robot.set_load(edit self, scene: Scene, is_loaded: Bool) {
  if @is_loaded == is_loaded { return }
  @walk_to_nearest(scene, [scene.supply])
  @steps.push(if is_loaded { :fetch } else { :give_back })
  @is_loaded = is_loaded
}

fn Robot.work(edit self, job: Job) {
  match job.work {
    :place => {
      @heights[job.column] += 1
      @steps.push(:place(job.column))
    }
    :remove => {
      @heights[job.column] -= 1
      @steps.push(:remove(job.column))
    }
  }

  @is_loaded = job.work is :remove
}

// A breadth-first search outward from the goals tells each column which way to go.
fn Robot.walk_to_nearest(edit self, scene: Scene, goals: [Column]) {
  var toward_goal = List<Column?>.filled(@heights.size, none), found = copy goals, done = 0
  for goal in goals { toward_goal[goal] = goal }
  while toward_goal[@at] is none {
    column = found.get(done) else panic("the search only gives jobs that the robot can walk to")
    each_neighbor(scene, column, other => {
      if toward_goal[other] is none and (@heights[other] - @heights[column]).abs() <= 1 {
        toward_goal[other] = column
        found.push(other)
      }
    })

    done += 1
  }

  while toward_goal[@at] is some(next) and next != @at {
    @at = next
    @steps.push(:walk(next))
  }
}

fn each_neighbor(scene: Scene, column: Column, visit: fn(Column)) {
  if column >= scene.width { visit(column - scene.width) }
  if column % scene.width > 0 { visit(column - 1) }
  if column % scene.width < scene.width - 1 { visit(column + 1) }
  if column + scene.width < scene.target.size { visit(column + scene.width) }
}
