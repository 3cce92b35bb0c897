type TestColumn = Int where 0 <= it < 3

// There are few columns, so that the same state is often reached by different jobs.
test "it holds each state once, and finds the jobs between any two" (
  additions: List<(u8, Bool, TestColumn, TestColumn, Bool)>,
) {
  start = Robot { column: 0, is_loaded: false }
  var tree = Tree.new(3, start, 1000)
  var expected: List<([Int; 3], Robot)> = [([0, 0, 0], start)]
  for (choice, is_placement, column, robot_column, is_loaded) in additions {
    parent = Int(choice) % expected.size
    job = Job { work: if is_placement { :place } else { :remove }, column }
    robot = Robot { column: robot_column / 2, is_loaded }
    var heights = expected[parent].0
    heights[column] += job.work.change
    expect tree.add(tree.as_parent(u32(parent)), job, robot) == not expected.has((heights, robot))
    expected.push_unique((heights, robot))
  }

  var heights = [0, 0, 0], at = finished_structure, jobs = List<Job>()
  for id, state in reverse expected {
    tree.list_jobs_between(at, u32(id), edit jobs)
    for job in jobs { heights[job.column] += job.work.change }
    at = u32(id)
    expect (heights, tree.robot(at)) == state
  }
}

test "two terrains with the same hash are still told apart" {
  robot = Robot { column: 4095, is_loaded: true }
  (first, second) = (Job { work: :place, column: 1 }, Job { work: :place, column: 4095 })
  var tree = Tree.new(4096, robot, 1000)
  parent = tree.as_parent(finished_structure)
  expect tree.add(parent, first, robot)

  forged = Parent {
    id: finished_structure,
    hash: terrain_hash(terrain_hash(parent.hash, first), second.undone()),
  }

  expect tree.add(forged, second, robot)
  expect not tree.add(parent, first, robot)
  expect tree.robot(2) == robot
}
