// Every state that a search of a large site has found. A state is kept only as the job that leads
// to it from its parent, so it takes four bytes on any site, and a slot in the table.
import ./families { Families }
import ./queue { StateId }
import ./site { Robot }
import ./table { Table, mix }
import ./terrain { Job }

// The first state, which is the only one with no job.
pub const root: StateId = 0

// Each half is a column and one more bit.
data Link { job: u16, robot: u16 }

inline fn Link.new(job: Job, robot: Robot) -> Link {
  Link {
    job: u16(2 * job.column + Int(job.work is :remove)),
    robot: u16(2 * robot.column + Int(robot.is_loaded)),
  }
}

inline fn Link.unpack_job(self) -> Job {
  Job { work: if @job % 2 == 1 { :remove } else { :place }, column: @job / 2 }
}

// A terrain's hash is a sum with a term for each block, so a job changes it by one addition.
inline fn terrain_hash(parent_hash: u64, job: Job) -> u64 {
  weight = mix(mix(u64(job.column) + 1))
  if job.work is :place { parent_hash +% weight } else { parent_hash -% weight }
}

inline fn Link.state_hash(self, parent_hash: u64) -> u64 {
  terrain_hash(parent_hash, @unpack_job()) +% u64(@robot) *% 0x9e37_79b9_7f4a_7c15
}

// A state that's being expanded, with its terrain's hash.
pub type Parent { id: StateId, hash: u64 }

type Lineage {
  links: List<Link> = [],
  families: Families = Families.new(),
  parent_hashes: List<u64> = [],  // for each family
}

inline fn Lineage.state_hash(self, id: StateId) -> u64 {
  @links[id].state_hash(@parent_hashes[@families.family(id)])
}

type Side = a | b

// Visits the jobs from two states up to their last common ancestor, each side's from the bottom.
inline fn Lineage.walk_up(self, a: StateId, b: StateId, visit: fn(Side, Job)) {
  var from_a = a, from_b = b
  while from_a != from_b {
    // A parent is older than its results.
    if from_a > from_b {
      visit(:a, @links[from_a].unpack_job())
      from_a = @families.parent(from_a)
    } else {
      visit(:b, @links[from_b].unpack_job())
      from_b = @families.parent(from_b)
    }
  }
}

// How two terrains differ. It's all zeros between uses.
type Tally { rises: List<i32>, differing: Int = 0 }

inline fn Tally.add(edit self, job: Job) {
  edit rise = @rises[job.column]
  @differing += Int(rise == 0)
  rise += i32(job.work.change)
  @differing -= Int(rise == 0)
}

// Equal hashes nearly always mean equal states, but only the jobs between the two can show it.
fn Lineage.is_result(self, id: StateId, parent: Parent, link: Link, edit tally: Tally) -> Bool {
  if @links[id].robot != link.robot or @state_hash(id) != link.state_hash(parent.hash) {
    return false
  }

  tally.add(link.unpack_job())
  @walk_up(parent.id, id, (side, job) => tally.add(if side is :a { job } else { job.undone() }))
  if tally.differing == 0 { return true }
  tally.rises.fill(0)
  tally.differing = 0
  false
}

pub type Tree { lineage: Lineage = Lineage {}, ids: Table, tally: Tally, descent: List<Job> = [] }

pub fn Tree.new(column_count: Size, robot: Robot, expected_size: Size) -> Tree {
  var tree = Tree {
    ids: Table.new(expected_size),
    tally: Tally { rises: List.filled(column_count, 0) },
  }

  // The root's job only gives it a hash. It needs a family of its own, so it names no real parent.
  _ = tree.add(Parent { id: StateId.max_value(), hash: 0 }, Job { work: :place, column: 0 }, robot)
  tree
}

pub inline fn Tree.robot(self, id: StateId) -> Robot {
  packed = @lineage.links[id].robot
  Robot { column: packed / 2, is_loaded: packed % 2 == 1 }
}

pub inline fn Tree.as_parent(self, id: StateId) -> Parent {
  parent_hash = @lineage.parent_hashes[@lineage.families.family(id)]
  Parent { id, hash: terrain_hash(parent_hash, @lineage.links[id].unpack_job()) }
}

pub inline fn Tree.prefetch(self, parent: Parent, job: Job, robot: Robot) {
  @ids.prefetch(Link.new(job, robot).state_hash(parent.hash))
}

// Adds a job's result with the next id, or returns false if it's already here.
pub inline fn Tree.add(edit self, parent: Parent, job: Job, robot: Robot) -> Bool {
  link = Link.new(job, robot)
  vacancy = @ids.vacancy(
    link.state_hash(parent.hash),
    id => @lineage.is_result(id, parent, link, edit @tally),
  ) else return false
  @lineage.links.push(link)
  if @lineage.families.add(parent.id) { @lineage.parent_hashes.push(parent.hash) }
  @ids.fill(vacancy, id => @lineage.state_hash(id))
  true
}

// Visits, in order, jobs that turn one state's terrain into another's.
pub inline fn Tree.each_job_between(edit self, from: StateId, to: StateId, visit: fn(Job)) {
  @descent.clear()
  @lineage.walk_up(from, to, (side, job) => {
    if side is :a { visit(job.undone()) } else { @descent.push(job) }
  })

  for job in reverse @descent { visit(job) }
}
