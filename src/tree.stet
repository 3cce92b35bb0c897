// Every state that a search of a large site has found. A state is kept only as the job that leads
// to it from its parent, so it takes four bytes on any site, and a slot in the table.
import ./deadline { carry_on }
import ./families { Families }
import ./queue { StateId, finished_structure }
import ./scene { max_side }
import ./site { Robot }
import ./table { Table, mix }
import ./terrain { Job }

// Each half is a column and one more bit.
data Link { job: u16, robot: u16 }
  where job < 2 * max_side * max_side and robot < 2 * max_side * max_side

inline fn Link.new(job: Job, robot: Robot) -> Link {
  claim result.unpack_job() == job and result.unpack_robot() == robot

  Link {
    job: u16(2 * job.column + Int(job.work is :remove)),
    robot: u16(2 * robot.column + Int(robot.is_loaded)),
  }
}

inline fn Link.unpack_job(self) -> Job {
  Job { work: if @job % 2 == 1 { :remove } else { :place }, column: @job / 2 }
}

inline fn Link.unpack_robot(self) -> Robot {
  Robot { column: @robot / 2, is_loaded: @robot % 2 == 1 }
}

// A terrain's hash is a sum with a term for each block, so a job changes it by one addition.
inline fn terrain_hash(parent_hash: u64, job: Job) -> u64 {
  weight = mix(mix(u64(job.column) + 1))
  if job.work is :place { parent_hash +% weight } else { parent_hash -% weight }
}

inline fn Link.state_hash(self, parent_hash: u64) -> u64 {
  terrain_hash(parent_hash, @unpack_job()) +% u64(@robot) *% 0x9e37_79b9_7f4a_7c15
}

// A state that's being expanded, with its terrain's hash.
pub type Parent { pub readonly id: StateId, hash: u64 }

type Lineage {
  links: List<Link> = [],
  families: Families = Families.new(),
  parent_hashes: List<u64> = [],  // for each family
}
  claim @families.parent_of.size == @links.size
  claim every id in 1..@links.size { @families.parent_of[id] < id }

// How much higher a column is in a state than in the finished structure.
spec fn rise(links: [Link], parents: [StateId], id: Int, column: Int) -> Int {
  decreases max(id, 0)

  if not (0 < id < min(links.size, parents.size) and parents[id] < id) { return 0 }
  rise(links, parents, parents[id], column) + links[id].unpack_job().change_at(column)
}

spec fn Lineage.rise(self, id: Int, column: Int) -> Int {
  rise(@links, @families.parent_of, id, column)
}

// The state is the one that the link leads to from the parent.
spec fn Lineage.follows(self, id: Int, parent: Int, link: Link) -> Bool {
  @links.get(id) is some(own) and own.robot == link.robot and every column: Int {
    @rise(id, column) == @rise(parent, column) + link.unpack_job().change_at(column)
  }
}

inline fn Lineage.push(edit self, parent: Parent, link: Link) {
  proved require parent.id < @links.size or @links.is_empty()
  claim @links == old @links + [link]
  claim every id in 0..old @links.size {
    every column: Int { @rise(id, column) == (old self).rise(id, column) }
  }

  claim old @links.size == 0 or @follows(old @links.size, parent.id, link)

  @links.push(link)
  if @families.add(parent.id) { @parent_hashes.push(parent.hash) }
}

inline fn Lineage.state_hash(self, id: StateId) -> u64 {
  @links[id].state_hash(@parent_hashes[@families.family(id)])
}

type Branch = a | b

// Takes one of two states a step toward their last common ancestor, and returns which, and its job.
inline fn Lineage.step_up(self, edit a: StateId, edit b: StateId) -> (Branch, Job) {
  proved require a != b
  claim every column: Int {
    @rise(old a, column)
        == @rise(a, column) + (if result.0 is :a { result.1.change_at(column) } else { 0 })
      and @rise(old b, column)
        == @rise(b, column) + (if result.0 is :b { result.1.change_at(column) } else { 0 })
  }

  // A parent is older than its results.
  newer = max(a, b)
  job = @links[newer].unpack_job()
  if a > b {
    a = @families.parent(newer)
    (:a, job)
  } else {
    b = @families.parent(newer)
    (:b, job)
  }
}

// How two terrains differ.
type Tally { rises: List<i32>, differing: Int = 0 }
  claim @differing == @rises.count(each => each != 0)

spec fn Tally.at(self, column: Int) -> Int { @rises.get(column) else 0 }

inline fn Tally.add(edit self, job: Job) {
  claim every column: Int { @at(column) == (old self).at(column) + job.change_at(column) }

  edit gap = @rises[job.column]
  @differing += Int(gap == 0)
  gap += i32(job.work.change)
  @differing -= Int(gap == 0)
}

// Equal hashes nearly always mean equal states, but only the jobs between the two can show it.
fn Lineage.is_result(self, id: StateId, parent: Parent, link: Link, edit tally: Tally) -> Bool {
  claim if old tally.differing == 0 {
    tally.differing == 0 and (not result or @follows(id, parent.id, link))
  }

  if @links[id].robot != link.robot or @state_hash(id) != link.state_hash(parent.hash) {
    return false
  }

  tally.add(link.unpack_job())
  var a = parent.id, b = id
  while a != b {
    invariant if old tally.differing == 0 {
      every column: Int {
        tally.at(column) + @rise(a, column) - @rise(b, column)
          == link.unpack_job().change_at(column) + @rise(parent.id, column) - @rise(id, column)
      }
    }

    (branch, job) = @step_up(edit a, edit b)
    tally.add(if branch is :a { job } else { job.undone() })
  }

  if tally.differing == 0 { return true }
  tally.rises.fill(0)
  tally.differing = 0
  false
}

pub type Tree { lineage: Lineage = Lineage {}, ids: Table, tally: Tally, descent: List<Job> = [] }
  claim @tally.differing == 0

pub spec fn Tree.size(self) -> Int { @lineage.links.size }

pub spec fn Tree.rise(self, id: Int, column: Int) -> Int { @lineage.rise(id, column) }

pub spec fn Tree.has_robot(self, id: Int, robot: Robot) -> Bool {
  @lineage.links.get(id) is some(link) and link.unpack_robot() == robot
}

pub spec fn Tree.has_result(self, parent: Int, job: Job, robot: Robot) -> Bool {
  any id in 0..@size() {
    @has_robot(id, robot) and every column: Int {
      @rise(id, column) == @rise(parent, column) + job.change_at(column)
    }
  }
}

pub spec fn Tree.extends(self, earlier: Tree) -> Bool {
  earlier.lineage.links.is_prefix_of(@lineage.links) and every id in 0..earlier.size() {
    every column: Int { @rise(id, column) == earlier.rise(id, column) }
  }
}

pub fn Tree.new(column_count: Size, robot: Robot, expected_size: Size) -> Tree {
  claim result.size() == 1 and result.has_robot(finished_structure, robot)

  var tree = Tree {
    ids: Table.new(expected_size),
    tally: Tally { rises: List.filled(column_count, 0) },
  }

  // The finished structure's job only gives it a hash. It needs a family of its own, so it names no
  // real parent.
  _ = tree.add(Parent { id: StateId.max_value(), hash: 0 }, Job { work: :place, column: 0 }, robot)
  tree
}

pub inline fn Tree.robot(self, id: StateId) -> Robot { @lineage.links[id].unpack_robot() }

pub inline fn Tree.as_parent(self, id: StateId) -> Parent {
  parent_hash = @lineage.parent_hashes[@lineage.families.family(id)]
  Parent { id, hash: terrain_hash(parent_hash, @lineage.links[id].unpack_job()) }
}

pub inline fn Tree.prefetch(self, parent: Parent, job: Job, robot: Robot) {
  @ids.prefetch(Link.new(job, robot).state_hash(parent.hash))
}

// Adds a job's result with the next id, or returns false if it's already here. `check` is for
// Table.fill.
pub inline fn Tree.add<E>(
  edit self,
  parent: Parent,
  job: Job,
  robot: Robot,
  check: fn() fails E = carry_on,
) -> Bool {
  require parent.id < @lineage.links.size or @lineage.links.is_empty()

  // No state is lost or changed, and none is mistaken for another.
  claim @extends(old self) and @size() == (old self).size() + Int(fails or result)
  claim if (old self).size() > 0 {
    @has_result(parent.id, job, robot)
  } else {
    (fails or result) and @has_robot(finished_structure, robot)
  }

  link = Link.new(job, robot)
  vacancy = @ids.vacancy(link.state_hash(parent.hash), id => {
    invariant @tally.differing == 0

    @lineage.is_result(id, parent, link, edit @tally)
  }) else return false

  @lineage.push(parent, link)
  @ids.fill(vacancy, id => @lineage.state_hash(id), check)
  true
}

// Lists, in order, jobs that turn one state's terrain into another's.
pub inline fn Tree.list_jobs_between(edit self, from: StateId, to: StateId, edit jobs: List<Job>) {
  claim @extends(old self) and @size() == (old self).size()
  claim every column: Int {
    @rise(from, column) + change_by(jobs, column) == @rise(to, column)
  }

  jobs.clear()
  @descent.clear()
  var a = from, b = to
  while a != b {
    invariant every column: Int {
      @lineage.rise(from, column) + change_by(jobs, column) == @lineage.rise(a, column)
    }

    invariant every column: Int {
      @lineage.rise(b, column) + change_by(@descent, column) == @lineage.rise(to, column)
    }

    (branch, job) = @lineage.step_up(edit a, edit b)
    if branch is :a { jobs.push(job.undone()) } else { @descent.push(job) }
  }

  while @descent.pop() is some(job) {
    invariant every column: Int {
      @lineage.rise(from, column) + change_by(jobs, column) + change_by(@descent, column)
        == @lineage.rise(to, column)
    }

    jobs.push(job)
  }
}

pub spec fn change_by(jobs: [Job], column: Int) -> Int { jobs.sum(job => job.change_at(column)) }
