// A site of up to 64 columns, whose boards are one word each. Such a site has few results for each
// state, but often millions of states. So nothing is kept from one state to the next: a handful of
// word operations compares all of the columns with their neighbors at once.
import ./bits { has_bit, have_bit }
import ./board { Board, Gates, Grid, is_entered, is_settled, of_word }
import ./ground { Floor, Ground, work_is_inside }
import ./site { Robot }
import ./terrain { Job, PlaneCount }

part proofs/word_site

// Plane k has bit k of each height.
pub data Planes { count: PlaneCount, words: [u64; 8] }

pub spec fn Planes.fit(self) -> Bool {
  every plane in @count..8 { @words[plane] == 0 }
}

pub spec fn Planes.height(self, column: Int) -> Int { height_in(@words, 8, column) }

// Counts only the lowest planes.
spec fn height_in(words: [u64; 8], count: Int, column: Int) -> Int {
  require 0 <= count <= 8
  claim 0 <= result < 1 << count

  if count == 0 { return 0 }
  height_in(words, count - 1, column)
    + if has_bit(words[count - 1], column) { 1 << (count - 1) } else { 0 }
}

pub inline fn Planes.heights(self) -> [u8; 64] {
  var heights = [u8(0); 64]
  for plane, word in @words[..@count] {
    bit = u8(1) << plane
    for k in 0..64 {
      heights[k] = if (word >> k) & 1 == 1 { heights[k] | bit } else { heights[k] }
    }
  }

  heights
}

pub inline fn Planes.boards(self) -> [Board<1>; 8] {
  var boards = [of_word(0); 8]
  for k, word in @words { boards[k] = of_word(word) }
  boards
}

pub inline fn Planes.after(self, job: Job) -> Planes {
  var words = @words, carry = u64(1) << job.column
  stops_at = if job.work is :place { u64.max_value() } else { 0 }
  for k in 0..8 {
    words[k] ^= carry
    carry &= words[k] ^ stops_at
  }

  Planes { count: @count, words }
}

// Returns the lowest of some columns, with all that tie, and their height.
pub inline fn Planes.lowest(self, columns: u64) -> (u64, Int) {
  var best = columns, height = 0
  for word in reverse @words[..@count] {
    is_set = best & ~word == 0
    (best, height) = (if is_set { best } else { best & ~word }, 2 * height + Int(is_set))
  }

  (best, height)
}

// Sorts the pairs of neighbors along one axis by the rise from the earlier to the later, with a bit
// at the earlier one.
data Rises {
  down_two: u64,
  down_one: u64,
  level: u64,
  up_one: u64,
  up_two: u64,
  forward: u64,
  backward: u64,
}

spec fn Rises.sort(self, at: Int, is_pair: Bool, rise: Int) -> Bool {
  has_bit(@down_two, at) == (is_pair and rise == -2)
    and has_bit(@down_one, at) == (is_pair and rise == -1)
    and has_bit(@level, at) == (is_pair and rise == 0)
    and has_bit(@up_one, at) == (is_pair and rise == 1)
    and has_bit(@up_two, at) == (is_pair and rise == 2)
    and has_bit(@forward, at) == (is_pair and rise <= 1)
    and has_bit(@backward, at) == (is_pair and rise >= -1)
}

// Subtracts each column from the one that's `distance` after it, a plane at a time.
inline fn rises(planes: Planes, distance: Int, pairs: u64) -> Rises {
  claim if planes.fit() {
    every at in 0..64 {
      result.sort(at, has_bit(pairs, at), planes.height(at + distance) - planes.height(at))
    }
  }

  var low_bits = [u64(0); 2], borrow: u64 = 0, any_high: u64 = 0, all_high = u64.max_value()
  for k in 0..2 {
    low_bits[k] = subtract(planes.words[k], distance, edit borrow)
  }

  proof subtracts_two_planes(planes.words, distance, Difference {
    low_bits,
    borrow,
    any_high,
    all_high,
  })

  for k in 2..planes.count {
    // These four hold each pair's rise, as far as the planes below k give it.
    invariant is_difference(planes.words, k, distance, Difference {
      low_bits,
      borrow,
      any_high,
      all_high,
    })

    bit = subtract(planes.words[k], distance, edit borrow)
    (any_high, all_high) = (any_high | bit, all_high & bit)
  }

  prove if planes.fit() {
    every at in 0..64 {
      Difference { low_bits, borrow, any_high, all_high }.tells(
        at,
        planes.height(at + distance) - planes.height(at),
      )
    }
  } by {
    tells_rises(planes, distance, Difference { low_bits, borrow, any_high, all_high })
  }

  (ones, twos) = (low_bits[0], low_bits[1])
  (small_rise, small_drop) = (pairs & ~borrow & ~any_high, pairs & borrow & all_high)
  (down_one, gentle_rise) = (small_drop & twos & ones, small_rise & ~twos)
  Rises {
    down_two: small_drop & twos & ~ones,
    down_one,
    level: gentle_rise & ~ones,
    up_one: gentle_rise & ones,
    up_two: small_rise & twos & ~ones,
    forward: (pairs & borrow) | gentle_rise,
    backward: (pairs & ~borrow) | down_one,
  }
}

inline fn subtract(plane: u64, distance: Int, edit borrow: u64) -> u64 {
  claim subtracts(plane, distance, old borrow, result, borrow)

  later = plane >> distance
  differs = later ^ plane
  bit = differs ^ borrow
  borrow = (plane & ~later) | (borrow & ~differs)
  bit
}

// Returns the steps that can be climbed forward and backward after one block has made some pairs
// rise by one more, and some by one less.
inline fn Rises.climbs_after(self, steeper: u64, shallower: u64) -> (u64, u64) {
  (
    @forward ^ (steeper & @up_one) ^ (shallower & @up_two),
    @backward ^ (steeper & @down_two) ^ (shallower & @down_one),
  )
}

// The shape of the site. If it's one row of 64, `down` is 0, and no pair is that far apart.
pub type Shape {
  supply: Int,
  down: Int,
  across_pairs: u64,
  down_pairs: u64,
  floor: ProofOnly<Floor>,
} where 0 <= supply < 64 and 0 <= down < 64
  claim @floor.size <= 64 and @down == @floor.width % 64
  claim every column: Int { has_bit(@across_pairs, column) == @floor.has_east(column) }
  claim every column: Int { has_bit(@down_pairs, column) == @floor.has_south(column) }

pub fn Shape.new(grid: Grid<1>) -> Shape {
  claim result.floor == grid.floor() and result.supply == grid.supply

  (across, down) = grid.pairs()
  Shape {
    supply: grid.supply,
    down: grid.width % 64,
    across_pairs: across.words[0],
    down_pairs: down.words[0],
    floor: proof_only(grid.floor()),
  }
}

inline fn spread(reached: u64, gates: Gates, down: Int) -> u64 {
  claim every at in 0..64 {
    has_bit(result, at) == (has_bit(reached, at) or is_entered(reached, gates, down, at))
  }

  claim if result == reached { is_settled(gates, down, reached) }
  claim every start in 0..64 {
    if is_flooded(start, gates, down, reached) { is_flooded(start, gates, down, result) }
  }

  reached
    | ((reached & gates.east) <<% 1)
    | ((reached >> 1) & gates.west)
    | ((reached & gates.south) <<% down)
    | ((reached >> down) & gates.north)
}

// Returns some columns and their neighbors.
pub inline fn Shape.around(self, columns: u64) -> u64 {
  spread(
    columns,
    Gates { east: @across_pairs, west: @across_pairs, south: @down_pairs, north: @down_pairs },
    @down,
  )
}

// Several steps at a time leave fewer branches to predict.
const steps_per_test = 4

inline fn flood(start: Int, gates: Gates, down: Int) -> u64 {
  claim is_flooded(start, gates, down, result) and is_settled(gates, down, result)

  var reached = u64(1) << start
  loop {
    var before = reached
    for step in 0..steps_per_test {
      invariant if step > 0 and reached == before { is_settled(gates, down, reached) }

      (before, reached) = (reached, spread(reached, gates, down))
    }

    if reached == before { return reached }
  }
}

// The robot can walk between two columns if it can climb both ways.
inline fn walks(climbs: Gates) -> Gates {
  claim every ground: Ground {
    if are_climbs(climbs, ground) { result.are_steps(ground, 0) }
  }

  (across, down) = (climbs.east & climbs.west, climbs.south & climbs.north)
  Gates { east: across, west: across, south: down, north: down }
}

pub type WordSite { pub readonly shape: Shape, east: Rises, south: Rises }

pub spec fn Shape.ground(self, planes: Planes) -> Ground {
  claim result.floor == @floor and result.heights.size == 64
  claim every column in 0..64 { result.height(column) == planes.height(column) }

  Ground { floor: @floor, heights: range_list(0, 64).map(column => planes.height(column)) }
}

pub spec fn WordSite.describes(self, ground: Ground) -> Bool {
  ground.floor == @shape.floor and ground.heights.size == 64 and every at in 0..64 {
    @east.sort(at, ground.floor.has_east(at), ground.rise(at, at + 1))
      and @south.sort(at, ground.floor.has_south(at), ground.rise(at, at + ground.floor.width))
  }
}

pub inline fn WordSite.new(shape: Shape, planes: Planes) -> WordSite {
  claim result.shape.supply == shape.supply
  claim if planes.fit() { result.describes(shape.ground(planes)) }

  WordSite {
    shape,
    east: rises(planes, 1, shape.across_pairs),
    south: rises(planes, shape.down, shape.down_pairs),
  }
}

// Returns the steps that can be climbed once the given column is raised or lowered. Either may
// be 0.
inline fn WordSite.climbs_after(self, raised: u64, lowered: u64) -> Gates {
  claim every ground: Ground {
    if @describes(ground) and (raised | lowered) == 0 { are_climbs(result, ground) }
  }

  claim every ground: Ground {
    every job: Job {
      if @describes(ground) and marks_job(job, raised, lowered) {
        are_climbs(result, ground.after(job))
      }
    }
  }

  down = @shape.down
  (east, west) = @east.climbs_after((raised >> 1) | lowered, (lowered >> 1) | raised)
  (south, north) = @south.climbs_after((raised >> down) | lowered, (lowered >> down) | raised)
  Gates { east, west, south, north }
}

// Returns where the robot could get to from the supply point after a job, if it could drop any
// distance.
pub inline fn WordSite.climbable_after(self, job: Job) -> u64 {
  bit = u64(1) << job.column
  raised = if job.work is :place { bit } else { 0 }
  flood(@shape.supply, @climbs_after(raised, bit ^ raised), @shape.down)
}

// What the robot can do next. Placements at the ceiling are left out, since the planes couldn't
// hold their result.
pub data Choices { placements: u64, removals: u64, meets_ceiling: Bool }

pub inline fn WordSite.choices(self, planes: Planes, robot: Robot) -> Choices {
  // No work that the robot could walk to is missed.
  claim every ground: Ground {
    every column in 0..64 {
      if @describes(ground)
          and not robot.is_loaded
          and ground.can_get_at(robot.column, :remove, column) {
        has_bit(result.removals, column)
      }
    }
  }

  claim every ground: Ground {
    every column in 0..64 {
      if @describes(ground)
          and (robot.is_loaded or robot.column == @shape.supply)
          and column != @shape.supply
          and ground.can_get_at(robot.column, :place, column) {
        has_bit(result.placements, column) or result.meets_ceiling
      }
    }
  }

  (supply, down) = (@shape.supply, @shape.down)
  region = flood(robot.column, walks(@climbs_after(0, 0)), down)
  level = @east.level | (@east.level <<% 1) | @south.level | (@south.level <<% down)
  higher = @east.down_one | (@east.up_one <<% 1) | @south.down_one | (@south.up_one <<% down)
  prove every ground: Ground {
    if @describes(ground) {
      every column in 0..64 {
        (if ground.can_get_at(robot.column, :place, column) {
          has_bit(region, column) and has_bit(level, column)
        })
          and (if ground.can_get_at(robot.column, :remove, column) {
            has_bit(region, column) and has_bit(higher, column)
          })
      }
    }
  } by {
    if @describes(ground) {
      floods_region(ground, robot.column, walks(@climbs_after(0, 0)), region)
      work_is_inside(ground, robot.column, [region])
      finds_work(self, ground, level, higher)
    }
  }

  can_place = robot.is_loaded or robot.column == supply
  placements = if can_place { level & region & ~(u64(1) << supply) } else { 0 }
  var too_tall = placements
  for word in planes.words[..planes.count] { too_tall &= word }
  Choices {
    placements: placements & ~too_tall,
    removals: if robot.is_loaded { 0 } else { higher & region },
    meets_ceiling: too_tall != 0,
  }
}

// Returns the climbable columns that are two lower than one of the goals, other than the supply
// point.
pub inline fn WordSite.one_block_starts(self, goals: u64, climbable: u64) -> u64 {
  (east, south, down) = (@east, @south, @shape.down)
  below_goal = ((goals >> 1) & east.up_two)
    | ((goals & east.down_two) <<% 1)
    | ((goals >> down) & south.up_two)
    | ((goals & south.down_two) <<% down)
  below_goal & climbable & ~(u64(1) << @shape.supply)
}

// Returns the columns that have a climbable neighbor that's no lower than they are.
pub inline fn WordSite.with_footing(self, climbable: u64) -> u64 {
  (east, south, down) = (@east, @south, @shape.down)
  ((climbable >> 1) & east.backward & ~east.down_one)
    | ((climbable & east.forward & ~east.up_one) <<% 1)
    | ((climbable >> down) & south.backward & ~south.down_one)
    | ((climbable & south.forward & ~south.up_one) <<% down)
}

// A job in one byte, so that a row of them can be worked on at once.
pub type JobCode = u8

const removal_code = 64

// Stands for the state itself.
pub const no_job: JobCode = 128

pub inline fn code_of(job: Job) -> JobCode {
  u8(job.column + if job.work is :remove { removal_code } else { 0 })
}

pub inline fn job_of(code: JobCode) -> Job {
  Job { work: if code >= removal_code { :remove } else { :place }, column: code % 64 }
}

pub type Reach = region | climbable

inline fn lane<lanes>(
  east: [u64; lanes],
  west: [u64; lanes],
  south: [u64; lanes],
  north: [u64; lanes],
  k: Int,
) -> Gates {
  require 0 <= k < lanes

  Gates { east: east[k], west: west[k], south: south[k], north: north[k] }
}

// Floods the robot's region, or the climbable columns, after each of several jobs side by side.
pub inline fn WordSite.flood_after<lanes>(self, jobs: [JobCode], reach: Reach) -> [u64; lanes] {
  require jobs.size == lanes
  claim every ground: Ground {
    every k in 0..lanes {
      if @describes(ground) and reach is :region and jobs[k] < no_job {
        ground.after(job_of(jobs[k])).is_region(job_of(jobs[k]).column, [result[k]])
      }
    }
  }

  var reached = [u64(0); lanes]
  var east = [u64(0); lanes]
  var west = [u64(0); lanes]
  var south = [u64(0); lanes]
  var north = [u64(0); lanes]
  for k in 0..lanes {
    invariant every j in 0..k {
      if reach is :region and jobs[j] < no_job {
        reached[j] == u64(1) << (jobs[j] % 64)
          and @has_steps_after(job_of(jobs[j]), lane(east, west, south, north, j))
      }
    }

    code = u64(jobs[k])
    bit = if code < no_job { u64(1) << (code % 64) } else { 0 }
    raised = if code < removal_code { bit } else { 0 }
    climbs = @climbs_after(raised, bit ^ raised)
    gates = if reach is :region { walks(climbs) } else { climbs }
    prove if code < no_job { marks_job(job_of(jobs[k]), raised, bit ^ raised) }
    prove if reach is :region and code < no_job { @has_steps_after(job_of(jobs[k]), gates) }
    reached[k] = if reach is :region { bit } else { u64(1) << @shape.supply }
    (east[k], west[k], south[k], north[k]) = (gates.east, gates.west, gates.south, gates.north)
  }

  loop {
    invariant every j in 0..lanes {
      if reach is :region and jobs[j] < no_job {
        is_flooded(jobs[j] % 64, lane(east, west, south, north, j), @shape.down, reached[j])
      }
    }

    var before = reached
    for step in 0..steps_per_test {
      invariant every j in 0..lanes {
        if reach is :region and jobs[j] < no_job {
          is_flooded(jobs[j] % 64, lane(east, west, south, north, j), @shape.down, reached[j])
        }
      }

      invariant every j in 0..lanes {
        if step > 0 and reached[j] == before[j] {
          is_settled(lane(east, west, south, north, j), @shape.down, reached[j])
        }
      }

      before = reached
      for k in 0..lanes {
        invariant every j in 0..lanes {
          if reach is :region and jobs[j] < no_job {
            is_flooded(jobs[j] % 64, lane(east, west, south, north, j), @shape.down, reached[j])
          }
        }

        invariant every j in 0..k {
          if reached[j] == before[j] {
            is_settled(lane(east, west, south, north, j), @shape.down, reached[j])
          }
        }

        invariant every j in k..lanes { reached[j] == before[j] }

        reached[k] = spread(reached[k], lane(east, west, south, north, k), @shape.down)
      }
    }

    var growing: u16 = 0
    for k in 0..lanes {
      invariant if growing == 0 {
        every j in 0..k { reached[j] == before[j] }
      }

      growing |= if reached[k] != before[k] { u16(1) << k } else { 0 }
    }

    if growing == 0 {
      prove every ground: Ground {
        every k in 0..lanes {
          if @describes(ground) and reach is :region and jobs[k] < no_job {
            ground.after(job_of(jobs[k])).is_region(job_of(jobs[k]).column, [reached[k]])
          }
        }
      } by {
        floods_region(
          ground.after(job_of(jobs[k])),
          jobs[k] % 64,
          lane(east, west, south, north, k),
          reached[k],
        )
      }

      return reached
    }
  }
}

// Returns where a job leaves the robot, given its region afterward.
pub inline fn Shape.robot_in(self, region: u64, job: Job) -> Robot {
  is_cut_off = (region >> @supply) & 1 == 0
  Robot {
    column: if is_cut_off { region.trailing_zeros() } else { @supply },
    is_loaded: is_cut_off & (job.work is :remove),
  }
}
