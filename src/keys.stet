// A state of a small site, packed into k words.
import ./bits { has_bit, have_bit }
import ./site { Robot }
import ./terrain { Job, PlaneCount }
import ./word_site { Planes, height_fits, height_has_bits }

part proofs/keys

// A key has the robot's load and column, and then the planes, with a bit for each column and no
// gaps. A bit is set where the state differs from the finished structure, so a key usually ends in
// zeros.
pub type Key<k> = [u64; k]

const robot_bits = 7

pub fn words_needed(column_count: Size, plane_count: PlaneCount) -> Int {
  (robot_bits + column_count * plane_count).ceil_div(64)
}

pub type Packer<k> {
  column_count: Size,
  pub readonly target: Planes,

  // For each column, the bits that change when a job flips its lowest plane, its lowest two, and so
  // on.
  flips: List<[Key<k>; 8]>,
} where 1 <= column_count <= 64
  claim @flips.size == @column_count and @target.fit()
  claim every column, flips in @flips { are_flips(flips, @target.count, @column_count, column) }

spec fn place_of(column_count: Int, plane: Int, column: Int) -> Int {
  robot_bits + plane * column_count + column
}

spec fn are_flips<k>(flips: [Key<k>; 8], plane_count: Int, column_count: Int, column: Int) -> Bool {
  every plane, key in flips {
    plane >= plane_count or marks(key, column_count, column, plane + 1)
  }
}

// Of all the planes' bits, the key has just the lowest `depth` of one column.
spec fn marks<k>(key: Key<k>, column_count: Int, column: Int, depth: Int) -> Bool {
  every plane in 0..8 {
    every other in 0..column_count {
      have_bit(key, place_of(column_count, plane, other)) == (other == column and plane < depth)
    }
  }
}

// The planes that a key stands for.
pub spec fn Packer.unpacks<k>(self, key: Key<k>, planes: Planes) -> Bool {
  planes.count == @target.count
    and every plane in 0..8 { @unpacks_plane(key, plane, planes.words[plane]) }
}

spec fn Packer.unpacks_plane<k>(self, key: Key<k>, plane: Int, word: u64) -> Bool {
  require 0 <= plane < 8

  every column in 0..64 {
    (has_bit(word, column) != has_bit(@target.words[plane], column))
      == (plane < @target.count
        and column < @column_count
        and have_bit(key, place_of(@column_count, plane, column)))
  }
}

inline fn set_bit<k>(edit key: Key<k>, at: Size) {
  claim every other: Int {
    have_bit(key, other) == (other == at or have_bit(old key, other))
  }

  key[at / 64] |= u64(1) << (at % 64)
}

pub fn Packer.new<k>(heights: [u8], plane_count: PlaneCount) -> Packer<k> {
  require words_needed(heights.size, plane_count) <= k
  claim every column, height in heights {
    if height < 1 << plane_count { result.target.height(column) == height }
  }

  var words = [u64(0); 8], flips = List.filled(heights.size, [[u64(0); k]; 8])
  for column, height in heights {
    invariant every plane in 0..8 {
      every other in 0..64 {
        has_bit(words[plane], other)
          == (other < column and plane < plane_count and has_bit(heights[other], plane))
      }
    }

    invariant every plane in plane_count..8 { words[plane] == 0 }

    var flipped = [u64(0); k]
    for plane in 0..plane_count {
      invariant are_flips(flips[column], plane, heights.size, column)
        and marks(flipped, heights.size, column, plane)
      invariant every i in 0..8 {
        every other in 0..64 {
          has_bit(words[i], other)
            == (other < column + Int(i < plane) and i < plane_count and has_bit(heights[other], i))
        }
      }

      words[plane] |= u64((height >> plane) & 1) << column
      set_bit(edit flipped, robot_bits + plane * heights.size + column)
      flips[column][plane] = flipped
    }
  }

  target = Planes { count: plane_count, words }
  prove every column, height in heights {
    if column < 64 and height < 1 << plane_count { target.height(column) == height }
  } by {
    height_has_bits(target, column, height)
  }

  Packer { column_count: heights.size, target, flips }
}

inline fn robot_code(robot: Robot) -> u64 { u64(2 * robot.column + Int(robot.is_loaded)) }

// Returns the key of the finished structure.
pub fn first<k>(robot: Robot) -> Key<k> {
  claim if robot.column < 64 {
    robot_of(result) == robot and every packer: Packer<k> { packer.unpacks(result, packer.target) }
  }

  var key = [u64(0); k]
  key[0] = robot_code(robot)
  key
}

// Returns the key of a job's result, given the height of its column before.
pub inline fn Packer.after<k>(self, key: Key<k>, job: Job, height: u8, robot: Robot) -> Key<k> {
  // The key unpacks to just that result, so two different states never get the same key.
  claim if robot.column < 64 { robot_of(result) == robot }
  claim if robot.column < 64
      and height == @planes(key).height(job.column)
      and 0 <= height + job.work.change < 1 << @target.count {
    every column in 0..64 {
      @planes(result).height(column)
        == @planes(key).height(column) + if column == job.column { job.work.change } else { 0 }
    }
  }

  // Adding one flips the lowest zero and all below it, and subtracting does so for the lowest one.
  highest = (if job.work is :place { ~height } else { height }).trailing_zeros()
  flips = @flips[job.column][highest]
  var next = key
  for i in 0..k { next[i] ^= flips[i] }
  next[0] = ((next[0] >> robot_bits) << robot_bits) | robot_code(robot)
  proof if robot.column < 64
      and height == @planes(key).height(job.column)
      and 0 <= height + job.work.change < 1 << @target.count {
    changed = u8(height + job.work.change)
    height_fits(@planes(key), job.column)
    carries(height, changed, highest, @target.count)
    prove every at: Int {
      if at >= robot_bits {
        have_bit(next, at) == (have_bit(key, at) != have_bit(flips, at))
      }
    }

    flips_planes(self, key, next, flips, @planes(key), @planes(next), job.column, highest)
    flips_height(@planes(key), @planes(next), job.column, height, changed, highest)
  }

  next
}

pub inline fn robot_of<k>(key: Key<k>) -> Robot {
  Robot { column: Int(key[0] >> 1) % 64, is_loaded: key[0] & 1 == 1 }
}

pub inline fn Packer.planes<k>(self, key: Key<k>) -> Planes {
  claim @unpacks(key, result) and result.fit()

  var planes = @target, rest = shifted(key, robot_bits)
  for plane in 0..planes.count {
    invariant every at in 0..64 * k {
      have_bit(rest, at) == have_bit(key, place_of(@column_count, plane, at))
    }

    planes.words[plane] ^= rest[0] & (u64.max_value() >> (64 - @column_count))
    rest = shifted(rest, @column_count)
  }

  planes
}

// Drops a key's lowest bits.
inline fn shifted<k>(key: Key<k>, count: Int) -> Key<k> {
  require 1 <= count <= 64
  claim every at in 0..64 * k { have_bit(result, at) == have_bit(key, at + count) }

  var rest = key
  for i in 0..k {
    rest[i] = bits.shifted_down(key[i], if i + 1 < k { key[i + 1] } else { 0 }, count)
  }

  rest
}
