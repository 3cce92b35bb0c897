// A state of a small site, packed into k words.
import ./site { Robot }
import ./terrain { Job, PlaneCount }
import ./word_site { Planes }

// A key has the robot's load and column, and then the planes, with a bit for each column and no
// gaps. A bit is set where the state differs from the finished structure, so a key usually ends in
// zeros.
pub type Key<k> = [u64; k]

const robot_bits = 7

pub fn words_needed(column_count: Size, plane_count: PlaneCount) -> Int {
  (robot_bits + column_count * plane_count).ceil_div(64)
}

pub type Packer<k> {
  column_count: Size,
  pub readonly target: Planes,

  // For each column, the bits that change when a job flips its lowest plane, its lowest two, and so
  // on.
  flips: List<[Key<k>; 8]>,
} where 1 <= column_count <= 64

pub fn Packer.new<k>(heights: [u8], plane_count: PlaneCount) -> Packer<k> {
  require words_needed(heights.size, plane_count) <= k

  var words = [u64(0); 8], flips = List.filled(heights.size, [[u64(0); k]; 8])
  for column, height in heights {
    var flipped = [u64(0); k]
    for plane in 0..plane_count {
      words[plane] |= u64((height >> plane) & 1) << column
      bit = robot_bits + plane * heights.size + column
      flipped[bit / 64] |= u64(1) << (bit % 64)
      flips[column][plane] = flipped
    }
  }

  Packer { column_count: heights.size, target: Planes { count: plane_count, words }, flips }
}

inline fn robot_code(robot: Robot) -> u64 { u64(2 * robot.column + Int(robot.is_loaded)) }

// Returns the key of the finished structure.
pub fn first<k>(robot: Robot) -> Key<k> {
  var key = [u64(0); k]
  key[0] = robot_code(robot)
  key
}

// Returns the key of a job's result, given the height of its column before.
pub inline fn Packer.after<k>(self, key: Key<k>, job: Job, height: u8, robot: Robot) -> Key<k> {
  // Adding one flips the lowest zero and all below it, and subtracting does so for the lowest one.
  highest = (if job.work is :place { ~height } else { height }).trailing_zeros()
  flips = @flips[job.column][highest]
  var next = key
  for i in 0..k { next[i] ^= flips[i] }
  next[0] = ((next[0] >> robot_bits) << robot_bits) | robot_code(robot)
  next
}

pub inline fn robot_of<k>(key: Key<k>) -> Robot {
  Robot { column: Int(key[0] >> 1) % 64, is_loaded: key[0] & 1 == 1 }
}

pub inline fn Packer.planes<k>(self, key: Key<k>) -> Planes {
  var planes = @target, rest = shifted(key, robot_bits)
  for edit word in planes.words[..planes.count] {
    word ^= rest[0] & (u64.max_value() >> (64 - @column_count))
    rest = shifted(rest, @column_count)
  }

  planes
}

// Drops a key's lowest bits. A word can't be shifted by 64 at once, so that's done in two parts.
inline fn shifted<k>(key: Key<k>, count: Int) -> Key<k> {
  require 1 <= count <= 64

  var rest = key
  for i in 0..k {
    carried = if i + 1 < k { key[i + 1] <<% (64 - count) } else { 0 }
    rest[i] = ((key[i] >> (count - 1)) >> 1) | carried
  }

  rest
}
