// Why the word operations give the heights, the rises between them and the regions.
part of word_site

pub proof fn height_fits(planes: Planes, column: Int) {
  require planes.fit()
  claim every count in planes.count..9 {
    height_in(planes.words, count, column) == height_in(planes.words, planes.count, column)
  }

  claim planes.height(column) < 1 << planes.count
}

pub proof fn height_has_bits(planes: Planes, column: Int, height: u8) {
  claim (planes.height(column) == height) == every plane in 0..8 {
    has_bit(planes.words[plane], column) == has_bit(height, plane)
  }

  low_planes_have_bits(planes.words, 8, column, height)
}

proof fn low_planes_have_bits(words: [u64; 8], count: Int, column: Int, height: u8) {
  require 0 <= count <= 8
  claim (height_in(words, count, column) == height % (1 << count))
    == every plane in 0..count { has_bit(words[plane], column) == has_bit(height, plane) }

  if count > 0 {
    low_planes_have_bits(words, count - 1, column, height)
    top = 1 << (count - 1)
    prove height % (1 << count) == height % top + if has_bit(height, count - 1) { top } else { 0 }
  }
}

// Subtracting.

// One digit of a subtraction, for each column.
spec fn subtracts(plane: u64, distance: Int, owed: u64, digit: u64, borrow: u64) -> Bool {
  every at in 0..64 {
    Int(has_bit(plane, at + distance)) - Int(has_bit(plane, at)) - Int(has_bit(owed, at))
      == Int(has_bit(digit, at)) - 2 * Int(has_bit(borrow, at))
  }
}

spec data Difference { low_bits: [u64; 2], borrow: u64, any_high: u64, all_high: u64 }

spec fn Difference.low(self, at: Int) -> Int {
  Int(has_bit(@low_bits[0], at)) + 2 * Int(has_bit(@low_bits[1], at))
}

// The digits so far are those of the rise, after a negative one has borrowed `top`.
spec fn Difference.has_digits(self, at: Int, rise: Int, top: Int) -> Bool {
  digits = if rise < 0 { rise + top } else { rise }
  has_bit(@borrow, at) == (rise < 0)
    and @low(at) <= digits <= top - 4 + @low(at)
    and (if has_bit(@any_high, at) { digits >= 4 } else { digits == @low(at) })
    and (if has_bit(@all_high, at) { digits == top - 4 + @low(at) } else { digits < top - 4 })
}

spec fn is_difference(words: [u64; 8], count: Int, distance: Int, difference: Difference) -> Bool {
  2 <= count <= 8 and every at in 0..64 {
    difference.has_digits(
      at,
      height_in(words, count, at + distance) - height_in(words, count, at),
      1 << count,
    )
  }
}

proof fn subtracts_two_planes(words: [u64; 8], distance: Int, difference: Difference) {
  require difference.any_high == 0, difference.all_high == u64.max_value()
  require any between: u64 {
    subtracts(words[0], distance, 0, difference.low_bits[0], between)
      and subtracts(words[1], distance, between, difference.low_bits[1], difference.borrow)
  }

  claim is_difference(words, 2, distance, difference)

  prove every at: Int {
    height_in(words, 2, at) == Int(has_bit(words[0], at)) + 2 * Int(has_bit(words[1], at))
  }
}

spec fn Difference.tells(self, at: Int, rise: Int) -> Bool {
  if has_bit(@borrow, at) {
    if has_bit(@all_high, at) { rise == @low(at) - 4 } else { rise < -4 }
  } else {
    if has_bit(@any_high, at) { rise >= 4 } else { rise == @low(at) }
  }
}

proof fn tells_rises(planes: Planes, distance: Int, difference: Difference) {
  require planes.fit(), is_difference(planes.words, max(planes.count, 2), distance, difference)
  claim every at in 0..64 {
    difference.tells(at, planes.height(at + distance) - planes.height(at))
  } by {
    height_fits(planes, at)
    height_fits(planes, at + distance)
  }
}

// Flooding.

// It has the start, and nothing that a flood from there could do without.
spec fn is_flooded(start: Int, gates: Gates, down: Int, reached: u64) -> Bool {
  has_bit(reached, start) and every other: u64 {
    if has_bit(other, start) and is_settled(gates, down, other) {
      every at in 0..64 {
        if has_bit(reached, at) { has_bit(other, at) }
      }
    }
  }
}

proof fn settles_where_enclosed(ground: Ground, gates: Gates, reached: u64) {
  require gates.are_steps(ground, 0), ground.floor.size <= 64
  claim is_settled(gates, ground.floor.width % 64, reached) == ground.encloses([reached])

  prove every at: Int { have_bit([reached], at) == has_bit(reached, at) }
}

proof fn floods_region(ground: Ground, start: Int, gates: Gates, reached: u64) {
  require gates.are_steps(ground, 0), ground.floor.size <= 64
  require is_flooded(start, gates, ground.floor.width % 64, reached),
    is_settled(gates, ground.floor.width % 64, reached)
  claim ground.is_region(start, [reached])

  settles_where_enclosed(ground, gates, reached)
}

spec fn are_climbs(gates: Gates, ground: Ground) -> Bool {
  every at in 0..64 {
    has_bit(gates.east, at) == (ground.floor.has_east(at) and ground.rise(at, at + 1) <= 1)
      and has_bit(gates.west, at) == (ground.floor.has_east(at) and ground.rise(at, at + 1) >= -1)
      and has_bit(gates.south, at)
        == (ground.floor.has_south(at) and ground.rise(at, at + ground.floor.width) <= 1)
      and has_bit(gates.north, at)
        == (ground.floor.has_south(at) and ground.rise(at, at + ground.floor.width) >= -1)
  }
}

spec fn marks_job(job: Job, raised: u64, lowered: u64) -> Bool {
  job.column < 64 and every at in 0..64 {
    has_bit(raised, at) == (at == job.column and job.work is :place)
      and has_bit(lowered, at) == (at == job.column and job.work is :remove)
  }
}

spec fn WordSite.has_steps_after(self, job: Job, gates: Gates) -> Bool {
  every ground: Ground {
    if @describes(ground) { gates.are_steps(ground.after(job), 0) }
  }
}

proof fn finds_work(site: WordSite, ground: Ground, level: u64, higher: u64) {
  spec (east, south, down) = (site.east, site.south, site.shape.down)

  require site.describes(ground)
  require level == east.level | (east.level <<% 1) | south.level | (south.level <<% down)
  require higher == east.down_one | (east.up_one <<% 1) | south.down_one | (south.up_one <<% down)

  claim every stand in 0..64 {
    every column in 0..64 {
      if ground.floor.joins(stand, column) and ground.rise(stand, column) == 0 {
        has_bit(level, column)
      }
    }
  }

  claim every stand in 0..64 {
    every column in 0..64 {
      if ground.floor.joins(stand, column) and ground.rise(stand, column) == 1 {
        has_bit(higher, column)
      }
    }
  }
}
