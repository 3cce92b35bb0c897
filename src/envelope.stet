// A range of terrains: those with certain climbable columns, and with each height between limits.
// The limits are bit planes, like the heights, so a few word operations for each plane compare them
// all.
import ./board { Board }
import ./height_limits { HeightLimits, plane_of }
import ./terrain { PlaneCount }

data Plane<n> { low: Board<n>, high: Board<n> }

pub type Envelope<n> { climbable: Board<n>, planes: List<Plane<n>> }

// It starts out covering no terrain, since the supply point is always climbable.
pub fn Envelope.new<n>(plane_count: PlaneCount) -> Envelope<n> {
  blank = Plane { low: Board<n>.empty(), high: Board<n>.empty() }
  Envelope { climbable: Board<n>.empty(), planes: List.filled(plane_count, blank) }
}

// Makes it cover every terrain that has these climbable columns, and the given heights elsewhere.
pub inline fn Envelope.reset<n>(edit self, climbable: Board<n>, heights: [Board<n>]) {
  @climbable = climbable
  for k, edit plane in @planes {
    plane = Plane { low: heights[k].without(climbable), high: heights[k].union(climbable) }
  }
}

// Makes it cover the terrains within some limits, whose other columns have just the given heights.
pub inline fn Envelope.set<n>(
  edit self,
  climbable: Board<n>,
  limits: HeightLimits<n>,
  heights: [Board<n>],
) {
  @climbable = climbable
  ceiling = u8((1 << @planes.size) - 1)
  var highs = limits.high
  for i in 0..n {
    for k in 0..64 { highs[i][k] = min(highs[i][k], ceiling) }
  }

  for k, edit plane in @planes {
    plane.low = climbable.choose(plane_of(limits.low, k), heights[k])
    plane.high = climbable.choose(plane_of(highs, k), heights[k])
  }
}

// One step of comparing two numbers from their lowest bit up: a higher bit decides, unless it's a
// tie.
inline fn is_less<n>(so_far: Board<n>, a: Board<n>, b: Board<n>) -> Board<n> {
  a.xor(b).choose(b, so_far)
}

pub inline fn Envelope.covers<n>(self, heights: [Board<n>], climbable: Board<n>) -> Bool {
  var too_low = Board<n>.empty(), too_high = Board<n>.empty()
  for k, plane in @planes {
    (too_low, too_high) =
      (is_less(too_low, heights[k], plane.low), is_less(too_high, plane.high, heights[k]))
  }

  @climbable.xor(climbable).union(too_low).union(too_high).is_empty()
}

// The columns of a terrain that could be one block higher or lower, and still be within the limits.
pub data Slack<n> { up: Board<n>, down: Board<n> }

pub inline fn Envelope.slack<n>(self, heights: [Board<n>]) -> Slack<n> {
  var up = Board<n>.empty(), down = Board<n>.empty()
  for k, plane in @planes {
    (up, down) = (is_less(up, heights[k], plane.high), is_less(down, plane.low, heights[k]))
  }

  Slack { up, down }
}

// Takes on another's limits, on all but some columns.
pub inline fn Envelope.narrow<n>(edit self, other: Envelope<n>, except: Board<n>) {
  var rises = Board<n>.empty(), falls = Board<n>.empty()
  for k, plane in @planes {
    rises = is_less(rises, plane.low, other.planes[k].low)
    falls = is_less(falls, other.planes[k].high, plane.high)
  }

  (rises, falls) = (rises.without(except), falls.without(except))
  for k, edit plane in @planes {
    plane.low = rises.choose(other.planes[k].low, plane.low)
    plane.high = falls.choose(other.planes[k].high, plane.high)
  }
}
