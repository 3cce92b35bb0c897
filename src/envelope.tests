import ./scene { Scene }
import ./terrain { Terrain }

type Height = Int where 0 <= it < 8

fn planes_of(heights: [Height; 3]) -> List<Board<1>> {
  grid = board.Grid<1>.new(Scene.parse("S . ."))
  copy Terrain.new(grid, heights.map(height => u8(height)), 3).planes()
}

// Only the first two columns are climbable.
const climbable = board.of_word(0b011)

fn envelope_of(low: Height, high: u8, fixed: Height) -> Envelope<1> {
  var limits = HeightLimits<1>.new(), envelope = Envelope<1>.new(3)
  limits.limit(1, u8(low), high)
  envelope.set(climbable, limits, planes_of([0, 0, fixed]))
  envelope
}

test "an envelope covers just the terrains within its limits" (
  heights: [Height; 3],
  low: Height,
  high: u8,
  is_fixed: Bool,
) {
  envelope = envelope_of(low, high % 12, if is_fixed { heights[2] } else { 7 - heights[2] })
  planes = planes_of(heights)
  expect envelope.covers(planes, climbable) == (is_fixed and low <= heights[1] <= high % 12)
  expect not envelope.covers(planes, board.of_word(0b111))
  expect envelope.slack(planes).up.has(1) == (heights[1] < min(high % 12, 7))
  expect envelope.slack(planes).down.has(1) == (heights[1] > low)
}

test "narrowing keeps the tighter of each limit" (
  lows: [Height; 2],
  highs: [Height; 2],
  is_excepted: Bool,
) {
  var envelope = envelope_of(lows[0], u8(highs[0]), 5)
  envelope.narrow(
    envelope_of(lows[1], u8(highs[1]), 5),
    except: board.of_word(if is_excepted { 0b010 } else { 0 }),
  )
  (low, high) = if is_excepted {
    (lows[0], highs[0])
  } else {
    (max(lows[0], lows[1]), min(highs[0], highs[1]))
  }

  for height in 0..8 {
    expect envelope.covers(planes_of([0, height, 5]), climbable) == (low <= height <= high)
  }
}
