// A range of terrains: those with certain climbable columns, and with each height between limits.
import ./board { Board }
import ./evidence { Bound, any_height }
import ./scene { Column }

// The lists cover whole words of a board, so that vector code needs no remainder.
pub type Envelope<n> { climbable: Board<n>, low: List<[u8; 64]>, high: List<[u8; 64]> }

// It starts out covering no terrain, since the supply point is always climbable.
pub fn Envelope.new<n>(column_count: Size) -> Envelope<n> {
  Envelope {
    climbable: Board<n>.empty(),
    low: List.filled(column_count.ceil_div(64), [u8(0); 64]),
    high: List.filled(column_count.ceil_div(64), [any_height; 64]),
  }
}

// Makes it cover every terrain that has these climbable columns.
pub inline fn Envelope.reset<n>(edit self, climbable: Board<n>) {
  @climbable = climbable
  @low.fill([u8(0); 64])
  @high.fill([any_height; 64])
}

pub inline fn Envelope.low_at<n>(self, column: Column) -> u8 { @low[column / 64][column % 64] }

pub inline fn Envelope.high_at<n>(self, column: Column) -> u8 { @high[column / 64][column % 64] }

pub inline fn Envelope.allows<n>(self, column: Column, height: Int) -> Bool {
  (@low_at(column) <= height) & (height <= @high_at(column))
}

pub inline fn Envelope.covers<n>(self, heights: [u8], climbable: Board<n>) -> Bool {
  if not @climbable.xor(climbable).is_empty() { return false }
  var excess = [u8(0); 64]
  for i, lows in @low {
    (row, highs) = (heights[64 * i..64 * i + 64], @high[i])
    for k in 0..64 {
      excess[k] |= lows[k].saturating_sub(row[k]) | row[k].saturating_sub(highs[k])
    }
  }

  var any_excess: u8 = 0
  for k in 0..64 { any_excess |= excess[k] }
  any_excess == 0
}

pub inline fn Envelope.limit<n>(edit self, column: Column, low: u8, high: u8) {
  (i, k) = (column / 64, column % 64)
  (@low[i][k], @high[i][k]) = (max(@low[i][k], low), min(@high[i][k], high))
}

pub inline fn Envelope.limit_all<n>(edit self, bounds: [Bound]) {
  for bound in bounds { @limit(bound.column, bound.low, bound.high) }
}

// Gives many columns the same upper limit.
pub inline fn Envelope.cap<n>(edit self, columns: Board<n>, high: u8) {
  for i, edit highs in @high {
    word = columns.words[i]
    for k in 0..64 {
      highs[k] = if (word >> k) & 1 == 1 { min(highs[k], high) } else { highs[k] }
    }
  }
}

// Allows some columns only the heights that they have.
pub inline fn Envelope.fix<n>(edit self, columns: Board<n>, heights: [u8]) {
  for i, edit lows in @low {
    (word, row) = (columns.words[i], heights[64 * i..64 * i + 64])
    edit highs = @high[i]
    for k in 0..64 {
      lows[k] = if (word >> k) & 1 == 1 { row[k] } else { lows[k] }
    }

    for k in 0..64 {
      highs[k] = if (word >> k) & 1 == 1 { row[k] } else { highs[k] }
    }
  }
}

// Takes on another's limits, on all but some columns.
pub inline fn Envelope.narrow<n>(edit self, other: Envelope<n>, except: Board<n>) {
  for i, edit lows in @low {
    (word, other_lows, other_highs) = (except.words[i], other.low[i], other.high[i])
    edit highs = @high[i]
    for k in 0..64 {
      lows[k] = if (word >> k) & 1 == 1 { lows[k] } else { max(lows[k], other_lows[k]) }
    }

    for k in 0..64 {
      highs[k] = if (word >> k) & 1 == 1 { highs[k] } else { min(highs[k], other_highs[k]) }
    }
  }
}
