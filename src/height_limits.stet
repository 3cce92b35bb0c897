// A least and a greatest height for each column, as bytes, which are quick to change one at a time.
import masks
import ./board { Board }
import ./evidence { Bound, any_height }
import ./scene { Column }

// The bytes for one word of a board.
pub type Row = [u8; 64]

pub type HeightLimits<n> { pub readonly low: [Row; n], pub readonly high: [Row; n] }

pub inline fn HeightLimits.new<n>() -> HeightLimits<n> {
  HeightLimits { low: [[u8(0); 64]; n], high: [[any_height; 64]; n] }
}

pub inline fn HeightLimits.limit<n>(edit self, column: Column, low: u8, high: u8) {
  (i, k) = (column / 64, column % 64)
  (@low[i][k], @high[i][k]) = (max(@low[i][k], low), min(@high[i][k], high))
}

pub inline fn HeightLimits.limit_all<n>(edit self, bounds: [Bound]) {
  for bound in bounds { @limit(bound.column, bound.low, bound.high) }
}

// Gives many columns the same upper limit.
pub inline fn HeightLimits.cap<n>(edit self, columns: Board<n>, high: u8) {
  columns.each_word((i, word) => {
    edit highs = @high[i]
    for k in 0..64 {
      highs[k] = if (word >> k) & 1 == 1 { min(highs[k], high) } else { highs[k] }
    }
  })
}

// Returns the columns whose bytes have a certain bit.
pub inline fn plane_of<n>(rows: [Row; n], plane: Int) -> Board<n> {
  bit = u8(1) << plane
  Board.of_words(i => masks.bitmask_x64(k => rows[i][k] & bit != 0))
}
