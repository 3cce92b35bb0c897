// What a search for a ramp has relied on. It would go the same way on any draft that meets all of
// it, so code that reads the draft has to note here whatever could have changed its course.
import ./board { Board }

// A column's height has to be in this range.
pub data Bound { column: u16, low: u8, high: u8 }

pub const any_height = u8.max_value()

pub type Evidence<n> {
  pub readonly bounds: List<Bound> = [],            // at most one for each column
  pub readonly asked: Board<n> = Board<n>.empty(),  // the columns whose being climbable mattered
  places: List<u16>,                                // where each column's bound was last put
}

pub fn Evidence.new<n>() -> Evidence<n> { Evidence { places: List.filled(64 * n, 0) } }

pub fn Evidence.clear<n>(edit self) {
  @bounds.clear()
  @asked = Board.empty()
}

pub inline fn Evidence.ask<n>(edit self, column: u16) { @asked.add(column) }

pub inline fn Evidence.limit<n>(edit self, column: u16, low: u8, high: u8) {
  if edit @bounds.get(@places[column]) is some(bound) and bound.column == column {
    (bound.low, bound.high) = (max(bound.low, low), min(bound.high, high))
  } else {
    @places[column] = u16(@bounds.size)
    @bounds.push(Bound { column, low, high })
  }
}
