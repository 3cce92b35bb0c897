// Sketches, each with the range of terrains that would get the same one, and a cache of them.
import ./board { Board }
import ./evidence { Bound, any_height }
import ./scene { Column }

pub data Sketch<n> {
  blocks: Int = 0,  // in all of the ramps
  columns: Board<n> = Board<n>.empty(),  // where they go
  first_blocks: Int? = none,  // in the first ramp, or none if no ramp was sketched
  out_of_reach: Int = 0,  // the number of columns that can't be climbed without a ramp
}

// The sketch holds for any terrain that has these climbable columns, and heights in these ranges.
pub data Envelope<n> { sketch: Sketch<n>, climbable: Board<n>, low: List<u8>, high: List<u8> }

// It starts out covering no terrain, since the supply point is always climbable.
pub fn Envelope.new<n>(size: Size) -> Envelope<n> {
  Envelope {
    sketch: Sketch<n> {},
    climbable: Board<n>.empty(),
    low: List.filled(size, 0),
    high: List.filled(size, any_height),
  }
}

pub inline fn Envelope.allows<n>(self, column: Column, height: Int) -> Bool {
  (@low[column] <= height) & (height <= @high[column])
}

pub simd fn Envelope.covers<n>(self, heights: [u8], climbable: Board<n>) -> Bool {
  @climbable.xor(climbable).is_empty() and is_between(@low, heights[..@low.size], @high)
}

inline fn is_between(low: [u8], heights: [u8], high: [u8]) -> Bool {
  require low.size == heights.size, high.size == heights.size

  var differences: u8 = 0
  for i, height in heights { differences |= height ^ min(max(height, low[i]), high[i]) }
  differences == 0
}

pub inline fn Envelope.narrow<n>(edit self, bounds: [Bound]) {
  for bound in bounds {
    @low[bound.column] = max(@low[bound.column], bound.low)
    @high[bound.column] = min(@high[bound.column], bound.high)
  }
}

// The same limit for many columns.
pub data Cap<n> { columns: Board<n>, high: u8 }

pub inline fn Envelope.cap<n>(edit self, cap: Cap<n>) {
  for i, word in cap.columns.words {
    if word != 0 { cap_word(edit @high[64 * i..64 * i + 64], word, cap.high) }
  }
}

inline fn cap_word(edit highs: [u8], word: u64, high: u8) {
  require highs.size == 64

  for k in 0..64 {
    highs[k] = if (word >> k) & 1 == 1 { min(highs[k], high) } else { highs[k] }
  }
}

pub inline fn Envelope.free<n>(edit self, column: Column) {
  (@low[column], @high[column]) = (0, any_height)
}

// This keeps the lists that it has, where an assignment would allocate new ones.
pub fn Envelope.copy_from<n>(edit self, other: Envelope<n>) {
  (@sketch, @climbable) = (other.sketch, other.climbable)
  @low.copy_from(other.low)
  @high.copy_from(other.high)
}

const set_bits = 10

data Slot { key: u64 = 0, envelope: u32? = none }

// A key picks a set of two slots, with the last to be used first. An envelope is found only by the
// key that it was put under, and only for a terrain that it covers.
pub type Cache<n> {
  sets: List<[Slot; 2]> = List.filled(1 << set_bits, [Slot {}; 2]),
  envelopes: List<Envelope<n>> = [],
}

pub fn Cache.new<n>() -> Cache<n> { Cache {} }

inline fn set_of(key: u64) -> Int { Int(key >> (64 - set_bits)) }

pub inline fn Cache.get<n>(self, index: u32) -> read Envelope<n> { @envelopes[index] }

// Returns the index of an envelope that covers a terrain.
pub inline fn Cache.find<n>(edit self, key: u64, heights: [u8], climbable: Board<n>) -> u32? {
  edit set = @sets[set_of(key)]
  for way in 0..2 {
    if set[way].key == key
        and set[way].envelope is some(index)
        and @envelopes[index].covers(heights, climbable) {
      if way == 1 { set.swap(0, 1) }
      return index
    }
  }

  none
}

pub fn Cache.put<n>(edit self, key: u64, envelope: Envelope<n>) {
  edit set = @sets[set_of(key)]
  set.swap(0, 1)
  set[0].key = key
  if set[0].envelope is some(index) {
    @envelopes[index].copy_from(envelope)
  } else {
    set[0].envelope = u32(@envelopes.size)
    @envelopes.push(envelope)
  }
}
