// Every state that a search has found, packed into words, with a hash table to find them again.
import ./board { Board }
import ./queue { StateId }
import ./site { Robot }
import ./terrain { PlaneCount, Planes }

pub data State<n> { planes: Planes<n>, robot: Robot }

const initial_slots = 64
const robot_bits = 12

// A state's key is its planes, with a bit for each column and no gaps, and then the robot's column
// and its load. The keys are end to end in one list.
//
// The table uses linear probing, and is at most three quarters full. An empty slot is 0. Any other
// has an id plus 1 in as many bits as it takes to number the slots, and some of the key's hash in
// the rest, so that a probe seldom has to read a key that doesn't match.
pub type Store<n> {
  column_count: Int,
  plane_count: PlaneCount,
  key_size: Int,
  keys: List<u64>,
  parents: List<StateId>,
  slots: List<u32>,
}

pub fn Store.new<n>(column_count: Int, plane_count: PlaneCount) -> Store<n> {
  Store {
    column_count,
    plane_count,
    key_size: (plane_count * column_count + robot_bits + 1).ceil_div(64),
    keys: [],
    parents: [],
    slots: List.filled(initial_slots, u32(0)),
  }
}

pub inline fn Store.size<n>(self) -> Int { @parents.size }

pub inline fn Store.parent<n>(self, id: StateId) -> StateId { @parents[id] }

// Returns the state's new id, or none if it's already here.
pub fn Store.add<n>(edit self, state: State<n>, parent: StateId) -> StateId? {
  id = StateId(@size())
  start = @keys.size
  @keys.grow_by(@key_size, 0)
  pack(state, @column_count, @plane_count, edit @keys[start..])

  key = @key(id)
  code = hash(key)
  mask = u32(@slots.size - 1)
  var slot = home_slot(code, mask)
  while @slots[slot] != 0 {
    entry = @slots[slot]
    if entry & ~mask == tag(code, mask) and @key((entry & mask) - 1) == key {
      @keys.truncate(start)
      return none
    }

    slot = (slot +% 1) & mask
  }

  @slots[slot] = tag(code, mask) | (id + 1)
  @parents.push(parent)
  if 4 * @size() > 3 * @slots.size { @grow() }
  id
}

pub fn Store.get<n>(self, id: StateId) -> State<n> {
  key = @key(id)
  var planes: Planes<n> = [Board<n>.empty(); 8]
  for k in 0..@plane_count {
    planes[k] = Board.of_words(i => {
      width = min(@column_count - 64 * i, 64)
      if width > 0 { read_bits(key, k * @column_count + 64 * i, width) } else { 0 }
    })
  }

  rest = read_bits(key, @plane_count * @column_count, robot_bits + 1)
  State { planes, robot: Robot { column: Int(rest >> 1), is_loaded: rest & 1 == 1 } }
}

inline fn Store.key<n>(self, id: StateId) -> [u64] {
  start = Int(id) * @key_size
  @keys[start..start + @key_size]
}

fn Store.grow<n>(edit self) {
  // The table is rebuilt from the keys, so the old one can be freed before the new one is made.
  slot_count = 2 * @slots.size
  @slots = []
  @slots = List.filled(slot_count, u32(0))

  mask = u32(slot_count - 1)
  for id in 0..@size() {
    code = hash(@key(StateId(id)))
    var slot = home_slot(code, mask)
    while @slots[slot] != 0 { slot = (slot +% 1) & mask }
    @slots[slot] = tag(code, mask) | u32(id + 1)
  }
}

// The key has to start out as zeros.
inline fn pack<n>(state: State<n>, column_count: Int, plane_count: PlaneCount, edit key: [u64]) {
  for k in 0..plane_count {
    for i in 0..column_count.ceil_div(64) {
      write_bits(edit key, k * column_count + 64 * i, state.planes[k].words[i])
    }
  }

  rest = 2 * state.robot.column + Int(state.robot.is_loaded)
  write_bits(edit key, plane_count * column_count, u64(rest))
}

inline fn write_bits(edit key: [u64], at: Size, bits: u64) {
  (word, shift) = (at / 64, at % 64)
  key[word] |= bits <<% shift
  spilled = (bits >> 1) >> (63 - shift)
  if spilled != 0 { key[word + 1] |= spilled }
}

inline fn read_bits(key: [u64], at: Size, width: Int) -> u64 {
  require 1 <= width <= 64

  (word, shift) = (at / 64, at % 64)
  var bits = key[word] >> shift
  if shift + width > 64 { bits |= key[word + 1] <<% (64 - shift) }
  bits & (u64.max_value() >> (64 - width))
}

// Folds both halves of a 128-bit product together, so that each bit of the key affects every bit.
inline fn hash(key: [u64]) -> u64 {
  factor = u64(0x9e37_79b9_7f4a_7c15)
  var code = factor
  for word in key {
    code = ((code ^ word) *% factor) ^ (code ^ word).mul_high(factor)
  }

  code
}

inline fn home_slot(code: u64, mask: u32) -> u32 { u32.wrap(code) & mask }

inline fn tag(code: u64, mask: u32) -> u32 { u32(code >> 32) & ~mask }
