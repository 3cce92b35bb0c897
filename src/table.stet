// A hash table of states' ids, for a store that keeps the states themselves.
import ./queue { StateId }

const initial_slots = 256
const prefetch_distance = 32

// It uses linear probing, and is at most three quarters full. An empty slot is 0. Any other has an
// id plus 1 in its low bits, and some of the state's hash in the rest, so that a probe seldom has
// to look at a state that doesn't match.
pub type Table {
  slots: List<u32> = List.filled(initial_slots, 0),
  id_mask: u32 = initial_slots - 1,
  size: Size = 0,
  final_slots: Size,  // it stops doubling here, unless it gets more states than were expected
}

pub fn Table.new(expected_size: Size) -> Table { Table { final_slots: 4 * expected_size / 3 + 1 } }

inline fn Table.home(self, hash: u64) -> Int { Int(hash.mul_high(u64(@slots.size))) }

inline fn Table.tag(self, hash: u64) -> u32 { u32.wrap(hash) & ~@id_mask }

pub inline fn Table.prefetch(self, hash: u64) { @slots.prefetch(@home(hash)) }

// An empty slot, where a state that wasn't found belongs.
pub type Vacancy { slot: Size, tag: u32 }

// Returns none if one of the states with this hash is a match.
pub inline fn Table.vacancy(self, hash: u64, is_match: fn(StateId) -> Bool) -> Vacancy? {
  tag = @tag(hash)
  var slot = @home(hash)
  while @slots[slot] != 0 {
    entry = @slots[slot]
    if entry & ~@id_mask == tag and is_match((entry & @id_mask) - 1) { return none }
    slot = if slot + 1 < @slots.size { slot + 1 } else { 0 }
  }

  Vacancy { slot, tag }
}

// Adds the next id. The table is rebuilt from the states' hashes if it then has to grow.
pub inline fn Table.fill(edit self, vacancy: Vacancy, hash_of: fn(StateId) -> u64) {
  @size += 1
  @slots[vacancy.slot] = vacancy.tag | u32(@size)
  if 4 * @size > 3 * @slots.size { @grow(hash_of) }
}

fn Table.grow(edit self, hash_of: fn(StateId) -> u64) {
  doubled = 2 * @slots.size
  is_last = @slots.size < @final_slots < 3 * @slots.size
  slot_count = if is_last { @final_slots } else { doubled }

  // The old table is freed before the new one is made.
  @slots = []
  @slots = List.filled(slot_count, 0)
  @id_mask = u32((1 << (slot_count - 1).bit_width()) - 1)

  var hashes = [u64(0); prefetch_distance]
  for start in 0..@size by prefetch_distance {
    count = min(@size - start, prefetch_distance)
    for k in 0..count {
      hashes[k] = hash_of(StateId(start + k))
      @prefetch(hashes[k])
    }

    for k in 0..count {
      vacancy = @vacancy(hashes[k], _ => false) else panic("nothing matches")
      @slots[vacancy.slot] = vacancy.tag | u32(start + k + 1)
    }
  }
}

// Folds both halves of a 128-bit product together, so that each bit affects every bit.
pub inline fn mix(word: u64) -> u64 {
  factor = u64(0x9e37_79b9_7f4a_7c15)
  (word *% factor) ^ word.mul_high(factor)
}
