// A cache of large entries, where a key only says which entries are worth testing. New entries
// overwrite the oldest, and so reuse their lists. It grows only as overwritten entries are missed.

const way_count = 4
const initial_size = 32
const misses_per_entry = 4

// Points to an entry, unless that has been overwritten since it had this version.
data Hint { key: u32 = 0, index: u16 = 0, version: u16 = 0 }

pub type Cache<T> {
  max_size: Size,
  missed: Size = 0,  // how often an entry was wanted after it had been overwritten
  entries: List<T> = [],
  versions: List<u16> = [],  // from 1, so that a blank hint points to nothing
  oldest: Size = 0,
  sets: List<[Hint; way_count]>,  // in each, the last to be used is first
}

pub fn Cache.new<T>(max_size: Size) -> Cache<T> {
  require 1 <= max_size <= u16.max_value()

  Cache { max_size, sets: List.filled(max_size, [Hint {}; way_count]) }
}

inline fn Cache.set_of<T>(self, key: u32) -> Int { (Int(key) * @max_size) >> 32 }

pub inline fn Cache.at<T>(self, index: u16) -> edit T { @entries[index] }

// Returns the index of an entry that passes the test, if one with the key does.
pub inline fn Cache.find<T>(edit self, key: u32, test: fn(T) -> Bool) -> u16? {
  edit set = @sets[@set_of(key)]
  var has_missed = false
  for way in 0..way_count {
    hint = set[way]
    if hint.key != key or hint.version == 0 { continue }
    if @versions[hint.index] != hint.version {
      set[way] = Hint {}
      has_missed |= way == 0
    } else if test(@entries[hint.index]) {
      for k in reverse 0..way { set[k + 1] = set[k] }
      set[0] = hint
      return hint.index
    }
  }

  @missed += Int(has_missed)
  none
}

// Returns the index of an entry with no key, for the caller to fill in. It's an old one or a blank.
pub inline fn Cache.add<T>(edit self, blank: fn() -> T) -> u16 {
  if @entries.size < min(initial_size + @missed / misses_per_entry, @max_size) {
    @entries.push(blank())
    @versions.push(1)
    return u16(@entries.size - 1)
  }

  index = @oldest
  @oldest = if index + 1 < @entries.size { index + 1 } else { 0 }
  @versions[index] = @versions[index] % u16.max_value() + 1
  u16(index)
}

// An entry may have several keys.
pub inline fn Cache.give_key<T>(edit self, index: u16, key: u32) {
  edit set = @sets[@set_of(key)]
  for k in reverse 0..way_count - 1 { set[k + 1] = set[k] }
  set[0] = Hint { key, index, version: @versions[index] }
}
