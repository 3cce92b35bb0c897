// Every state that a search of a small site has found, with a hash table to find them again.
import ./deadline { carry_on }
import ./families { Families }
import ./keys { Key }
import ./queue { StateId }
import ./table { Table, mix }

part proofs/store

// Keys end to end, each cut to the bytes that the longest of them needs.
type KeyList<k> {
  bytes: List<u8> = List.filled(8 * k, 0),  // has room at its end to load any key as whole words
  size: Size = 0,
  stride: Size = 0,
  masks: Key<k> = [u64(0); k],  // of the bits that are within the stride
  items: ProofOnly<List<Key<k>>> = proof_only([]),
}
  claim @size == @items.size and @stride <= 8 * k and @size * @stride <= @bytes.size
  claim every at in 0..8 * k {
    byte_of(@masks, at) == if at < @stride { 255 } else { 0 }
  }
  claim every id, key in @items { is_stored(@bytes, id * @stride, @stride, key) }

spec fn byte_of<k>(key: Key<k>, at: Int) -> u8 {
  require 0 <= at < 8 * k

  u8.wrap(key[at / 8] >> (8 * (at % 8)))
}

// Only zeros have been cut off.
spec fn is_stored<k>(bytes: [u8], start: Int, stride: Int, key: Key<k>) -> Bool {
  0 <= start and start + stride <= bytes.size and every at in 0..8 * k {
    byte_of(key, at) == if at < stride { bytes[start + at] } else { 0 }
  }
}

fn KeyList.new<k>() -> KeyList<k> {
  claim result.size == 0

  KeyList<k> {}
}

inline fn KeyList.get<k>(self, id: Int) -> Key<k> {
  claim if 0 <= id < @size { result == @items[id] }

  stored = @bytes[id * @stride..id * @stride + 8 * k]
  var key = @masks
  for i in 0..k { key[i] &= stored.load_le64(8 * i) }
  prove every at in 0..8 * k { byte_of(key, at) == masked(stored[at], byte_of(@masks, at)) }
  proof if 0 <= id < @size {
    prove is_stored(@bytes, id * @stride, @stride, @items[id])
    prove every at in 0..8 * k {
      byte_of(key, at) == if at < @stride { stored[at] } else { 0 }
    }
  }

  key
}

inline fn KeyList.push<k, E>(edit self, key: Key<k>, check: fn() fails E) {
  claim if succeeds { @items == old @items + [key] } else { @size == 0 }

  var excess: u64 = 0
  for i in 0..k {
    invariant (excess == 0) == every j in 0..i { key[j] & ~@masks[j] == 0 }

    excess |= key[i] & ~@masks[i]
  }

  if excess != 0 { @widen(key, check) }
  prove every at in @stride..8 * k { byte_of(key, at) == 0 }

  start = @size * @stride
  @size += 1
  if @bytes.size < start + 8 * k { @bytes.grow_by(4096, 0) }
  for i in 0..k {
    invariant every at in 0..8 * i { @bytes[start + at] == byte_of(key, at) }

    @bytes.store_le64(start + 8 * i, key[i])
  }

  @items = proof_only(@items + [key])
}

// Keys that have been only partly moved can't be read, so if `check` fails, they're all dropped.
fn KeyList.widen<k, E>(edit self, key: Key<k>, check: fn() fails E) {
  proved require any i in 0..k { key[i] & ~@masks[i] != 0 }
  claim if succeeds { @items == old @items } else { @size == 0 }
  claim if succeeds {
    every at in @stride..8 * k { byte_of(key, at) == 0 }
  }

  last = key.find_last_where(word => word != 0) else panic("a key that doesn't fit has a bit set")
  stride = 8 * last + key[last].bit_width().ceil_div(8)
  prove every at in stride..8 * k { byte_of(key, at) == 0 }
  prove stride > @stride by {
    if stride <= @stride { fits_masks(key, @masks) }
  }

  @bytes.grow_to(@size * stride + 8 * k, 0)
  for id in reverse 0..@size {
    invariant @size * stride <= @bytes.size
    invariant every other in 0..id { is_stored(@bytes, other * @stride, @stride, @items[other]) }
    invariant every other in id..@size { is_stored(@bytes, other * stride, stride, @items[other]) }

    check() catch e {
      self = KeyList<k>.new()
      fail e
    }

    @bytes.copy_items(id * @stride, id * stride, @stride)
    @bytes[id * stride + @stride..(id + 1) * stride].fill(0)
  }

  @stride = stride
  for i in 0..=last {
    @masks[i] = u64.max_value() >> max(64 * (i + 1) - 8 * stride, 0)
  }
}

pub inline fn hash<k>(key: Key<k>) -> u64 {
  var code: u64 = 1
  for word in key { code = mix(code ^ word) }
  code
}

pub type Store<k> {
  keys: KeyList<k> = KeyList<k>.new(),
  families: Families = Families.new(),
  ids: Table,
}
  claim @ids.size == @keys.size

// By id.
pub spec fn Store.states<k>(self) -> [Key<k>] { @keys.items }

pub fn Store.new<k>(expected_size: Size) -> Store<k> {
  claim result.states().is_empty()

  Store { ids: Table.new(expected_size) }
}

pub inline fn Store.key<k>(self, id: StateId) -> Key<k> {
  claim if id < @states().size { result == @states()[id] }

  @keys.get(id)
}

pub inline fn Store.prefetch_key<k>(self, id: StateId) {
  @keys.bytes.prefetch(Int(id) * @keys.stride)
}

pub inline fn Store.parent<k>(self, id: StateId) -> StateId { @families.parent(id) }

inline fn are_equal<k>(a: Key<k>, b: Key<k>) -> Bool {
  claim result == (a == b)

  var differences: u64 = 0
  for i in 0..k { differences |= a[i] ^ b[i] }

  differences == 0
}

// Adds a state with the next id, or returns false if it's already here.
//
// Making room can take seconds, so `check` is called meanwhile. If it fails, the store can't be
// used again.
pub inline fn Store.add<k, E>(
  edit self,
  key: Key<k>,
  parent: StateId,
  check: fn() fails E = carry_on,
) -> Bool {
  // No state is lost or changed, and none is mistaken for another.
  claim if succeeds {
    @states() == (old self).states() + if result { [key] } else { [] }
  }

  claim if succeeds { @states().has(key) }

  vacancy = @ids.vacancy(hash(key), id => are_equal(@keys.get(id), key)) else return false
  @keys.push(key, check) catch e {
    @ids = Table.new(0)
    fail e
  }

  _ = @families.add(parent)
  @ids.fill(vacancy, id => hash(@keys.get(id)), check)
  true
}

// A lookup waits for memory twice. To overlap those waits, call each of these three for many keys
// before the next.

pub inline fn Store.prefetch<k>(self, code: u64) { @ids.prefetch(code) }

// Returns a state that nearly always has this hash if any does.
pub inline fn Store.guess<k>(self, code: u64) -> StateId {
  claim result < max(@states().size, 1)

  found = @ids.guess(code)
  @prefetch_key(found)
  found
}

pub inline fn Store.confirms<k>(self, guess: StateId, key: Key<k>) -> Bool {
  claim if guess < @states().size { result == (@states()[guess] == key) }

  are_equal(@keys.get(guess), key)
}
