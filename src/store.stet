// Every state that a search of a small site has found, with a hash table to find them again.
import ./families { Families }
import ./keys { Key }
import ./queue { StateId }
import ./table { Table, mix }

// Keys end to end, each cut to the bytes that the longest of them needs.
type KeyList<k> {
  bytes: List<u8> = List.filled(8 * k, 0),  // has room at its end to load any key as whole words
  size: Size = 0,
  stride: Size = 0,
  masks: Key<k> = [u64(0); k],  // of the bits that are within the stride
}

inline fn KeyList.get<k>(self, id: Int) -> Key<k> {
  stored = @bytes[id * @stride..id * @stride + 8 * k]
  var key = @masks
  for i in 0..k { key[i] &= stored.load_le64(8 * i) }
  key
}

inline fn KeyList.push<k>(edit self, key: Key<k>) {
  var excess: u64 = 0
  for i in 0..k { excess |= key[i] & ~@masks[i] }
  if excess != 0 { @widen(key) }

  start = @size * @stride
  @size += 1
  if @bytes.size < start + 8 * k { @bytes.grow_by(4096, 0) }
  for i in 0..k { @bytes.store_le64(start + 8 * i, key[i]) }
}

fn KeyList.widen<k>(edit self, key: Key<k>) {
  last = key.find_last_where(word => word != 0) else panic("a key that doesn't fit has a bit set")
  stride = 8 * last + key[last].bit_width().ceil_div(8)
  @bytes.grow_to(@size * stride + 8 * k, 0)
  for id in reverse 0..@size {
    @bytes.copy_items(id * @stride, id * stride, @stride)
    @bytes[id * stride + @stride..(id + 1) * stride].fill(0)
  }

  @stride = stride
  for i in 0..=last {
    @masks[i] = u64.max_value() >> max(64 * (i + 1) - 8 * stride, 0)
  }
}

pub inline fn hash<k>(key: Key<k>) -> u64 {
  var code: u64 = 1
  for word in key { code = mix(code ^ word) }
  code
}

pub type Store<k> {
  keys: KeyList<k> = KeyList<k> {},
  families: Families = Families.new(),
  ids: Table,
}

pub fn Store.new<k>(expected_size: Size) -> Store<k> { Store { ids: Table.new(expected_size) } }

pub inline fn Store.key<k>(self, id: StateId) -> Key<k> { @keys.get(id) }

pub inline fn Store.prefetch_key<k>(self, id: StateId) {
  @keys.bytes.prefetch(Int(id) * @keys.stride)
}

pub inline fn Store.parent<k>(self, id: StateId) -> StateId { @families.parent(id) }

inline fn are_equal<k>(a: Key<k>, b: Key<k>) -> Bool {
  var differences: u64 = 0
  for i in 0..k { differences |= a[i] ^ b[i] }
  differences == 0
}

// Adds a state with the next id, or returns false if it's already here.
pub inline fn Store.add<k>(edit self, key: Key<k>, parent: StateId) -> Bool {
  vacancy = @ids.vacancy(hash(key), id => are_equal(@keys.get(id), key)) else return false
  @keys.push(key)
  _ = @families.add(parent)
  @ids.fill(vacancy, id => hash(@keys.get(id)))
  true
}

// A lookup waits for memory twice. To overlap those waits, call each of these three for many keys
// before the next.

pub inline fn Store.prefetch<k>(self, code: u64) { @ids.prefetch(code) }

// Returns a state that nearly always has this hash if any does.
pub inline fn Store.guess<k>(self, code: u64) -> StateId {
  found = @ids.guess(code)
  @prefetch_key(found)
  found
}

pub inline fn Store.confirms<k>(self, guess: StateId, key: Key<k>) -> Bool {
  are_equal(@keys.get(guess), key)
}
