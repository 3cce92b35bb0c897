type TestKey = Int where 0 <= it < 4

test "an entry is found only by its own key, and the newest is always found" (keys: List<TestKey>) {
  var cache = Cache<(Int, Int)>.new(3)
  for count, key in keys {
    index = cache.add(() => (-1, -1))
    cache.give_key(index, u32(key))
    edit entry = cache.at(index)
    entry = (key, count)
    expect cache.find(u32(key), found => found.1 == count) == index
    for other in 0..4 {
      expect cache.find(u32(other), found => found.0 != other) is none
    }
  }

  expect cache.entries.size == min(keys.size, 3)
}

// Returns how many of the keys were missed.
fn look_up(edit cache: Cache<Int>, first: Int, end: Int) -> Int {
  var misses = 0
  for number in first..end {
    key = u32(number) *% 0x9e37_79b9
    if cache.find(key, _ => true) is none {
      cache.give_key(cache.add(() => 0), key)
      misses += 1
    }
  }

  misses
}

test "it grows for entries that are wanted again, and for no others" {
  var cache = Cache<Int>.new(1000)
  _ = look_up(edit cache, 0, 500)
  expect cache.entries.size == initial_size

  for _ in 0..3 * misses_per_entry { _ = look_up(edit cache, 500, 600) }
  expect look_up(edit cache, 500, 600) == 0
}
