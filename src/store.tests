import ./deadline { OutOfTime }

// There are few numbers, so that keys repeat, and they're of many lengths.
type Digit = Int where 0 <= it < 3

test "it holds each state once, and gives it back unchanged" (additions: List<(Digit, u8)>) {
  var store = Store<4>.new(1000), expected = List<Key<4>>()
  for (digit, bit) in additions {
    var key = [u64(digit), 0, 0, 0]
    key[bit / 64] ^= u64(digit) <<% (bit % 64)
    expect store.add(key, u32(7 * expected.size)) == not expected.has(key)
    expected.push_unique(key)
  }

  for id, key in expected {
    expect store.key(u32(id)) == key and store.parent(u32(id)) == 7 * id
  }
}

fn numbered_key(number: Int) -> Key<2> { [u64(number) << 7, u64(number / 4000)] }

test "no state is lost or stored twice as the table and the keys grow" {
  var store = Store<2>.new(100_000)
  for number in 0..5000 { expect store.add(numbered_key(number), 0) }
  for number in 0..5000 { expect not store.add(numbered_key(number), 0) }

  // A guess misses only the few states whose buckets were full.
  is_confirmed = List.filled_by(6000, number => {
    key = numbered_key(number)
    store.confirms(store.guess(hash(key)), key)
  })

  expect is_confirmed[..5000].count(is_found => is_found) > 4750
    and not is_confirmed[5000..].has(true)
}

test "two states with the same slot and tag are still told apart" {
  var store = Store<2>.new(1000), other = Store<2>.new(1000)
  _ = store.add(numbered_key(1), 0)
  _ = other.add(numbered_key(2), 0)
  store.ids = other.ids  // Now state 2's hash leads to state 1's key.
  expect not store.confirms(store.guess(hash(numbered_key(2))), numbered_key(2))
  expect store.add(numbered_key(2), 0)
}

test "the largest state fits" {
  var store = Store<9>.new(1000)
  key = [u64.max_value(); 9]
  expect store.add(key, 0) and store.key(0) == key
}

test "a key takes only the bytes that it needs" {
  var store = Store<2>.new(1000)
  _ = store.add([u64(1) << 55, 0], 0)
  expect store.keys.stride == 7
}

test "a store can be stopped while it moves its keys apart" {
  var store = Store<2>.new(1000), moved = 0
  for number in 0..100 { _ = store.add([u64(number), 0], 0) }
  expect store.add([0, 1], 0, () => {
    moved += 1
    if moved == 50 { fail OutOfTime {} }
  }) fails OutOfTime { .. }
}
