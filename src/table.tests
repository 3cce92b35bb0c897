// Returns whether the key was new.
fn add(edit ids: Table, edit keys: List<Int>, key: Int, hash_of: fn(Int) -> u64) -> Bool {
  vacancy = ids.vacancy(hash_of(key), id => keys[id] == key) else return false
  keys.push(key)
  ids.fill(vacancy, id => hash_of(keys[id]))
  true
}

test "no state is lost or stored twice as the table grows, even past the size that was expected" {
  var ids = Table.new(each(0, 200, 1000, 1_000_000)), keys = List<Int>()
  for key in 0..5000 { expect add(edit ids, edit keys, key, k => mix(u64(k))) }
  for key in 0..5000 { expect not add(edit ids, edit keys, key, k => mix(u64(k))) }
}

test "states with the same hash are still told apart, even at the table's end" {
  hash = each(u64(0), u64.max_value())
  var ids = Table.new(1000), keys = List<Int>()
  for key in 0..300 { expect add(edit ids, edit keys, key, _ => hash) }
  for key in 0..300 { expect not add(edit ids, edit keys, key, _ => hash) }
}

test "a growing table is checked on after every few states" {
  var ids = Table.new(1_000_000), check_count = 0
  for key in 0..5000 {
    vacancy = ids.vacancy(mix(u64(key)), _ => false) else panic("nothing matches")
    ids.fill(vacancy, id => mix(u64(id)), () => { check_count += 1 })
  }

  // It last grew at 3,329 states.
  expect check_count >= 3329 / prefetch_distance
}
