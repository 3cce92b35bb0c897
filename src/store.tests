import ./helpers { random_scene }

fn state_of<n>(heights: [u8], robot: Int, is_loaded: Bool) -> State<n> {
  var planes: Planes<n> = [Board<n>.empty(); 8]
  for column, height in heights {
    for k in 0..8 {
      if (height >> k) & 1 == 1 { planes[k].add(column) }
    }
  }

  State { planes, robot: Robot { column: robot, is_loaded } }
}

type TestSide = Int where 1 <= it <= 16

// There are few seeds, so that states repeat, and some differ only in the robot or its load.
type Seed = Int where 0 <= it < 4

test "it holds each state once, and gives it back unchanged" (
  width: TestSide,
  rows: TestSide,
  plane_count: PlaneCount,
  additions: List<(Seed, u8, Bool)>,
) {
  var store = Store<4>.new(width * rows, plane_count), expected = List<State<4>>()
  for (seed, robot, is_loaded) in additions {
    heights = random_scene(u64(seed), width, rows, (1 << plane_count) - 1, 90).target
    state = state_of<4>(heights, Int(robot) % heights.size, is_loaded)
    id = store.add(state, u32(7 * expected.size))
    if expected.has(state) {
      expect id is none
    } else {
      expect id == u32(expected.size)
      expected.push(state)
    }
  }

  expect store.size() == expected.size
  for id, state in expected {
    expect store.get(u32(id)) == state and store.parent(u32(id)) == 7 * id
  }
}

fn numbered_state(number: Int) -> State<1> {
  heights = List.filled_by(8, digit => u8((number >> (2 * digit)) & 3))
  state_of<1>(heights, 0, false)
}

test "no state is lost or stored twice as the table grows" {
  var store = Store<1>.new(8, 2)
  for number in 0..5000 { expect store.add(numbered_state(number), 0) == u32(number) }
  for number in 0..5000 { expect store.add(numbered_state(number), 0) is none }
}

test "two states with the same slot and tag are still told apart" {
  var store = Store<1>.new(8, 2), other = Store<1>.new(8, 2)
  _ = store.add(numbered_state(1), 0)
  _ = other.add(numbered_state(2), 0)
  store.slots = other.slots  // Now state 2's hash leads to state 1's key.
  expect store.add(numbered_state(2), 0) == 1
}

test "the largest state fits" {
  var store = Store<64>.new(4096, 8)
  state = state_of<64>(List.filled(4096, u8(255)), 4095, true)
  expect store.add(state, 0) == 0 and store.get(0) == state
}

test "a state of 5 by 5 columns up to 3 high is one word" {
  expect Store<1>.new(25, 2).key_size == 1
}
