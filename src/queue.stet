// A priority queue of states. Many states share each cost, so it keeps a stack for each. A state
// takes at most its id's four bytes, and a run of consecutive ones takes eight.

// States are numbered from 0, in the order that they were found.
pub type StateId = u32

// The ids only rise, except that a run is written as its last id and then its first.
data Stack { cost: Int, ids: List<StateId> = [] }

inline fn Stack.ends_in_run(self) -> Bool {
  @ids.size >= 2 and @ids[@ids.size - 1] < @ids[@ids.size - 2]
}

inline fn Stack.top(self) -> StateId { @ids[@ids.size - 1 - Int(@ends_in_run())] }

inline fn Stack.push(edit self, id: StateId) {
  if @ids.is_empty() or @top() + 1 != id {
    @ids.push(id)
  } else if @ends_in_run() {
    @ids[@ids.size - 2] = id
  } else {
    @ids.push(replace(edit @ids[@ids.size - 1], id))
  }
}

inline fn Stack.pop(edit self) {
  if @ends_in_run() {
    @ids[@ids.size - 2] -= 1
    if @ends_in_run() { return }
  }

  _ = @ids.pop()
}

// A cost, and the index of its stack.
data Entry { cost: Int, stack: Size }

fn is_cheaper(a: Entry, b: Entry) -> Bool { a.cost < b.cost }

const recent_bits = 6

pub type Queue {
  stacks: List<Stack> = [],
  stack_for: Map<Int, Size> = Map(),
  in_use: Heap<Entry> = Heap(),  // the stacks that aren't empty

  // Saves most lookups in the map.
  recent: [Entry; 1 << recent_bits] = [Entry { cost: -1, stack: 0 }; 1 << recent_bits],
}

pub fn Queue.new() -> Queue { Queue {} }

// Each id has to be greater than all those before it.
pub inline fn Queue.push(edit self, cost: Int, id: StateId) {
  slot = (u64(cost) *% 0x9e37_79b9_7f4a_7c15) >> (64 - recent_bits)
  if @recent[slot].cost != cost { @recent[slot] = @look_up(cost) }
  entry = @recent[slot]
  edit stack = @stacks[entry.stack]
  if stack.ids.is_empty() { @in_use.push(entry, is_cheaper) }
  stack.push(id)
}

fn Queue.look_up(edit self, cost: Int) -> Entry {
  stack = @stack_for.get_or_insert(cost, @stacks.size)
  if stack == @stacks.size { @stacks.push(Stack { cost }) }
  Entry { cost, stack }
}

pub data Best { id: StateId, cost: Int }

// Returns the newest of the cheapest states that aren't closed. It stays in the queue until it is.
pub inline fn Queue.best(edit self, is_closed: fn(StateId) -> Bool) -> Best? {
  loop {
    edit stack = @stacks[(try @in_use.peek()).stack]
    while not stack.ids.is_empty() {
      id = stack.top()
      if not is_closed(id) { return Best { id, cost: stack.cost } }
      stack.pop()
    }

    stack.ids = []
    _ = @in_use.pop(is_cheaper)
  }
}

// Returns up to `count` of the cheapest states that aren't closed, from the best on.
pub inline fn Queue.upcoming(self, count: Size, is_closed: fn(StateId) -> Bool) -> List<StateId> {
  var found = List<StateId>()
  ids = @stacks[(@in_use.peek() else return found).stack].ids
  var end = ids.size
  while end > 0 and found.size < count {
    first = ids[end - 1]
    is_run = end >= 2 and first < ids[end - 2]
    end -= 1 + Int(is_run)
    for id in reverse first..=ids[end] {
      if found.size == count { break }
      if not is_closed(StateId(id)) { found.push(StateId(id)) }
    }
  }

  found
}
