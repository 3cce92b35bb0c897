// A priority queue of states. Many states share each cost, so it keeps a stack for each. The ids in
// a stack are usually close together, so most take one byte.

// States are numbered from 0, in the order that they were found.
pub type StateId = u32

// Every search begins at this state, so it's the only one with no parent.
pub const finished_structure: StateId = 0

// Each id is kept as its gap from the one below it, or from 0. A wide gap is written as four bytes,
// and then `wide_gap`.
data Stack { cost: Int, top: StateId = 0, gaps: List<u8> = [] }

const wide_gap = u8.max_value()

spec fn Stack.ids(self) -> [Int] { ids_up_to(@gaps, @top) }

spec fn ids_up_to(gaps: [u8], top: Int) -> [Int] {
  last = gaps.last() else return []
  if last == wide_gap and gaps.size >= 5 {
    ids_up_to(gaps[..gaps.size - 5], top - gaps.load_le32(gaps.size - 5)) + [top]
  } else {
    ids_up_to(gaps[..gaps.size - 1], top - last) + [top]
  }
}

inline fn Stack.push(edit self, id: StateId) {
  claim @ids() == (old self).ids() + [Int(id)]

  gap = id - @top
  if gap >= wide_gap { @gaps.put_le32(gap) }
  @gaps.push(u8(min(gap, wide_gap)))
  @top = id
}

// Returns the gap that ends at a place, and where it starts.
inline fn Stack.gap_before(self, end: Size) -> (u32, Size) {
  if @gaps[end - 1] == wide_gap {
    (@gaps.load_le32(end - 5), end - 5)
  } else {
    (@gaps[end - 1], end - 1)
  }
}

inline fn Stack.pop(edit self) {
  claim (old self).ids() == @ids() + [Int(old @top)]

  (gap, start) = @gap_before(@gaps.size)
  @gaps.truncate(start)
  @top -= gap
}

// A cost, and the index of its stack.
data Entry { cost: Int, stack: Size }

fn is_cheaper(a: Entry, b: Entry) -> Bool { a.cost < b.cost }

const recent_bits = 6

pub type Queue {
  stacks: List<Stack> = [],
  stack_for: Map<Int, Size> = Map(),
  in_use: Heap<Entry> = Heap(),  // the stacks that aren't empty

  // Saves most lookups in the map.
  recent: [Entry; 1 << recent_bits] = [Entry { cost: -1, stack: 0 }; 1 << recent_bits],
}
  claim every index, stack in @stacks {
    stack.gaps.is_empty() or any entry in @in_use.items() { entry.stack == index }
  }

pub spec fn Queue.holds(self, id: Int) -> Bool {
  any stack in @stacks { stack.ids().has(id) }
}

pub fn Queue.new() -> Queue { Queue {} }

pub inline fn Queue.cost_count(self) -> Size { @stacks.size }

// Each id has to be greater than all those before it.
pub inline fn Queue.push(edit self, cost: Int, id: StateId) {
  claim every other: Int { @holds(other) == (other == id or (old self).holds(other)) }
  claim @cost_count() <= (old self).cost_count() + 1

  slot = (u64(cost) *% 0x9e37_79b9_7f4a_7c15) >> (64 - recent_bits)
  if @recent[slot].cost != cost { @recent[slot] = @look_up(cost) }
  entry = @recent[slot]
  edit stack = @stacks[entry.stack]
  if stack.gaps.is_empty() { @in_use.push(entry, is_cheaper) }
  stack.push(id)
}

fn Queue.look_up(edit self, cost: Int) -> Entry {
  claim every id: Int { @holds(id) == (old self).holds(id) }
  claim @cost_count() <= (old self).cost_count() + 1

  stack = @stack_for.get_or_insert(cost, @stacks.size)
  if stack == @stacks.size { @stacks.push(Stack { cost }) }
  Entry { cost, stack }
}

pub data Best { id: StateId, cost: Int }

// Returns the newest of the cheapest states that aren't closed. It stays in the queue until it is.
pub inline fn Queue.best(edit self, is_closed: fn(StateId) -> Bool) -> Best? {
  claim @cost_count() == (old self).cost_count()

  // It drops only closed states, and comes back empty only if there are no others.
  claim every id: StateId {
    if @holds(id) { (old self).holds(id) }
  }

  claim every id: StateId {
    if (old self).holds(id) { @holds(id) or is_closed(id) }
  }

  claim if result is some(best) {
    @holds(best.id) and not is_closed(best.id)
  } else {
    every id: StateId { not @holds(id) }
  }

  loop {
    invariant every id: StateId {
      if @holds(id) { (old self).holds(id) }
    }

    invariant every id: StateId {
      if (old self).holds(id) { @holds(id) or is_closed(id) }
    }

    edit stack = @stacks[(try @in_use.peek()).stack]
    spec ids = stack.ids()
    while not stack.gaps.is_empty() {
      invariant every other: StateId {
        if stack.ids().has(other) { ids.has(other) }
      }

      invariant every other: StateId {
        if ids.has(other) { stack.ids().has(other) or is_closed(other) }
      }

      id = stack.top
      if not is_closed(id) { return Best { id, cost: stack.cost } }
      stack.pop()
    }

    stack.gaps = []
    _ = @in_use.pop(is_cheaper)
  }
}

// Returns up to `count` of the cheapest states that aren't closed, from the best on, and how many
// bytes of the stack it read to find them.
pub inline fn Queue.upcoming(
  self,
  count: Size,
  is_closed: fn(StateId) -> Bool,
) -> (List<StateId>, Int) {
  var found = List<StateId>()
  stack = @stacks[(@in_use.peek() else return (found, 0)).stack]
  var id = stack.top, end = stack.gaps.size
  while end > 0 and found.size < count {
    if not is_closed(id) { found.push(id) }
    (gap, start) = stack.gap_before(end)
    (id, end) = (id - gap, start)
  }

  (found, stack.gaps.size - end)
}
