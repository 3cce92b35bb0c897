// A priority queue of states. Many states share each cost, so it keeps a stack for each, and a
// state takes only its id's four bytes.
import sorted { SortedMap }
import ./store { StateId }

pub type Queue { stacks: SortedMap<Int, List<StateId>> }

pub fn Queue.new() -> Queue { Queue { stacks: SortedMap.new() } }

pub fn Queue.push(edit self, cost: Int, id: StateId) { @stacks.get_or_insert(cost, []).push(id) }

// Returns the newest of the cheapest states that aren't closed. It stays in the queue until it is.
pub fn Queue.best(edit self, is_closed: [Bool]) -> StateId? {
  loop {
    cost = (try @stacks.first()).key
    edit stack = @stacks.get(cost) else panic("the first key is in the map")
    while stack.last() is some(id) {
      if not is_closed[id] { return id }
      _ = stack.pop()
    }

    _ = @stacks.remove(cost)
  }
}
