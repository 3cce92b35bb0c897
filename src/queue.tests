type Cost = Int where 0 <= it < 4
type Action = push(Cost) | close(u8)

test "the best state is the newest of the cheapest open ones" (actions: List<Action>) {
  var queue = Queue.new(), costs = List<Int>(), is_closed = List<Bool>()
  for action in actions {
    match action {
      :push(cost) => {
        queue.push(cost, u32(costs.size))
        costs.push(cost)
        is_closed.push(false)
      }
      :close(choice) => if costs.size > 0 { is_closed[Int(choice) % costs.size] = true }
    }

    open = List.filled_by(costs.size, id => id).filter(id => not is_closed[id])
    expect queue.best(id => is_closed[id]).map(best => Int(best.id))
      == open.min_by(id => (costs[id], -id))
    cheapest = open.filter(id => costs[id] == open.map(other => costs[other]).min())
    expect queue.upcoming(3, id => is_closed[id]).map(id => Int(id))
      == cheapest.reversed().first_items(3)
  }
}

test "a run of states with one cost takes two entries" {
  var queue = Queue.new()
  for id in 0..100 { queue.push(7, u32(id)) }
  expect queue.stacks[0].ids.size == 2
  for end in reverse 1..=100 {
    expect queue.best(id => id >= end) == Best { id: u32(end - 1), cost: 7 }
  }

  expect queue.best(_ => true) is none
}
