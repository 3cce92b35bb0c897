type Cost = Int where 0 <= it < 4
type Action = push(Cost) | close(u8)

test "the best state is the newest of the cheapest open ones" (actions: List<Action>) {
  var queue = Queue.new(), costs = List<Int>(), is_closed = List<Bool>()
  for action in actions {
    match action {
      :push(cost) => {
        queue.push(cost, u32(costs.size))
        costs.push(cost)
        is_closed.push(false)
      }
      :close(choice) => if costs.size > 0 { is_closed[Int(choice) % costs.size] = true }
    }

    open = List.filled_by(costs.size, id => id).filter(id => not is_closed[id])
    expect queue.best(id => is_closed[id]).map(best => Int(best.id))
      == open.min_by(id => (costs[id], -id))
    cheapest = open.filter(id => costs[id] == open.map(other => costs[other]).min())
    expect queue.upcoming(3, id => is_closed[id]).0.map(id => Int(id))
      == cheapest.reversed().first_items(3)
  }
}

test "ids come back whatever the gaps between them, and a narrow gap takes one byte" {
  ids: List<StateId> = [0, 1, 255, 510, 766, 100_000, StateId.max_value()]
  var queue = Queue.new()
  for id in ids { queue.push(7, id) }
  expect queue.stacks[0].gaps.size == 3 + 4 * 5
  expect queue.upcoming(9, _ => false).0 == ids.reversed()
  for best in reverse ids {
    expect queue.best(id => id > best) == Best { id: best, cost: 7 }
  }

  expect queue.best(_ => true) is none
}

test "looking for upcoming states counts the closed ones that it passes over" {
  var queue = Queue.new()
  for id in 0..100 { queue.push(7, u32(id)) }
  expect queue.upcoming(2, _ => false).1 == 2
  expect queue.upcoming(2, id => id != 99).1 == 100
}
