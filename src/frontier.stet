// The open states, and which of them to expand next.
import ./queue { Queue, StateId }
import ./ramps { Estimate }

// The search takes turns between two orders. The first finds short plans, but it can stall where
// the sketched ramps get in each other's way. The second looks only one ramp ahead, so it wastes
// blocks, but it keeps moving.
pub type Order = least_work | most_reach

// A cost for each Order.
pub type Costs = [Int; 2]

// Each of these outweighs all that's below it. Cutting the robot off seldom helps, so it's last.
const no_room_cost = 1 << 24
const out_of_reach_cost = 1 << 32
const cut_off_cost = 1 << 48

// The gap is the blocks that differ from the start. A ramp's block counts twice, as it's both
// placed and removed.
pub inline fn costs(gap: Int, is_cut_off: Bool, ramps: Estimate) -> Costs {
  common = gap + if is_cut_off { cut_off_cost } else { 0 }
  next_ramp = if ramps.out_of_reach == 0 { 0 } else { ramps.first_blocks else no_room_cost }
  [common + 2 * ramps.blocks, common + 2 * next_ramp + ramps.out_of_reach * out_of_reach_cost]
}

// The state to expand, and its cost in the order whose turn it is.
pub data Turn { id: StateId, order: Order, cost: Int }

pub type Frontier {
  pub readonly state_count: Size = 0,
  queues: [Queue; 2] = [Queue.new(), Queue.new()],  // each has every open state, in one Order
  closed: List<u64> = [],  // a bit for each state, set once all of its results have been stored
  order: Order = :least_work,
}
  claim @closed.size == @state_count.ceil_div(64)
  claim every queue in @queues { queue.cost_count() <= @state_count }
  claim every id: StateId {
    if id / 64 < @closed.size and is_set(@closed, id) {
      id < @state_count
    } else {
      every queue in @queues { queue.holds(id) == (id < @state_count) }
    }
  }

pub spec fn Frontier.is_open(self, id: StateId) -> Bool {
  id < @state_count and not is_set(@closed, id)
}

pub spec fn Frontier.is_exhausted(self) -> Bool {
  every id: StateId { not @is_open(id) }
}

pub fn Frontier.new() -> Frontier { Frontier {} }

// Returns how many different costs there have been, in each order together.
pub inline fn Frontier.cost_count(self) -> Int {
  claim result <= 2 * @state_count

  @queues[0].cost_count() + @queues[1].cost_count()
}

// Adds the state with the next id.
pub inline fn Frontier.open(edit self, state_costs: Costs) {
  claim @state_count == old @state_count + 1
  claim every id: StateId {
    @is_open(id) == (id == old @state_count or (old self).is_open(id))
  }

  if @state_count % 64 == 0 { @closed.push(0) }
  @queues[0].push(state_costs[0], StateId(@state_count))
  @queues[1].push(state_costs[1], StateId(@state_count))
  @state_count += 1
}

pub inline fn Frontier.close(edit self, id: StateId) {
  require id < @state_count
  claim @state_count == old @state_count
  claim every other: StateId {
    @is_open(other) == (other != id and (old self).is_open(other))
  }

  @closed[id / 64] |= u64(1) << (id % 64)
}

inline fn is_set(bits: [u64], id: StateId) -> Bool { (bits[id / 64] >> (id % 64)) & 1 == 1 }

pub inline fn Frontier.next_turn(edit self) -> Turn? {
  claim @state_count == old @state_count

  // The turns run out only when every state has been closed.
  claim if result is some(turn) { @is_open(turn.id) } else { @is_exhausted() }

  claim every id: StateId { @is_open(id) == (old self).is_open(id) }

  order = @order
  best = try @queues[Int(order)].best(id => is_set(@closed, id))
  @order = if order is :least_work { :most_reach } else { :least_work }
  Turn { id: best.id, order, cost: best.cost }
}

// Visits the states that would have the next turns if no more were found, up to `depth` in each
// order. A state may come up in both. Returns how many bytes of the queues it read.
pub inline fn Frontier.each_upcoming(self, depth: Size, visit: fn(StateId)) -> Int {
  (first, in_first) = @queues[0].upcoming(depth, id => is_set(@closed, id))
  (second, in_second) = @queues[1].upcoming(depth, id => is_set(@closed, id))
  for i in 0..max(first.size, second.size) {
    if first.get(i) is some(id) { visit(id) }
    if second.get(i) is some(id) { visit(id) }
  }

  in_first + in_second
}
