// Finds an order of placements and removals that builds a scene, by best-first search.
//
// Every step can be undone, so the search starts from the finished structure and works back to the
// start, and the plan is that path in reverse. A structure that leaves the robot no room then fails
// at once.
must only panic explicitly

import ./deadline { Deadline, OutOfTime }
import ./keys
import ./large_search
import ./meter { Budget, OutOfWork }
import ./monitor { Monitor }
import ./scene { Scene }
import ./small_search
import ./terrain { Job, PlaneCount, max_planes }

pub type Verdict =
  | found(List<Job>)
  | impossible
  | out_of_memory
  | out_of_height  // any plan would need taller scaffolding than the most planes can hold

pub data Outcome { verdict: Verdict, state_count: Int }

// The upper limit keeps the number of states within a StateId.
pub type Megabytes = Int where 1 <= it <= 65_536

// No search gives up for lack of memory with fewer states, which is three million by default. It's
// a round number below the worst case: a large site whose states all bring new costs has room for
// 3,640 in a megabyte.
pub spec fn promised_states(memory: Megabytes) -> Int { 3000 * memory }

// A search whose heights have a certain number of bits.
pub data Attempt { verdict: Verdict, state_count: Int, met_ceiling: Bool }

// A search of this scene ran out of states, with no placement left out for being too high.
pub spec fn was_exhausted(scene: Scene) -> Bool {
  any attempt(searched) returned ended {
    searched == scene and ended.verdict is :impossible and not ended.met_ceiling
  }
}

// From a start that isn't bare, the search may be from either end.
pub spec fn was_refuted(scene: Scene) -> Bool {
  was_exhausted(scene) or (not scene.starts_bare() and was_exhausted(scene.reversed()))
}

// A search of this scene, from either end as above, had all of the memory and filled it with so
// many states.
pub spec fn filled_memory(scene: Scene, memory: Megabytes, state_count: Int) -> Bool {
  state_count >= promised_states(memory) and any best_first(searched, allowed) returned ended {
    (searched == scene or (not scene.starts_bare() and searched == scene.reversed()))
      and allowed == memory
      and ended == Outcome { verdict: :out_of_memory, state_count }
  }
}

// Each attempt with taller scaffolding has the whole budget.
pub fn best_first(
  scene: Scene,
  memory: Megabytes,
  edit monitor: Monitor,
  budget: Budget? = none,
) -> Outcome {
  claim if succeeds and result.verdict is :out_of_memory {
    result.state_count >= promised_states(memory)
  }

  claim if succeeds and result.verdict is :impossible { was_exhausted(scene) }
  claim (fails OutOfTime) == (Deadline.check failed _)
  claim if fails OutOfWork(_) { budget is not none or (old monitor).meter.can_run_out() }

  var plane_count = 1
  for height in scene.start + scene.target { plane_count = max(plane_count, height.bit_width()) }

  loop {
    Attempt { verdict, state_count, met_ceiling } =
      attempt(scene, plane_count, max_states(scene, plane_count, memory), edit monitor, budget)
    if verdict is not :impossible or not met_ceiling { return Outcome { verdict, state_count } }

    // Taller scaffolding than the planes can hold might have helped.
    if plane_count == max_planes { return Outcome { verdict: :out_of_height, state_count } }
    plane_count += 1
  }
}

pub fn max_states(scene: Scene, plane_count: PlaneCount, memory: Megabytes) -> Size {
  // These are round numbers below what a megabyte holds of the longest keys, and of jobs.
  claim result >= (if scene.is_small() { 10_000 } else { 32_000 }) * memory

  (memory << 20) / bytes_per_state(scene, plane_count)
}

// A state is charged for the most that it can take. These charges decide when a search gives up, so
// changing one changes messages, and can change plans.

// For its parent, and its share of the table and the queues.
const bookkeeping_bytes = 24

// A small site's key has only 7 bits for the robot. This is what a load and a column of the largest
// site took when all sites had keys, and it stays so that searches give up where they always have.
const charged_robot_bits = 13

// A small site's state has its packed heights. A large site's has a job, which needs less than a
// word.
pub fn bytes_per_state(scene: Scene, plane_count: PlaneCount) -> Int {
  key_bits = plane_count * scene.target.size + charged_robot_bits
  words = if scene.is_small() { key_bits.ceil_div(64) } else { 1 }
  8 * words + bookkeeping_bytes
}

// Each size of board and of key gets its own machine code.
fn attempt(
  scene: Scene,
  plane_count: PlaneCount,
  limit: Size,
  edit monitor: Monitor,
  budget: Budget? = none,
) -> Attempt {
  // The answer is always that of a search of this scene.
  claim fails
    or any small_search.attempt(searched) returned own { searched == scene and own == result }
    or any large_search.attempt(searched) returned own { searched == scene and own == result }

  claim (fails OutOfTime) == (Deadline.check failed _)
  claim if fails OutOfWork(_) { budget is not none or (old monitor).meter.can_run_out() }
  claim if succeeds and result.verdict is :out_of_memory {
    (if scene.is_small() { 1 } else { large_search.max_charge }) * result.state_count >= limit
  }

  match scene.target.size.ceil_div(64) {
    1 => match keys.words_needed(scene.target.size, plane_count) {
      1..=2 => small_search.attempt<2>(scene, plane_count, limit, edit monitor, budget)
      3..=4 => small_search.attempt<4>(scene, plane_count, limit, edit monitor, budget)
      else => small_search.attempt<9>(scene, plane_count, limit, edit monitor, budget)
    }
    2..=4 => large_search.attempt<4>(scene, plane_count, limit, edit monitor, budget)
    5..=16 => large_search.attempt<16>(scene, plane_count, limit, edit monitor, budget)
    17..=32 => large_search.attempt<32>(scene, plane_count, limit, edit monitor, budget)
    else => large_search.attempt<64>(scene, plane_count, limit, edit monitor, budget)
  }
}
