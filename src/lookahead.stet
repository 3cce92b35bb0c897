// Works out on all cores the results of the states that a small site's search will probably expand
// next. The search still adds them itself, in its own order, so a wrong guess costs only time.
import ./expander { Expander, Layout, Result }
import ./frontier { Frontier }
import ./meter { Effort }
import ./monitor { Monitor }
import ./queue { StateId }
import ./store { Store }

const worker_count = 4

// How many states' results a worker looks up at once.
const group_size = 16

// The most states that a batch takes from each queue.
const max_depth = 1024

const min_turns_per_batch = 64
const slot_count = 8 * max_depth

// Where a state's results are in its worker's list.
data Expansion { start: u32, end: u32, meets_ceiling: Bool }

type Worker<k> {
  expander: Expander<k>,
  expansions: List<Expansion> = [],
  results: List<Result<k>> = [],
}

// Goes on from where it last paused.
simd fn Worker.run<k>(edit self, layout: Layout<k>, states: Store<k>, ids: [StateId], round: Size) {
  pause_at = @expander.sketcher.fresh_stage_count() + round
  for group in ids[@expansions.size..].chunks(group_size) {
    if @expander.sketcher.fresh_stage_count() >= pause_at { return }
    @expander.start(layout, states, group)
    for index in 0..group.size {
      start = u32(@results.size)
      for rank in 0..@expander.rank_results(layout, states, index) {
        @results.push(@expander.result(layout, index, rank))
      }

      @expansions.push(Expansion {
        start,
        end: u32(@results.size),
        meets_ceiling: @expander.meets_ceiling(index),
      })
    }
  }
}

pub type Lookahead<k> {
  pub readonly effort: Effort = 0,  // half of what the workers' sketches took, since they overlap
  pub readonly bytes_scanned: Int = 0,  // in the queues, to choose the batches
  workers: List<Worker<k>> = [],
  ids: List<StateId> = [],
  share: Size = 0,  // how many of those each worker has

  // A crowded site's batch can take seconds, and a worker can't read the clock. So it pauses once
  // it has worked out this many more stages of sketches, which is where the time goes.
  stages_per_round: Size = 4096,

  // By the low bits of an id, where it may be among them. A state whose slot is taken is left out.
  slots: List<u16> = [],

  // Since the last batch: the turns, those that closed their state, and those that it had ready.
  turns: Size = 0,
  closings: Size = 0,
  hits: Size = 0,
}

pub fn Lookahead.new<k>() -> Lookahead<k> { Lookahead {} }

// A search that keeps finding cheaper states can't be predicted, and wouldn't use most of their
// results. So batches start only once it's closing states, and grow only while they're used.
pub inline fn Lookahead.note_turn<k>(
  edit self,
  layout: Layout<k>,
  states: Store<k>,
  frontier: Frontier,
  was_ready: Bool,
  has_closed: Bool,
  edit monitor: Monitor,
) {
  @turns += 1
  @closings += Int(has_closed)
  @hits += Int(has_closed & was_ready)
  if @turns >= max(@ids.size, min_turns_per_batch) {
    depth = min(2 * @hits + @closings / 32, max_depth)
    @run_batch(layout, states, frontier, depth, edit monitor)
    (@turns, @closings, @hits) = (0, 0, 0)
  }
}

fn Lookahead.run_batch<k>(
  edit self,
  layout: Layout<k>,
  states: Store<k>,
  frontier: Frontier,
  depth: Size,
  edit monitor: Monitor,
) {
  @ids.clear()
  if depth == 0 { return }
  @slots.grow_to(slot_count, 0)
  @bytes_scanned += frontier.each_upcoming(depth, id => {
    edit slot = @slots[id % slot_count]
    if @ids.get(slot) is some(holder) and holder % slot_count == id % slot_count { return }
    slot = u16(@ids.size)
    @ids.push(id)
  })

  while @workers.size < worker_count {
    @workers.push(Worker { expander: Expander<k>.new(layout.packer.target.count) })
  }

  @share = max(@ids.size.ceil_div(worker_count), 4 * group_size)
  (ids, share, round) = (@ids[..], @share, @stages_per_round)
  edit workers = @workers[..ids.size.ceil_div(share)]
  for edit worker in workers {
    worker.expansions.clear()
    worker.results.clear()
  }

  // Each round is charged before the next, and the last at the search's next turn.
  var last_round = 0
  while workers.sum(worker => worker.expansions.size) < ids.size {
    monitor.deadline.check()
    monitor.meter.add(last_round)
    before = effort_of(workers)
    workers.parallel_each((i, edit worker) => {
      worker.run(layout, states, ids[i * share..min((i + 1) * share, ids.size)], round)
    })

    last_round = (effort_of(workers) - before) / 2
    @effort += last_round
  }
}

fn effort_of<k>(workers: [Worker<k>]) -> Effort {
  workers.sum(worker => worker.expander.sketcher.effort())
}

// A state's results are the first `count` of these. The rest will probably be wanted next.
pub data Ready<k> { results: [Result<k>], count: Size, meets_ceiling: Bool }

pub inline fn Lookahead.find<k>(self, id: StateId) -> Ready<k>? {
  place = try @slots.get(id % slot_count)
  if @ids.get(place) != id { return none }
  worker = @workers[place / @share]
  expansion = worker.expansions[place % @share]
  Ready {
    results: worker.results[expansion.start..],
    count: expansion.end - expansion.start,
    meets_ceiling: expansion.meets_ceiling,
  }
}
