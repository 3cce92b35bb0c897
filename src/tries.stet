// What's tried for a scene, in what order, and how each try can end.
//
// 1. From a start that isn't bare, reach.stet may rule the scene out at once.
// 2. The scene gets a try as it's drawn, which is a series of searches and takedowns (Try.run).
// 3. When that has done a fixed amount of work, or has run out of memory, it waits for a detour, in
//    which each of the scene's other views gets a quick try of its own (detour.stet).
//
// A try that gets to its end returns an Outcome. Otherwise its monitor interrupts it, by a failure:
//
// - OutOfTime ends the whole run. It goes straight up to try_as_drawn, which assigns the blame.
// - Overtaken ends the try as drawn, because a view has found a way.
// - OutOfWork ends a search that has a budget, which then gives way, or else a view's try.
must only panic explicitly

import ./deadline { Deadline, OutOfTime, Seconds }
import ./detour { Detour, Overtaken }
import ./meter { Budget, Effort, OutOfWork }
import ./monitor { Monitor }
import ./reach
import ./scene { Scene, blocks_above }
import ./search { Megabytes, Outcome, filled_memory, was_exhausted, was_refuted }
import ./takedown
import ./terrain { Job, max_planes }
import ./ways { backward }

// With --anyhow, the search of a bare site has a budget, and then gives way to a rougher plan. If
// it gave way when time ran out instead, the clock would choose between the two plans.
pub type Quality = usual | may_be_rough(Budget)

// That budget is about half a second, which leaves time for a takedown even with `--seconds 1`.
// Changing it can change plans (see Effort).
pub const at_once: Effort = 450_000_000

// A search with this much memory takes a few milliseconds on most sites.
const brief: Megabytes = 1

// Time is blamed just when it ran out, unless this scene's search had filled its memory first. The
// outcome is none if time got the blame.
pub spec fn blames_time_rightly(scene: Scene, memory: Megabytes, outcome: Outcome?) -> Bool {
  if outcome is some(ended) and ended.verdict is :out_of_memory {
    filled_memory(scene, memory, ended.state_count)
  } else {
    (outcome is none) == (Deadline.check failed _)
  }
}

pub fn find_jobs(
  scene: Scene,
  memory: Megabytes,
  seconds: Seconds,
  may_be_rough: Bool = false,
) -> Outcome {
  claim blames_time_rightly(scene, memory, if succeeds { result } else { none })

  deadline = Deadline.after(seconds)
  if not scene.starts_bare() and reach.rules_out(scene, deadline) {
    return Outcome { verdict: :impossible, state_count: 0 }
  }

  try_as_drawn(scene, memory, deadline, may_be_rough, detour.patience(scene, may_be_rough))
}

// Takes the detour once, when it has done more work than `patience`, or else when memory runs out.
pub fn try_as_drawn(
  scene: Scene,
  memory: Megabytes,
  deadline: Deadline,
  may_be_rough: Bool,
  patience: Effort,
) -> Outcome fails OutOfTime {
  claim if succeeds and result.verdict is :impossible { was_refuted(scene) }
  claim blames_time_rightly(scene, memory, if succeeds { result } else { none })

  (quality, for_views) = if may_be_rough {
    (Quality.may_be_rough(Budget.of(at_once)), Quality.may_be_rough(Budget.of(detour.quick)))
  } else {
    (Quality.usual, Quality.usual)
  }

  monitor = Monitor.pausing(deadline, patience, Detour { scene, memory, quality: for_views })
  var drawn = Try(scene, memory, quality, monitor)
  {
    outcome = drawn.run()
    if outcome.verdict is :out_of_memory { drawn.monitor.take_detour() }
    outcome
  } catch e {
    match e {
      Overtaken(way) => Outcome { verdict: :found(way.jobs), state_count: way.state_count }
      OutOfTime(_) => drawn.filled else fail OutOfTime { state_count: drawn.monitor.state_count }
      OutOfWork(_) => never  // This is proved, since only a view's try has a limit.
    }
  }
}

// One try at one drawing of a scene. Its steps share its monitor, so their work adds up.
pub type Try {
  scene: Scene,
  memory: Megabytes,
  quality: Quality,
  monitor: Monitor,
  pub readonly filled: Outcome? = none,  // that of the full search, once it has run out of memory
}

pub fn Try.new(scene: Scene, memory: Megabytes, quality: Quality, monitor: Monitor) -> Try {
  Try { scene, memory, quality, monitor }
}

pub fn Try.run(edit self) -> Outcome {
  proved require @filled is none

  if not @scene.starts_bare() { return @from_start() }
  match @quality {
    :usual => @search_fully(:finish)
    :may_be_rough(budget) => @anyhow(budget)
  }
}

// Searches within the budget, then looks for a rougher plan, and last of all searches with no
// budget.
fn Try.anyhow(edit self, budget: Budget) -> Outcome {
  proved require @scene.starts_bare() and @filled is none
  claim if succeeds and result.verdict is :impossible { was_exhausted(@scene) }
  claim (fails OutOfTime) == (Deadline.check failed _)
  claim if fails OutOfWork(_) { (old self).monitor.meter.can_run_out() }

  // Memory is blamed, now or when time runs out, only if the search of this scene filled it.
  claim if succeeds and result.verdict is :out_of_memory { @filled == result }
  claim if @filled is some(full) {
    full.verdict is :out_of_memory and filled_memory(@scene, @memory, full.state_count)
  }

  // The search of this scene has the last word, unless it gives way.
  claim any search.best_first(searched, _, _, given) returned first {
    searched == @scene
      and given == budget
      and (first.verdict is :out_of_memory or (succeeds and result == first))
  }
    or any search.best_first(searched, _, _, given) failed why {
      searched == @scene and given == budget and (why is OutOfWork(_) or fails)
    }

  // With no plan, and time to spare, the answer is that of a search of this scene.
  claim fails
    or result.verdict is :found(_)
    or any search.best_first(searched, allowed) returned outcome {
      searched == @scene and allowed == @memory and outcome == result
    }

  first = @search_fully(:finish, budget) catch OutOfWork(_) {
    return @rough_plan(budget) else @search_fully(:finish)
  }

  if first.verdict is :out_of_memory { @rough_plan(budget) else first } else { first }
}

// Makes the quick tries that `--from` would to take the structure down, apart from the search that
// has just given way.
fn Try.rough_plan(edit self, budget: Budget) -> Outcome? {
  claim (fails OutOfTime) == (Deadline.check failed _)
  claim if fails OutOfWork(_) { (old self).monitor.meter.can_run_out() }
  claim if succeeds and result is some(outcome) { outcome.verdict is :found(_) }

  if @take_down(@scene, @max_jobs()) is some(jobs) { return found(backward(jobs)) }
  upward = @search_from(:start, brief, budget) catch OutOfWork(_) { return none }
  if upward.verdict is :found(_) { upward } else { none }
}

// Tries takedowns and brief searches, then searches for ways down to the kept blocks, and last of
// all searches between the drawings.
fn Try.from_start(edit self) -> Outcome {
  var best = @by_takedowns().map(found)

  // Either end may leave the robot so little room that it soon runs out of states. And on a small
  // site, a search often saves scaffolding by clearing and building in turns.
  if best is none or @scene.is_small() {
    for end in End.all {
      outcome = @search_from(end, brief)
      if outcome.verdict is :impossible { return outcome }
      if job_count(outcome) < (best.map(job_count) else Int.max_value()) { best = outcome }
    }
  }

  if best is some(outcome) { return outcome }
  scene = @scene
  if is_mixed(scene) {
    way = ways.through_kept(scene, part => @take_down(part, @max_jobs()) else @search_down(part))
    if way is some(jobs) { return found(jobs) }
  }

  is_clearing = blocks_above(scene.start, scene.target) > blocks_above(scene.target, scene.start)
  @search_fully(if is_clearing { :start } else { :finish })
}

// Returns whichever of the two ways that takedowns can make has less scaffolding.
fn Try.by_takedowns(edit self) -> List<Job>? {
  (scene, max_jobs) = (@scene, @max_jobs())
  way = ways.through_kept(scene, part => @take_down(part, max_jobs))
  if not is_mixed(scene) { return way }

  // Ways between the same drawings differ in length only by their scaffolding.
  to_beat = way?.size else max_jobs
  other = ways.through_both(scene, part => @take_down(part, to_beat))
  if other is some(jobs) and jobs.size < to_beat { other } else { way }
}

// Whether there are blocks to clear as well as to build.
fn is_mixed(scene: Scene) -> Bool {
  blocks_above(scene.start, scene.target) > 0 and blocks_above(scene.target, scene.start) > 0
}

// The steps that tries are made of.

// The drawing that a search begins at.
type End = finish | start

fn Try.search_from(edit self, end: End, memory: Megabytes, budget: Budget? = none) -> Outcome {
  if end is :finish {
    return search.best_first(@scene, memory, edit @monitor, budget)
  }

  outcome = search.best_first(@scene.reversed(), memory, edit @monitor, budget)
  :found(jobs) = outcome.verdict else return outcome
  Outcome { ..outcome, verdict: :found(backward(jobs)) }
}

// Searches with all of the memory.
fn Try.search_fully(edit self, end: End, budget: Budget? = none) -> Outcome {
  outcome = @search_from(end, @memory, budget)
  if outcome.verdict is :out_of_memory { @filled = outcome }
  outcome
}

// Returns what a takedown would. There may be a plan even if there's no way down to the kept
// blocks.
fn Try.search_down(edit self, part: Scene) -> List<Job>? {
  outcome = search.best_first(part, @memory, edit @monitor)
  if outcome.verdict is :found(jobs) { backward(jobs) } else { none }
}

fn Try.take_down(edit self, part: Scene, max_jobs: Size) -> List<Job>? {
  takedown.jobs_for(part, max_jobs, edit @monitor)
}

fn Try.max_jobs(self) -> Size { search.max_states(@scene, max_planes, @memory) }

// A takedown has a state for each job, and the one that it begins with.
fn found(take jobs: List<Job>) -> Outcome {
  Outcome { state_count: jobs.size + 1, verdict: :found(jobs) }
}

fn job_count(outcome: Outcome) -> Int {
  if outcome.verdict is :found(jobs) { jobs.size } else { Int.max_value() }
}
