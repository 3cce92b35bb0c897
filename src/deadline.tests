import ./anyhow
import ./detour
import ./helpers {
  changing, crowded_yard, dead_end_stairs, hopeless_yard, large_hopeless_yard, monitored,
  scattered_towers,
}
import ./meter { Budget, Effort }
import ./model
import ./scene { Scene }
import ./search { Megabytes, Outcome }

// It moves on by `step` at each reading, and not otherwise.
shared type SteppingClock { elapsed: Duration = 0s, step: Duration = 0s, readings: Int = 0 }

SteppingClock is Clock {
  forward now, monotonic_micros

  fn monotonic(edit self) -> MonotonicTime {
    @elapsed += @step
    @readings += 1
    MonotonicTime.distant_past() + @elapsed
  }
}

with Clock = SteppingClock {}

test "time is up only once the whole limit has passed" {
  seconds = each(1, 60, 86_400)
  deadline = Deadline.after(seconds)
  Clock.elapsed += 1s * seconds
  expect deadline.check() succeeds
  Clock.elapsed += 1ms
  expect deadline.check() fails OutOfTime {}
}

type Mode =
  | usual
  | as_drawn         // the search of a bare site, with no detour
  | rough(Budget)    // the same, as for --anyhow
  | pausing(Effort)  // with the detour after this much work

fn outcome_of(scene: Scene, memory: Megabytes, seconds: Seconds, mode: Mode) -> Outcome {
  match mode {
    :usual => search.find_jobs(scene, memory, seconds)
    :as_drawn =>
      monitored((edit monitor) => search.best_first(scene, memory, edit monitor), seconds: seconds)
    :rough(budget) => monitored(
      (edit monitor) => anyhow.find_jobs(scene, memory, edit monitor, budget),
      seconds: seconds,
    ) catch Outcome(settled) {
      settled
    }
    :pausing(after) => detour.find_jobs(scene, memory, Deadline.after(seconds), false, after)
  }
}

// Searches on a machine so slow that each look at the clock is a second after the last. Returns the
// number of looks too, apart from the one that starts the clock.
fn search_slowly(
  scene: Scene,
  memory: Megabytes,
  seconds: Seconds,
  mode: Mode = :usual,
) -> (Outcome, Int) {
  Clock.step = 1s
  Clock.readings = 0
  outcome = outcome_of(scene, memory, seconds, mode)
  Clock.step = 0s
  (outcome, Clock.readings - 1)
}

// Has time run out at looks all through a search, up to its last, and returns its real outcome.
fn interrupted_all_through(scene: Scene, memory: Megabytes, mode: Mode = :usual) -> Outcome {
  expected = outcome_of(scene, memory, 1, mode)
  (slow, look_count) = search_slowly(scene, memory, 86_400, mode)
  expect slow == expected and look_count > 2
  expect search_slowly(scene, memory, look_count, mode).0 == expected
  for early in 1..look_count by look_count.ceil_div(6) {
    seconds = look_count - early
    (outcome, looks) = search_slowly(scene, memory, seconds, mode)
    expect outcome.verdict is :out_of_time and looks == seconds + 1
  }

  expected
}

test "a search either runs out of time or finds the same plan" {
  set_time_limit(120s)
  scene = each(crowded_yard(), scattered_towers())
  expect interrupted_all_through(scene, 16).verdict is :found(_)
}

test "a takedown either runs out of time or finds the same plan" {
  var scene = model.flat_scene(9, 9)
  (scene.start[40], scene.target[70]) = (12, 9)
  expect interrupted_all_through(scene, 16).verdict is :found(_)
}

test "from a start, time that runs out in one try doesn't let another give the answer" {
  set_time_limit(120s)
  scene = each(
    changing("S . . .\n4 . . 3\n. 5 1 .", "S . . .\n. . . .\n. . . 1"),
    changing("7 7 . .\n. . 2 9\nS 6 . 1", ". . 8 .\n1 . . .\nS . 3 ."),
  )
  expect interrupted_all_through(scene, 16).verdict is :found(_)
}

test "a scene isn't refused when time runs out, however near the end" {
  set_time_limit(120s)
  scene = each(hopeless_yard(), large_hopeless_yard())
  expect interrupted_all_through(scene, 16).verdict is :impossible
}

test "a further try with taller scaffolding has only the time that's left" {
  set_time_limit(120s)
  scene = each(Scene.parse("3 S . . . . ."), dead_end_stairs(15, 17, 4))
  expect interrupted_all_through(scene, 16).verdict is :impossible
}

test "memory or height is blamed only if it runs out first" {
  set_time_limit(120s)
  corridor = Scene.parse("3 S . . . . . . . . .")
  expect interrupted_all_through(corridor, 1, :as_drawn).verdict is :out_of_memory
  expect interrupted_all_through(dead_end_stairs(255, 64, 10), 16).verdict is :out_of_height
}

test "time can run out within a large site's first sketch" {
  (outcome, _) = search_slowly(scattered_towers(), 16, 1)
  expect outcome == Outcome { verdict: :out_of_time, state_count: 0 }
}

const at_once = Mode.rough(Budget.of(anyhow.at_once))
const small_budget = Mode.rough(Budget.of(100_000))

test "the clock doesn't choose between the search's plan and a rougher one" {
  set_time_limit(120s)
  scene = scattered_towers()
  own = interrupted_all_through(scene, 16, at_once)
  rough = interrupted_all_through(scene, 16, small_budget)
  expect own.verdict is :found(_) and rough.verdict is :found(_) and rough != own
}

test "with no rougher plan, the whole search has only the time that's left" {
  set_time_limit(120s)
  scene = each(crowded_yard(), hopeless_yard())
  expect interrupted_all_through(scene, 16, small_budget) == search.find_jobs(scene, 16, 1)
}

// Its search fills 1 MB, but a takedown has a way, and so does one of its views.
fn memory_filler() -> Scene { Scene.parse(". 12 . 1\n1 2 . .\nS . 10 .\n. 7 . 2") }

test "if time runs out during a takedown, memory that ran out before it is still blamed" {
  set_time_limit(120s)
  scene = memory_filler()
  (full, look_count) = search_slowly(scene, 1, 86_400, :as_drawn)
  expect full.verdict is :out_of_memory
  expect search_slowly(scene, 1, look_count - 1, at_once).0.verdict is :out_of_time
  expect search_slowly(scene, 1, look_count, at_once) == (full, look_count + 1)
  expect search_slowly(scene, 1, 86_400, at_once).0.verdict is :found(_)
}

test "the clock doesn't choose between the drawing's plan and a view's" {
  set_time_limit(120s)
  scene =
    each(scattered_towers(), changing("S . . .\n4 . . 3\n. 5 1 .", "S . . .\n. . . .\n. . . 1"))
  turned = interrupted_all_through(scene, 16, :pausing(0))
  expect turned.verdict is :found(_) and turned != search.find_jobs(scene, 16, 1)
}

test "after a detour that finds no way, the search has only the time that's left" {
  set_time_limit(120s)
  scene = hopeless_yard()
  expect interrupted_all_through(scene, 16, :pausing(100_000)).verdict is :impossible
}

test "if time runs out during a detour, memory that ran out before it is still blamed" {
  set_time_limit(120s)
  scene = memory_filler()
  (full, look_count) = search_slowly(scene, 1, 86_400, :as_drawn)
  expect full.verdict is :out_of_memory
  expect search_slowly(scene, 1, look_count - 1).0.verdict is :out_of_time
  expect search_slowly(scene, 1, look_count) == (full, look_count + 1)
  expect search_slowly(scene, 1, 86_400).0.verdict is :found(_)
}
