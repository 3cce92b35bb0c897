import ./helpers {
  changing, crowded_yard, dead_end_stairs, hopeless_yard, large_hopeless_yard, scattered_towers,
  tried,
}
import ./meter { Budget, Effort }
import ./model
import ./scene { Scene }
import ./search { Megabytes, Outcome }
import ./tries { Quality }

// It moves on by `step` at each reading, and not otherwise.
shared type SteppingClock { elapsed: Duration = 0s, step: Duration = 0s, readings: Int = 0 }

SteppingClock is Clock {
  forward now, monotonic_micros

  fn monotonic(edit self) -> MonotonicTime {
    @elapsed += @step
    @readings += 1
    MonotonicTime.distant_past() + @elapsed
  }
}

with Clock = SteppingClock {}

test "time is up only once the whole limit has passed" {
  seconds = each(1, 60, 86_400)
  deadline = Deadline.after(seconds)
  Clock.elapsed += 1s * seconds
  expect deadline.check() succeeds
  Clock.elapsed += 1ms
  expect deadline.check() fails OutOfTime { state_count: 0 }
}

type Mode =
  | usual
  | anyhow
  | as_drawn(Quality)  // one try, with no detour
  | pausing(Effort)    // with the detour after this much work

fn outcome_of(scene: Scene, memory: Megabytes, seconds: Seconds, mode: Mode) -> Outcome {
  match mode {
    :usual => tries.find_jobs(scene, memory, seconds)
    :anyhow => tries.find_jobs(scene, memory, seconds, may_be_rough: true)
    :as_drawn(quality) => tried(scene, memory, quality, seconds: seconds)
    :pausing(after) => tries.try_as_drawn(scene, memory, Deadline.after(seconds), false, after)
  }
}

// Searches on a machine so slow that each look at the clock is a second after the last. Returns the
// outcome, or none if time got the blame, and the number of looks after the one that starts the
// clock.
fn search_slowly(
  scene: Scene,
  memory: Megabytes,
  seconds: Seconds,
  mode: Mode = :usual,
) -> (Outcome?, Int) {
  Clock.step = 1s
  Clock.readings = 0
  outcome: Outcome? = outcome_of(scene, memory, seconds, mode) catch OutOfTime(_) { none }
  Clock.step = 0s
  (outcome, Clock.readings - 1)
}

// Has time run out at looks all through a search, up to its last, and returns its real outcome.
fn interrupted_all_through(scene: Scene, memory: Megabytes, mode: Mode = :usual) -> Outcome {
  expected = outcome_of(scene, memory, 1, mode)
  (slow, look_count) = search_slowly(scene, memory, 86_400, mode)
  expect slow == expected and look_count > 2
  expect search_slowly(scene, memory, look_count, mode).0 == expected
  for early in 1..look_count by look_count.ceil_div(6) {
    seconds = look_count - early
    (outcome, looks) = search_slowly(scene, memory, seconds, mode)
    expect outcome is none and looks == seconds + 1
  }

  expected
}

test "a search either runs out of time or finds the same plan" {
  set_time_limit(120s)
  scene = each(crowded_yard(), scattered_towers())
  expect interrupted_all_through(scene, 16).verdict is :found(_)
}

test "a takedown either runs out of time or finds the same plan" {
  var scene = model.flat_scene(9, 9)
  (scene.start[40], scene.target[70]) = (12, 9)
  expect interrupted_all_through(scene, 16).verdict is :found(_)
}

test "from a start, time that runs out in one try doesn't let another give the answer" {
  set_time_limit(120s)
  scene = each(
    changing("S . . .\n4 . . 3\n. 5 1 .", "S . . .\n. . . .\n. . . 1"),
    changing("7 7 . .\n. . 2 9\nS 6 . 1", ". . 8 .\n1 . . .\nS . 3 ."),
  )
  expect interrupted_all_through(scene, 16).verdict is :found(_)
}

test "a scene isn't refused when time runs out, however near the end" {
  set_time_limit(120s)
  scene = each(hopeless_yard(), large_hopeless_yard())
  expect interrupted_all_through(scene, 16).verdict is :impossible
}

test "a further try with taller scaffolding has only the time that's left" {
  set_time_limit(120s)
  scene = each(Scene.parse("3 S . . . . ."), dead_end_stairs(15, 17, 4))
  expect interrupted_all_through(scene, 16).verdict is :impossible
}

test "memory or height is blamed only if it runs out first" {
  set_time_limit(120s)
  corridor = Scene.parse("3 S . . . . . . . . .")
  expect interrupted_all_through(corridor, 1, :as_drawn(:usual)).verdict is :out_of_memory
  expect interrupted_all_through(dead_end_stairs(255, 64, 10), 16).verdict is :out_of_height
}

test "time can run out within a large site's first sketch" {
  Clock.step = 1s
  expect tries.find_jobs(scattered_towers(), 16, 1) fails OutOfTime { state_count: 0 }
}

test "the states in a message about time are those of the search or takedown that it stopped" {
  var tower = model.flat_scene(9, 9)
  tower.start[40] = 12
  (scene, seconds, state_count) =
    each((crowded_yard(), 9, 570), (scattered_towers(), 40, 11), (tower, 9, 124))
  Clock.step = 1s
  expect tries.find_jobs(scene, 16, seconds) fails OutOfTime { state_count }
}

const small_budget = Mode.as_drawn(:may_be_rough(Budget.of(100_000)))

test "the clock doesn't choose between the search's plan and a rougher one" {
  set_time_limit(120s)
  scene = scattered_towers()
  own = interrupted_all_through(scene, 16, :anyhow)
  rough = interrupted_all_through(scene, 16, small_budget)
  expect own.verdict is :found(_) and rough.verdict is :found(_) and rough != own
}

test "with no rougher plan, the whole search has only the time that's left" {
  set_time_limit(120s)
  scene = each(crowded_yard(), hopeless_yard())
  expect interrupted_all_through(scene, 16, small_budget) == tries.find_jobs(scene, 16, 1)
}

// Its search fills 1 MB, but a takedown has a way, and so does one of its views.
fn memory_filler() -> Scene { Scene.parse(". 12 . 1\n1 2 . .\nS . 10 .\n. 7 . 2") }

test "if time runs out during a takedown, memory that ran out before it is still blamed" {
  set_time_limit(120s)
  scene = memory_filler()
  (full, look_count) = search_slowly(scene, 1, 86_400, :as_drawn(:usual))
  expect full?.verdict == :out_of_memory
  expect search_slowly(scene, 1, look_count - 1, :anyhow).0 is none
  expect search_slowly(scene, 1, look_count, :anyhow) == (full, look_count + 1)
  expect search_slowly(scene, 1, 86_400, :anyhow).0?.verdict is some(:found(_))
}

test "the clock doesn't choose between the drawing's plan and a view's" {
  set_time_limit(120s)
  scene =
    each(scattered_towers(), changing("S . . .\n4 . . 3\n. 5 1 .", "S . . .\n. . . .\n. . . 1"))
  turned = interrupted_all_through(scene, 16, :pausing(0))
  expect turned.verdict is :found(_) and turned != tries.find_jobs(scene, 16, 1)
}

test "after a detour that finds no way, the search has only the time that's left" {
  set_time_limit(120s)
  scene = hopeless_yard()
  expect interrupted_all_through(scene, 16, :pausing(100_000)).verdict is :impossible
}

test "if time runs out during a detour, memory that ran out before it is still blamed" {
  set_time_limit(120s)
  scene = memory_filler()
  (full, look_count) = search_slowly(scene, 1, 86_400, :as_drawn(:usual))
  expect full?.verdict == :out_of_memory
  expect search_slowly(scene, 1, look_count - 1).0 is none
  expect search_slowly(scene, 1, look_count) == (full, look_count + 1)
  expect search_slowly(scene, 1, 86_400).0?.verdict is some(:found(_))
}
