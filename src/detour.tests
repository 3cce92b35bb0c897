import ./helpers { changing, hopeless_yard, is_checked_way, large_hopeless_yard, scattered_towers }
import ./search { Outcome }

fn pausing(
  scene: Scene,
  after: Effort,
  memory: Megabytes = 16,
  may_be_rough: Bool = false,
) -> search.Outcome {
  tries.try_as_drawn(scene, memory, Deadline.after(60), may_be_rough, after)
}

// Its search loses its way, and its mirror image's doesn't.
fn lost_tower() -> Scene { Scene.parse("{". ".repeat(20)}\nS . . 23 {". ".repeat(16)}") }

test "a view's way ends a search that's lost, long before it fills its memory" {
  set_time_limit(120s)
  (scene, may_be_rough) =
    each((lost_tower(), false), (lost_tower(), true), (lost_tower().reversed(), false))
  expect is_checked_way(scene, pausing(scene, 1_000_000, 65_536, may_be_rough))
}

test "a search goes on from where it paused, if no view has a way" {
  set_time_limit(120s)
  scene = each(hopeless_yard(), large_hopeless_yard(), changing("S 2 1", "S 1 1"))
  unpaused = pausing(scene, Int.max_value())
  expect unpaused.verdict is :impossible and pausing(scene, each(0, 100_000)) == unpaused
}

test "a scene isn't refused because it can't be built without its bare ground" {
  scene = each(changing("S 1 .\n. . .", "S 1 1\n. . ."), Scene.parse("S 3 .\n. . .\n. . ."))
  expect tries.find_jobs(view.others(scene)[0].scene, 16, 60).verdict is :impossible
  expect is_checked_way(scene, pausing(scene, 0))
}

test "an answer that comes before the pause is the drawing's own" {
  scene = scattered_towers()
  expect pausing(scene, patience(scene, false)) == pausing(scene, Int.max_value())
  expect pausing(scene, 0) != pausing(scene, Int.max_value())
}

test "the views have the memory that a paused step leaves, if that's half" {
  detour = Detour { scene: lost_tower(), memory: 8, quality: :usual }
  expect [0, 1, 4 << 20, (4 << 20) + 1].map(held => detour.memory_beside(held) else 0)
    == [8, 7, 4, 0]
}

test "views that have had to wait for memory are tried when it runs out" {
  set_time_limit(120s)
  expect is_checked_way(lost_tower(), pausing(lost_tower(), 0, 1))
}

test "with --anyhow, a view may be taken down where the drawing can't" {
  set_time_limit(120s)
  scene = Scene.parse(". 2 . .\n1 12 . 9\n7 S . 2\n7 7 . 12")
  expect pausing(scene, 0, 1).verdict is :out_of_memory
  expect is_checked_way(scene, pausing(scene, 0, 1, true))
}
