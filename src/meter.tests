import ./helpers { changing, crowded_yard, on_open_ground, scattered_towers, tried }
import ./scene { Scene }
import ./search { Outcome }
import ./tries

test "the limit is on all of the steps together" {
  var meter = Meter.new(10), first = meter.for_step(none)
  first.note(3)
  first.note(6)
  meter.end_step(first)
  var second = meter.for_step(none)
  expect second.add(4) succeeds
  expect second.add(1) fails OutOfWork {}
  meter.end_step(second)
  var third = meter.for_step(none)
  expect third.note(0) fails OutOfWork {}
}

fn within_limit(scene: Scene, limit: Effort) -> Outcome? {
  tried(scene, 16, limit: limit) catch OutOfWork(_) { none }
}

test "a limit either stops a search or a takedown, or changes nothing" {
  set_time_limit(120s)
  scene = each(crowded_yard(), scattered_towers(), on_open_ground(changing("S . 6", "S 2 ."), 20))
  var limit = 1
  while within_limit(scene, limit) is none { limit *= 4 }
  expect limit > 1 and within_limit(scene, limit) == tries.find_jobs(scene, 16, 60)
}
