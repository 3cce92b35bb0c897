import ./from_start
import ./helpers { changing, crowded_yard, monitored, on_open_ground, scattered_towers }
import ./scene { Scene }
import ./search { Outcome }

test "the limit is on all of the steps together" {
  var meter = Meter.new(10), first = meter.for_step(none)
  first.note(3)
  first.note(6)
  meter.end_step(first)
  var second = meter.for_step(none)
  expect second.add(4) succeeds
  expect second.add(1) fails AtLimit {}
}

fn within_limit(scene: Scene, limit: Effort) -> Outcome? {
  monitored((edit monitor) => {
    if scene.starts_bare() {
      search.best_first(scene, 16, edit monitor)
    } else {
      from_start.find_jobs(scene, 16, edit monitor)
    }
  }, limit) catch AtLimit(_) {
    none
  }
}

test "a limit either stops a search or a takedown, or changes nothing" {
  set_time_limit(120s)
  scene = each(crowded_yard(), scattered_towers(), on_open_ground(changing("S . 6", "S 2 ."), 20))
  var limit = 1
  while within_limit(scene, limit) is none { limit *= 4 }
  expect limit > 1 and within_limit(scene, limit) == search.find_jobs(scene, 16, 60)
}
