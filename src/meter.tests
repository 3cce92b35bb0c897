import ./deadline { Deadline }
import ./from_start
import ./helpers { changing, crowded_yard, on_open_ground, scattered_towers }
import ./scene { Scene }
import ./search { Outcome }

test "the limit is on all of the steps together" {
  var meter = Meter.stopping_at(10)
  meter.note(3)
  meter.note(6)
  meter.begin_step(32)
  expect meter.add(4) succeeds
  expect meter.add(1) fails Stopped.at_limit
}

fn within_limit(scene: Scene, limit: Effort) -> Outcome? {
  var meter = Meter.stopping_at(limit)
  {
    if scene.starts_bare() {
      search.best_first(scene, 16, Deadline.after(60), edit meter)
    } else {
      from_start.find_jobs(scene, 16, Deadline.after(60), edit meter)
    }
  } catch Stopped(_) {
    none
  }
}

test "a limit either stops a search or a takedown, or changes nothing" {
  set_time_limit(120s)
  scene = each(crowded_yard(), scattered_towers(), on_open_ground(changing("S . 6", "S 2 ."), 20))
  var limit = 1
  while within_limit(scene, limit) is none { limit *= 4 }
  expect limit > 1 and within_limit(scene, limit) == search.find_jobs(scene, 16, 60)
}
