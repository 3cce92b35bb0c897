// Counted work chooses between plans, so these pin the counts. A change that moves one of them may
// give some scene a different plan.
import ./helpers {
  changing, crowded_yard, hopeless_yard, large_hopeless_yard, monitored, on_open_ground,
  scattered_towers, tried,
}
import ./meter { Budget, Effort, OutOfWork }
import ./scene { Scene }
import ./search
import ./tries { Quality }

fn expect_least(least: Effort, is_enough: fn(Effort) -> Bool) {
  expect is_enough(least) and not is_enough(least - 1)
}

fn fits_budget(scene: Scene, limit: Effort) -> Bool {
  _ = monitored(
    (edit monitor) => search.best_first(scene, 16, edit monitor, Budget.of(limit))
  ) catch OutOfWork(_) {
    return false
  }

  true
}

fn fits_limit(scene: Scene, limit: Effort, quality: Quality = :usual) -> Bool {
  _ = tried(scene, 16, quality, limit) catch OutOfWork(_) { return false }
  true
}

test "a search needs just so much of a budget, and of its try's limit" {
  set_time_limit(120s)
  (scene, budget, total) = each(
    (crowded_yard(), 3_707_247, 3_712_780),
    (hopeless_yard(), 1_007_479, 1_008_212),
    (Scene.parse("3 S . . . . ."), 798_777, 1_248_310),  // it's run again with taller scaffolding
    (scattered_towers(), 2_109_216, 2_109_216),
    (large_hopeless_yard(), 1_412_518, 1_412_518),
  )
  expect_least(budget, limit => fits_budget(scene, limit))
  expect_least(total, limit => fits_limit(scene, limit))
}

test "searches that go over their budget count toward their try's limit" {
  set_time_limit(120s)
  (scene, total) = each(
    (crowded_yard(), 5_710_817),
    (hopeless_yard(), 3_010_623),
    (scattered_towers(), 1_302_556),
    (large_hopeless_yard(), 3_438_677),
  )
  expect_least(total, limit => fits_limit(scene, limit, :may_be_rough(Budget.of(1_000_000))))
}

test "a try from a start counts its takedowns and its searches" {
  set_time_limit(120s)
  (scene, total) = each(
    (on_open_ground(changing("S . 6", "S 2 ."), 20), 70_364),
    (changing("S . . .\n4 . . 3\n. 5 1 .", "S . . .\n. . . .\n. . . 1"), 9_436_317),
  )
  expect_least(total, limit => fits_limit(scene, limit))
}
