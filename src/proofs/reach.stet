// Why no plan leads into the ranges or out of them, once they've stopped growing.
part of reach

spec fn Range.holds(self, level: Int) -> Bool { @low <= level and (@can_rise or level <= @high) }

spec fn Range.includes(self, other: Range) -> Bool {
  @low <= other.low
    and @high == other.high
    and (@can_rise or not other.can_rise)
    and (@is_reached or not other.is_reached)
}

// Walking onto a column from a stand, or working on it, keeps it within its range.
spec fn allows_work(scene: Scene, column: Int, own: Range, stand: Range) -> Bool {
  require 0 <= column < scene.target.size

  every level: Int {
    if stand.is_reached and stand.holds(level) {
      (if own.holds(level - 1) or own.holds(level) or own.holds(level + 1) { own.is_reached })
        and (if own.holds(level) and column != scene.supply { own.holds(level + 1) })
        and (if own.holds(level + 1) and level >= min(scene.start[column], scene.target[column]) {
          own.holds(level)
        })
    }
  }
}

spec fn is_closed_at(scene: Scene, ranges: [Range], column: Int) -> Bool {
  require ranges.size == scene.target.size, 0 <= column < ranges.size

  every stand in 0..ranges.size {
    if floor_of(scene).joins(stand, column) {
      allows_work(scene, column, ranges[column], ranges[stand])
    }
  }
}

spec fn are_closed(scene: Scene, ranges: [Range]) -> Bool {
  ranges.size == scene.target.size
    and every column in 0..ranges.size { is_closed_at(scene, ranges, column) }
}

// The ranges have these heights, with the robot on the supply point.
spec fn cover(scene: Scene, ranges: [Range], heights: [u8]) -> Bool {
  ranges.size == heights.size == scene.target.size
    and ranges[scene.supply].is_reached
    and every column, range in ranges { range.holds(heights[column]) }
}

spec fn is_within(scene: Scene, ranges: [Range], taken: [Step]) -> Bool {
  ranges.get(position(scene, taken)) is some(stand)
    and stand.is_reached
    and every column, range in ranges { range.holds(height(scene, taken, column)) }
}

// A step can be undone, so it can't lead in any more than it can lead out.
proof fn stays_within(scene: Scene, ranges: [Range], taken: [Step]) {
  require are_closed(scene, ranges), keeps_rules(scene, taken)
  claim is_within(scene, ranges, taken) == cover(scene, ranges, scene.start)

  if taken.last() is some(step) {
    earlier = taken[..taken.size - 1]
    stays_within(scene, ranges, earlier)
    plan.stays_on_site(scene, earlier)
    robot = position(scene, earlier)
    if step is :walk(other) | :place(other) | :remove(other) {
      plan.floor_joins_neighbors(scene, robot, other)
      prove allows_work(scene, other, ranges[other], ranges[robot])
      prove allows_work(scene, robot, ranges[robot], ranges[other])
    }
  }
}

proof fn ends_within(checked: Plan, ranges: [Range]) {
  require are_closed(checked.scene, ranges)
  claim cover(checked.scene, ranges, checked.scene.start)
    == cover(checked.scene, ranges, checked.scene.target)

  stays_within(checked.scene, ranges, checked.steps)
}
