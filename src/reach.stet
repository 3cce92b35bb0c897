// Bounds what the robot could ever do, even with all the room that it wants for ramps.
//
// A search can refuse a scene only by trying every state, which it can't on open ground. But kept
// blocks often rule out just one spot: a walled yard, or a hollow with nowhere low enough to stand.
import ./deadline { Deadline }
import ./ground { floor_of }
import ./plan { Plan, Step, height, keeps_rules, position }
import ./scene { Column, Neighbors, Scene, lists_neighbors }

part proofs/reach

// The heights that a column might ever have, and whether the robot might ever be on it. It stays
// within `high` unless it can rise.
data Range { low: u8, high: u8, can_rise: Bool = false, is_reached: Bool }

fn Range.has(self, level: u8) -> Bool { @low <= level and (@can_rise or level <= @high) }

// Returns true if either drawing is out of the robot's reach from the other.
pub fn rules_out(scene: Scene, deadline: Deadline) -> Bool {
  claim if succeeds and result {
    every checked: Plan { checked.scene != scene }
  }

  claim fails == (Deadline.check failed _)

  is_beyond(scene, scene.start, scene.target, deadline)
    or is_beyond(scene, scene.target, scene.start, deadline)
}

fn is_beyond(scene: Scene, from: [u8], to: [u8], deadline: Deadline) -> Bool {
  proved require (from == scene.start and to == scene.target)
    or (from == scene.target and to == scene.start)
  claim if succeeds and result {
    every checked: Plan { checked.scene != scene }
  }

  claim fails == (Deadline.check failed _)

  neighbors = scene.neighbors()
  var ranges = List.filled_by(from.size, column => Range {
    low: from[column],
    high: from[column],
    is_reached: column == scene.supply,
  })

  loop {
    invariant cover(scene, ranges, from)

    deadline.check()
    if not widen_all(scene, neighbors, edit ranges) { break }
  }

  prove every checked: Plan {
    if checked.scene == scene { cover(scene, ranges, to) }
  } by {
    if checked.scene == scene { ends_within(checked, ranges) }
  }

  for column, range in ranges {
    if not range.has(to[column]) { return true }
  }

  false
}

// Returns whether any range has grown.
fn widen_all(scene: Scene, neighbors: [Neighbors], edit ranges: [Range]) -> Bool {
  proved require ranges.size == scene.target.size and neighbors.size == ranges.size
  proved require lists_neighbors(floor_of(scene), neighbors)
  claim every column, range in ranges { range.includes((old ranges)[column]) }
  claim result or are_closed(scene, ranges)

  var has_grown = false
  for column, stands in neighbors {
    invariant every other, range in ranges { range.includes((old ranges)[other]) }
    invariant has_grown or every other in 0..column { is_closed_at(scene, ranges, other) }

    var range = ranges[column]
    for side, stand in stands {
      invariant range != ranges[column] or every earlier in 0..side {
        stands[earlier] == column or allows_work(scene, column, range, ranges[stands[earlier]])
      }

      if stand != column { range = widened(scene, column, range, ranges[stand]) }
    }

    if range != ranges[column] { (ranges[column], has_grown) = (range, true) }
  }

  has_grown
}

// Adds to a column's range all that the robot might do to it from a neighbor.
fn widened(scene: Scene, column: Column, own: Range, stand: Range) -> Range {
  require column < scene.target.size
  claim result.includes(own) and (result != own or allows_work(scene, column, own, stand))

  is_too_high = not stand.can_rise and own.low > Int(stand.high) + 1
  is_too_low = not own.can_rise and own.high < Int(stand.low) - 1
  if not stand.is_reached or is_too_high or is_too_low { return own }
  Range {
    low: min(own.low, max(stand.low, scene.kept(column))),
    high: own.high,
    can_rise: own.can_rise or (column != scene.supply and stand.has(own.high)),
    is_reached: true,
  }
}
