// Why a flood that goes a word at a time finds just where the robot can walk.
part of board

spec fn holds_rows(gates: Gates, word: u64) -> Bool {
  (((word & gates.east) <<% 1) | ((word >> 1) & gates.west)) & ~word == 0
}

spec fn holds_columns(gates: Gates, down: Int, word: u64) -> Bool {
  0 <= down < 64 and (((word & gates.south) <<% down) | ((word >> down) & gates.north)) & ~word == 0
}

// Neither the word nor its next leap has a column that the other lacks.
spec fn Westward.stays_within(self, other: u64, distance: Int) -> Bool {
  every at in 0..64 {
    if has_bit(@word, at) or (has_bit(@open, at) and has_bit(other, at + distance)) {
      has_bit(other, at)
    }
  }
}

proof fn rows_stay_within(start: u64, gates: Gates, other: u64) {
  require start & ~other == 0, holds_rows(gates, other)
  claim fill_rows(start, gates) & ~other == 0

  word = start | (((start & gates.east) +% gates.east) ^ gates.east)
  prove Westward { word, open: gates.west }.stays_within(other, 1)
  extra = fill_rows(start, gates) & ~other
  prove extra == 0 or has_bit(extra, extra.trailing_zeros())
}

spec fn is_filled(start: u64, gates: Gates, down: Int, word: u64) -> Bool {
  start & ~word == 0 and is_settled(gates, down, word) and every other: u64 {
    if start & ~other == 0 and is_settled(gates, down, other) { word & ~other == 0 }
  }
}

proof fn encloses_word<n>(ground: Ground, gates: Gates, i: Int, columns: [u64; n]) {
  spec width = ground.floor.width

  require 0 <= i < n, gates.are_steps(ground, i), ground.encloses(columns)

  claim is_settled(gates, width % 64, columns[i])

  prove every at in 0..64 { has_bit(columns[i], at) == have_bit(columns, 64 * i + at) }
  prove every at in 0..63 {
    if has_bit(gates.east, at) { has_bit(columns[i], at) == has_bit(columns[i], at + 1) }
  } by {
    prove ground.can_step(64 * i + at, 64 * i + at + 1)
      and ground.can_step(64 * i + at + 1, 64 * i + at)
  }

  prove every at in 0..64 - width {
    if has_bit(gates.south, at) { has_bit(columns[i], at) == has_bit(columns[i], at + width) }
  } by {
    prove ground.can_step(64 * i + at, 64 * i + at + width)
      and ground.can_step(64 * i + at + width, 64 * i + at)
  }
}

proof fn fills_by_steps<n>(
  ground: Ground,
  gates: Gates,
  i: Int,
  before: [u64; n],
  after: [u64; n],
) {
  require 0 <= i < n,
    gates.are_steps(ground, i),
    is_filled(before[i], gates, ground.floor.width % 64, after[i])
  require every j in 0..n { j == i or after[j] == before[j] }
  claim adds_only_steps(ground, before, after)

  prove every other: [u64; n] {
    if ground.encloses(other) and have_all(other, before) { have_all(other, after) }
  } by {
    prove every at in 0..64 { has_bit(other[i], at) == have_bit(other, 64 * i + at) }
    encloses_word(ground, gates, i, other)
    extra = before[i] & ~other[i]
    prove extra == 0 or has_bit(extra, extra.trailing_zeros())
  }
}

spec fn has_spilled<n>(before: [u64; n], after: [u64; n], i: Int, forward: u64, back: u64) -> Bool {
  every j in 0..n {
    after[j]
      == if j == i + 1 {
        before[j] | forward
      } else if j == i - 1 {
        before[j] | back
      } else {
        before[j]
      }
  }
}

// No step leads out of the columns from this word.
spec fn is_sealed(ground: Ground, columns: [u64], i: Int) -> Bool {
  every from in 64 * i..64 * i + 64 {
    every to in 0..ground.floor.size {
      if have_bit(columns, from) and ground.can_step(from, to) { have_bit(columns, to) }
    }
  }
}

proof fn spills_by_steps<n>(
  ground: Ground,
  gates: Gates,
  earlier: Gates,
  i: Int,
  before: [u64; n],
  after: [u64; n],
) {
  spec width = ground.floor.width

  require 0 <= i < n,
    ground.floor.size <= 64 * n,
    gates.are_steps(ground, i),
    earlier.are_steps(ground, max(i - 1, 0))
  require is_settled(gates, width % 64, before[i])
  require has_spilled(
    before,
    after,
    i,
    spilled_forward(before[i], gates, width),
    spilled_back(before[i], earlier, width),
  )

  claim adds_only_steps(ground, before, after)
  claim is_sealed(ground, after, i)

  prove every at in 0..64 { has_bit(before[i], at) == have_bit(before, 64 * i + at) }
  prove every to in 0..64 * n {
    if have_bit(after, to) and not have_bit(before, to) {
      any from in [to - 1, to + 1, to - width, to + width] {
        have_bit(before, from) and ground.can_step(from, to)
      }
    }
  } by {
    cases to / 64 == i + 1, to / 64 == i - 1
  }

  prove every from in 64 * i..64 * i + 64 {
    every to in 0..ground.floor.size {
      if have_bit(after, from) and ground.can_step(from, to) { have_bit(after, to) }
    }
  } by {
    prove has_bit(before[i], from - 64 * i)
    if to / 64 == i { prove is_entered(before[i], gates, width % 64, to % 64) }
    if to / 64 == i + 1 {
      prove has_bit(spilled_forward(before[i], gates, width), to % 64)
    }

    if to / 64 == i - 1 {
      prove has_bit(spilled_back(before[i], earlier, width), to % 64)
    }
  }
}

proof fn keeps_leaks_pending<n>(
  ground: Ground,
  i: Int,
  before: [u64; n],
  was_pending: WordSet,
  after: [u64; n],
  pending: WordSet,
) {
  require ground.leaks_only_from(before, was_pending),
    is_sealed(ground, after, i),
    have_all(after, before)
  require every j in 0..n {
    if j != i and (has_bit(was_pending, j) or after[j] != before[j]) { has_bit(pending, j) }
  }

  claim ground.leaks_only_from(after, pending)
}
