// Bitboards: sets of a site's columns, with one bit for each, in n words.
import masks
import ./bits { has_bit, have_all, have_bit }
import ./ground { Floor, Ground, floor_of }
import ./scene { Column, Neighbors, Scene, Side, finds_edges, lists_neighbors }

part proofs/board

pub type Board<n> { pub readonly words: [u64; n] }

pub spec fn Board.holds<n>(self, column: Int) -> Bool { have_bit(@words, column) }

pub inline fn Board.empty<n>() -> Board<n> {
  claim every column: Int { not result.holds(column) }

  Board { words: [u64(0); n] }
}

pub inline fn Board.only<n>(column: Column) -> Board<n> {
  var board = Board<n>.empty()
  board.add(column)
  board
}

pub inline fn Board.of_words<n>(word_at: fn(Int) -> u64) -> Board<n> {
  var words = [u64(0); n]
  for i in 0..n { words[i] = word_at(i) }
  Board { words }
}

pub inline fn of_word(word: u64) -> Board<1> { Board { words: [word] } }

pub inline fn Board.has<n>(self, column: Column) -> Bool {
  (@words[column / 64] >> (column % 64)) & 1 == 1
}

pub inline fn Board.add<n>(edit self, column: Column) {
  claim every other: Int {
    @holds(other) == (other == column or (old self).holds(other))
  }

  @words[column / 64] |= u64(1) << (column % 64)
}

pub inline fn Board.add_if<n>(edit self, column: Column, is_in: Bool) {
  @words[column / 64] |= u64(Int(is_in)) << (column % 64)
}

pub inline fn Board.remove<n>(edit self, column: Column) {
  claim every other: Int {
    @holds(other) == (other != column and (old self).holds(other))
  }

  @words[column / 64] &= ~(u64(1) << (column % 64))
}

pub inline fn Board.flip<n>(edit self, column: Column) {
  claim every other: Int {
    @holds(other) == ((other == column) != (old self).holds(other))
  }

  @words[column / 64] ^= u64(1) << (column % 64)
}

pub inline fn Board.union<n>(self, other: Board<n>) -> Board<n> {
  claim every column: Int {
    result.holds(column) == (@holds(column) or other.holds(column))
  }

  Board.of_words(i => @words[i] | other.words[i])
}

pub inline fn Board.within<n>(self, other: Board<n>) -> Board<n> {
  claim every column: Int {
    result.holds(column) == (@holds(column) and other.holds(column))
  }

  Board.of_words(i => @words[i] & other.words[i])
}

pub inline fn Board.without<n>(self, other: Board<n>) -> Board<n> {
  claim every column: Int {
    result.holds(column) == (@holds(column) and not other.holds(column))
  }

  Board.of_words(i => @words[i] & ~other.words[i])
}

pub inline fn Board.xor<n>(self, other: Board<n>) -> Board<n> {
  Board.of_words(i => @words[i] ^ other.words[i])
}

// Takes its own columns from one board, and the rest from another.
pub inline fn Board.choose<n>(self, inside: Board<n>, outside: Board<n>) -> Board<n> {
  Board.of_words(i => (@words[i] & inside.words[i]) | (~@words[i] & outside.words[i]))
}

pub inline fn Board.is_empty<n>(self) -> Bool {
  claim if result {
    every column: Int { not @holds(column) }
  }

  var merged: u64 = 0
  for word in @words { merged |= word }

  merged == 0
}

pub inline fn Board.count<n>(self) -> Int { @words.sum(word => word.count_ones()) }

pub inline fn Board.hash<n>(self) -> u64 {
  var sum: u64 = 0
  for i in 0..n {
    sum +%= @words[i] *% (0x9e37_79b9_7f4a_7c15 *% u64(2 * i + 1))
  }

  sum ^ (sum >> 32)
}

// Some of a board's words, with a bit for each.
pub type WordSet = u64

pub inline fn word_of(column: Column) -> WordSet {
  claim every word: Int { has_bit(result, word) == (word == column / 64) }

  u64(1) << (column / 64)
}

pub inline fn Board.used_words<n>(self) -> WordSet {
  var used: WordSet = 0
  for i in 0..n {
    used |= if @words[i] != 0 { u64(1) << i } else { 0 }
  }

  used
}

pub inline fn Board.first<n>(self) -> Column? {
  i = @used_words().trailing_zeros()
  if i < n { 64 * i + @words[i].trailing_zeros() } else { none }
}

// Visits the words that aren't 0.
pub inline fn Board.each_word<n>(self, visit: fn(Int, u64)) {
  var words = @used_words()
  while words != 0 {
    i = words.trailing_zeros()
    visit(i, @words[i])
    words &= words - 1
  }
}

// Calls test on each column in order, until it returns true.
pub inline fn Board.any<n, E>(self, test: fn(Column) -> Bool fails E) -> Bool {
  var words = @used_words()
  while words != 0 {
    i = words.trailing_zeros()
    var rest = @words[i]
    while rest != 0 {
      if test(64 * i + rest.trailing_zeros()) { return true }
      rest &= rest - 1
    }

    words &= words - 1
  }

  false
}

pub inline fn Board.each<n>(self, visit: fn(Column)) {
  _ = @any(column => {
    visit(column)
    false
  })
}

// These two move every bit to a higher or lower column.
pub inline fn Board.later<n>(self, distance: Side) -> Board<n> {
  claim every column in 0..64 * n { result.holds(column) == @holds(column - distance) }

  Board.of_words(i => bits.shifted_up(@words[i], if i > 0 { @words[i - 1] } else { 0 }, distance))
}

inline fn Board.earlier<n>(self, distance: Side) -> Board<n> {
  Board.of_words(
    i => bits.shifted_down(@words[i], if i + 1 < n { @words[i + 1] } else { 0 }, distance)
  )
}

pub type Direction = north | west | east | south

// The shape of a site, and the heights that stay the same for a whole search.
pub type Grid<n> {
  pub readonly width: Side,
  pub readonly supply: Column,
  pub readonly columns: Board<n>,
  pub readonly neighbors: List<Neighbors>,
  pub readonly distances: List<u8>,  // from the supply point, on a bare site
  entered: [Board<n>; 4],            // the columns that a step in each direction can end on
  pub readonly start: List<u8>,
  pub readonly kept: List<u8>,
  start_planes: [Board<n>; 8],
  pub readonly starts_bare: Bool,
}
  claim @kept.size == 64 * n
  claim @neighbors.size <= 64 * n and lists_neighbors(@floor(), @neighbors)
  claim every column: Int {
    @entered[Int(Direction.west)].holds(column) == @floor().has_east(column)
  }
  claim every column: Int {
    @entered[Int(Direction.north)].holds(column) == @floor().has_south(column)
  }

pub spec fn Grid.floor<n>(self) -> Floor { Floor { width: @width, size: @neighbors.size } }

pub fn Grid.new<n>(scene: Scene) -> Grid<n> {
  require scene.target.size <= 64 * n
  claim result.floor() == floor_of(scene) and result.supply == scene.supply
  claim every column in 0..scene.target.size { result.kept[column] == scene.kept(column) }

  var columns = Board<n>.empty()
  var entered = [Board<n>.empty(); 4]
  var distances = List.filled(64 * n, u8(0))
  (supply_x, supply_y) = (scene.supply % scene.width, scene.supply / scene.width)
  for column in 0..scene.target.size {
    invariant every other: Int {
      entered[Int(Direction.west)].holds(other)
        == (other < column and floor_of(scene).has_east(other))
    }

    (x, y) = (column % scene.width, column / scene.width)
    proof finds_edges(scene, x, y)
    columns.add(column)
    distances[column] = u8((x - supply_x).abs() + (y - supply_y).abs())
    if y + 1 < scene.rows { entered[Int(Direction.north)].add(column) }
    if x + 1 < scene.width { entered[Int(Direction.west)].add(column) }
    if x > 0 { entered[Int(Direction.east)].add(column) }
    if y > 0 { entered[Int(Direction.south)].add(column) }
  }

  var start_planes = [Board<n>.empty(); 8]
  for column, height in scene.start {
    for k, edit plane in start_planes { plane.add_if(column, (height >> k) & 1 == 1) }
  }

  Grid {
    width: scene.width,
    supply: scene.supply,
    columns,
    neighbors: scene.neighbors(),
    distances,
    entered,
    start_planes,
    starts_bare: scene.starts_bare(),
    start: List.filled_by(64 * n, column => scene.start.get(column) else 0),
    kept: List.filled_by(64 * n, column => if column < scene.target.size {
      scene.kept(column)
    } else {
      0
    }),
  }
}

// Returns the columns whose top block may be removed.
pub inline fn Grid.above_kept<n>(self, heights: [u8]) -> Board<n> {
  require heights.size == 64 * n
  claim every column, height in heights { result.holds(column) == (height > @kept[column]) }

  Board.of_words(i => {
    (row, kept) = (heights[64 * i..64 * i + 64], @kept[64 * i..64 * i + 64])
    masks.bitmask_x64(k => row[k] > kept[k])
  })
}

// Returns the columns that the robot has to get to, given the heights as planes. Those are the ones
// that are higher than at the start, or all of them if that's bare.
pub inline fn Grid.wanted<n>(self, planes: [Board<n>]) -> Board<n> {
  if @starts_bare { return @columns }
  var higher = Board<n>.empty()
  for k, plane in planes { higher = plane.xor(@start_planes[k]).choose(plane, higher) }
  higher
}

// Returns how many blocks it would take to turn some heights into those of the start.
pub inline fn Grid.gap<n>(self, heights: [u8]) -> Int {
  var gap = 0
  for column, height in heights {
    gap += max(height, @start[column]) - min(height, @start[column])
  }

  gap
}

// Returns what raising or lowering a column by one does to that gap.
pub inline fn Grid.gap_change<n>(self, column: Column, height: u8, change: Int) -> Int {
  if @starts_bare { return change }
  if (Int(height) - @start[column]) * change < 0 { -1 } else { 1 }
}

// Returns the columns that have a neighbor to the east, and those that have one to the south.
pub inline fn Grid.pairs<n>(self) -> (Board<n>, Board<n>) {
  claim every column: Int { result.0.holds(column) == @floor().has_east(column) }
  claim every column: Int { result.1.holds(column) == @floor().has_south(column) }

  (@entered[Int(Direction.west)], @entered[Int(Direction.north)])
}

// Moves each column of a board by one step, and drops those that would leave the site.
pub inline fn Grid.step<n>(self, board: Board<n>, direction: Direction) -> Board<n> {
  moved = match direction {
    :north => board.earlier(@width)
    :west => board.earlier(1)
    :east => board.later(1)
    :south => board.later(@width)
  }

  moved.within(@entered[Int(direction)])
}

pub inline fn Grid.around<n>(self, board: Board<n>) -> Board<n> {
  @step(board, :north)
    .union(@step(board, :west))
    .union(@step(board, :east))
    .union(@step(board, :south))
}

// Returns the columns of an area that are joined to some of them without leaving it.
pub inline fn Grid.joined_to<n>(self, columns: Board<n>, area: Board<n>) -> Board<n> {
  var reached = columns
  if area.without(columns).is_empty() { return reached }
  (across, down) = (area.within(@step(area, :west)), area.within(@step(area, :north)))
  @flood(edit reached, columns.used_words(), :everywhere, i => Gates {
    east: across.words[i],
    west: across.words[i],
    south: down.words[i],
    north: down.words[i],
  })

  reached
}

// The steps that may be taken, for one word of a board. A step between two columns has the bit of
// the earlier one, whichever way it goes.
pub data Gates { east: u64, west: u64, south: u64, north: u64 }

// They're open just where the robot can step.
pub spec fn Gates.are_steps(self, ground: Ground, word: Int) -> Bool {
  @west == @east and @north == @south and every at in 0..64 {
    has_bit(@east, at) == ground.can_step_east(64 * word + at)
      and has_bit(@south, at) == ground.can_step_south(64 * word + at)
  }
}

// Whether a step within the word leads to a column. The next row is `down` bits on.
pub spec fn is_entered(reached: u64, gates: Gates, down: Int, at: Int) -> Bool {
  (has_bit(reached, at - 1) and has_bit(gates.east, at - 1))
    or (has_bit(reached, at + 1) and has_bit(gates.west, at))
    or (has_bit(reached, at - down) and has_bit(gates.south, at - down))
    or (has_bit(reached, at + down) and has_bit(gates.north, at))
}

pub spec fn is_settled(gates: Gates, down: Int, reached: u64) -> Bool {
  every at in 0..64 {
    if is_entered(reached, gates, down, at) { has_bit(reached, at) }
  }
}

pub type Extent = everywhere | until_supply

pub spec fn Grid.has_steps<n>(self, ground: Ground, gates_at: fn(Int) -> Gates) -> Bool {
  ground.floor == @floor() and every i in 0..n { gates_at(i).are_steps(ground, i) }
}

pub spec fn adds_only_steps<n>(ground: Ground, before: [u64; n], after: [u64; n]) -> Bool {
  every other: [u64; n] {
    if ground.encloses(other) and have_all(other, before) { have_all(other, after) }
  }
}

// Adds to a board wherever any number of steps lead from its columns in the given words. It fills
// one word at a time, and goes on to the next only if something spills over, so a small flood is
// quick on any site.
pub inline fn Grid.flood<n>(
  self,
  edit reached: Board<n>,
  from: WordSet,
  extent: Extent,
  gates_at: fn(Int) -> Gates,
) {
  claim have_all(reached.words, (old reached).words)
  claim every ground: Ground {
    if @has_steps(ground, gates_at) and ground.leaks_only_from((old reached).words, from) {
      ground.encloses(reached.words) or (extent is :until_supply and reached.holds(@supply))
    }
  }

  claim every ground: Ground {
    if @has_steps(ground, gates_at) { adds_only_steps(ground, (old reached).words, reached.words) }
  }

  home = @supply / 64
  var pending = from
  while pending != 0 {
    invariant every ground: Ground {
      if @has_steps(ground, gates_at) and ground.leaks_only_from((old reached).words, from) {
        ground.leaks_only_from(reached.words, pending)
      }
    }

    invariant every ground: Ground {
      if @has_steps(ground, gates_at) {
        adds_only_steps(ground, (old reached).words, reached.words)
      }
    }

    spec (words_before, pending_before) = (reached.words, pending)
    i = nearest(pending, home)
    pending &= ~(u64(1) << i)
    gates = gates_at(i)
    word = fill(reached.words[i], gates, @width)
    reached.words[i] = word
    spec filled = reached.words
    prove have_all(filled, words_before)
    prove every ground: Ground {
      if @has_steps(ground, gates_at) { adds_only_steps(ground, words_before, filled) }
    } by {
      fills_by_steps(ground, gates, i, words_before, filled)
    }

    if extent is :until_supply and reached.has(@supply) { return }

    if i + 1 < n {
      spill(edit reached.words, edit pending, i + 1, spilled_forward(word, gates, @width))
    }

    if i > 0 {
      spill(edit reached.words, edit pending, i - 1, spilled_back(word, gates_at(i - 1), @width))
    }

    proof {
      (forward, back) =
        (spilled_forward(word, gates, @width), spilled_back(word, gates_at(max(i - 1, 0)), @width))
      prove has_spilled(filled, reached.words, i, forward, back)
      prove have_all(reached.words, filled)
      prove every j in 0..n {
        if j != i and (has_bit(pending_before, j) or reached.words[j] != words_before[j]) {
          has_bit(pending, j)
        }
      }

      prove every ground: Ground {
        if @has_steps(ground, gates_at) {
          adds_only_steps(ground, filled, reached.words) and is_sealed(ground, reached.words, i)
        }
      } by {
        spills_by_steps(ground, gates, gates_at(max(i - 1, 0)), i, filled, reached.words)
      }

      prove every ground: Ground {
        if @has_steps(ground, gates_at) and ground.leaks_only_from(words_before, pending_before) {
          ground.leaks_only_from(reached.words, pending)
        }
      } by {
        keeps_leaks_pending(ground, i, words_before, pending_before, reached.words, pending)
      }
    }
  }
}

// These two return where one step leads from a word's columns, in the next word and in the last.
inline fn spilled_forward(word: u64, gates: Gates, width: Side) -> u64 {
  claim every at in 0..64 {
    has_bit(result, at)
      == ((at == 0 and has_bit(word, 63) and has_bit(gates.east, 63))
        or (has_bit(word, at + 64 - width) and has_bit(gates.south, at + 64 - width)))
  }

  ((word & gates.east) >> 63) | ((word & gates.south) >> (64 - width))
}

inline fn spilled_back(word: u64, before: Gates, width: Side) -> u64 {
  claim every at in 0..64 {
    has_bit(result, at)
      == ((at == 63 and has_bit(word, 0) and has_bit(before.west, at))
        or (has_bit(word, at + width - 64) and has_bit(before.north, at)))
  }

  ((word <<% 63) & before.west) | ((word <<% (64 - width)) & before.north)
}

inline fn spill<n>(edit words: [u64; n], edit pending: WordSet, i: Int, spilled: u64) {
  claim every j in 0..n {
    words[j] == if j == i { (old words)[j] | spilled } else { (old words)[j] }
  }

  claim every j in 0..n {
    has_bit(pending, j) == (has_bit(old pending, j) or words[j] != (old words)[j])
  }

  pending |= u64(Int(spilled & ~words[i] != 0)) << i
  words[i] |= spilled
}

// Returns the nearest of the words that are at or after `home`, or else the nearest before it.
inline fn nearest(words: WordSet, home: Int) -> Int {
  later = words >> home
  if later != 0 { home + later.trailing_zeros() } else { words.bit_width() - 1 }
}

// Floods within a word.
inline fn fill(start: u64, gates: Gates, width: Side) -> u64 {
  claim is_filled(start, gates, width % 64, result)

  // If a row fills the word, a shift of 0 adds nothing, which is right.
  down = width % 64
  var word = start
  loop {
    invariant start & ~word == 0
    invariant every other: u64 {
      if start & ~other == 0 and holds_rows(gates, other) and holds_columns(gates, down, other) {
        word & ~other == 0
      }
    }

    prove every other: u64 {
      if word & ~other == 0 and holds_rows(gates, other) { fill_rows(word, gates) & ~other == 0 }
    } by {
      rows_stay_within(word, gates, other)
    }

    word = fill_rows(word, gates)
    spread = step_along_columns(word, gates, down)
    if spread == word {
      prove every other: u64 {
        is_settled(gates, down, other)
          == (holds_rows(gates, other) and holds_columns(gates, down, other))
      }

      return word
    }

    word = spread
  }
}

// A carry runs east through open gates, and doubling shifts run west.
inline fn fill_rows(start: u64, gates: Gates) -> u64 {
  claim start & ~result == 0 and holds_rows(gates, result) by bits

  word = start | (((start & gates.east) +% gates.east) ^ gates.east)
  if (word >> 1) & gates.west & ~word == 0 { return word }
  Westward { word, open: gates.west }.leap(1).leap(2).leap(4).leap(8).leap(16).leap(32).word
}

// A column is open if the next leap can land on it.
data Westward { word: u64, open: u64 }

inline fn Westward.leap(self, distance: Int) -> Westward {
  claim every other: u64 {
    if @stays_within(other, distance) { result.stays_within(other, 2 * distance) }
  }

  Westward { word: @word | ((@word >> distance) & @open), open: @open & (@open >> distance) }
}

inline fn step_along_columns(word: u64, gates: Gates, down: Int) -> u64 {
  claim word & ~result == 0 and (result != word or holds_columns(gates, down, word))
  claim every other: u64 {
    if word & ~other == 0 and holds_columns(gates, down, other) { result & ~other == 0 }
  } by {
    extra = result & ~other
    prove extra == 0 or has_bit(extra, extra.trailing_zeros())
    prove every at: Int {
      if has_bit(word, at) { has_bit(other, at) }
    }
  }

  word | ((word & gates.south) <<% down) | ((word >> down) & gates.north)
}
