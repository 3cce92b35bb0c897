// Bitboards: sets of a site's columns, with one bit for each, in n words.
import ./scene { Column, Neighbors, Scene, Side }

pub type Board<n> { pub readonly words: [u64; n] }

pub inline fn Board.empty<n>() -> Board<n> { Board { words: [u64(0); n] } }

pub inline fn Board.only<n>(column: Column) -> Board<n> {
  var board = Board<n>.empty()
  board.set(column, true)
  board
}

pub inline fn Board.of_words<n>(word_at: fn(Int) -> u64) -> Board<n> {
  var words = [u64(0); n]
  for i in 0..n { words[i] = word_at(i) }
  Board { words }
}

pub inline fn Board.has<n>(self, column: Column) -> Bool {
  (@words[column / 64] >> (column % 64)) & 1 == 1
}

pub inline fn Board.set<n>(edit self, column: Column, is_in: Bool) {
  bit = u64(1) << (column % 64)
  @words[column / 64] = (@words[column / 64] & ~bit) | if is_in { bit } else { 0 }
}

pub inline fn Board.add<n>(edit self, column: Column) {
  @words[column / 64] |= u64(1) << (column % 64)
}

pub inline fn Board.remove<n>(edit self, column: Column) {
  @words[column / 64] &= ~(u64(1) << (column % 64))
}

pub inline fn Board.union<n>(self, other: Board<n>) -> Board<n> {
  Board.of_words(i => @words[i] | other.words[i])
}

pub inline fn Board.within<n>(self, other: Board<n>) -> Board<n> {
  Board.of_words(i => @words[i] & other.words[i])
}

pub inline fn Board.without<n>(self, other: Board<n>) -> Board<n> {
  Board.of_words(i => @words[i] & ~other.words[i])
}

pub inline fn Board.xor<n>(self, other: Board<n>) -> Board<n> {
  Board.of_words(i => @words[i] ^ other.words[i])
}

pub inline fn Board.is_empty<n>(self) -> Bool {
  var bits: u64 = 0
  for word in @words { bits |= word }
  bits == 0
}

pub inline fn Board.count<n>(self) -> Int { @words.sum(word => word.count_ones()) }

pub inline fn Board.first<n>(self) -> Column? {
  for i, word in @words {
    if word != 0 { return 64 * i + word.trailing_zeros() }
  }

  none
}

// Calls test on each column in order, until it returns true.
pub inline fn Board.any<n, E>(self, test: fn(Column) -> Bool fails E) -> Bool {
  for i, word in @words {
    var rest = word
    while rest != 0 {
      if test(64 * i + rest.trailing_zeros()) { return true }
      rest &= rest - 1
    }
  }

  false
}

pub inline fn Board.each<n>(self, visit: fn(Column)) {
  _ = @any(column => {
    visit(column)
    false
  })
}

// These two move every bit to a higher or lower column. A row can fill a word, and a word can't be
// shifted by 64 at once, so they shift in two parts.
inline fn Board.later<n>(self, distance: Side) -> Board<n> {
  Board.of_words(i => {
    carried = if i > 0 { @words[i - 1] >> (64 - distance) } else { 0 }
    ((@words[i] <<% (distance - 1)) <<% 1) | carried
  })
}

inline fn Board.earlier<n>(self, distance: Side) -> Board<n> {
  Board.of_words(i => {
    carried = if i + 1 < n { @words[i + 1] <<% (64 - distance) } else { 0 }
    ((@words[i] >> (distance - 1)) >> 1) | carried
  })
}

pub type Direction = north | west | east | south

// A board for each direction, in the order that they're declared.
pub type ByDirection<n> = [Board<n>; 4]

// The shape of a site.
pub type Grid<n> {
  pub readonly width: Side,
  pub readonly supply: Column,
  pub readonly columns: Board<n>,
  pub readonly neighbors: List<Neighbors>,
  pub readonly distances: List<u8>,  // from the supply point, on a bare site
  entered: ByDirection<n>,           // the columns that a step in each direction can end on
}

pub fn Grid.new<n>(scene: Scene) -> Grid<n> {
  require scene.target.size <= 64 * n

  var columns = Board<n>.empty(), entered = [Board<n>.empty(); 4], distances = List<u8>()
  (supply_x, supply_y) = (scene.supply % scene.width, scene.supply / scene.width)
  for column in 0..scene.target.size {
    (x, y) = (column % scene.width, column / scene.width)
    columns.set(column, true)
    distances.push(u8((x - supply_x).abs() + (y - supply_y).abs()))
    entered[Int(Direction.north)].set(column, y + 1 < scene.rows)
    entered[Int(Direction.west)].set(column, x + 1 < scene.width)
    entered[Int(Direction.east)].set(column, x > 0)
    entered[Int(Direction.south)].set(column, y > 0)
  }

  Grid {
    width: scene.width,
    supply: scene.supply,
    columns,
    neighbors: scene.neighbors(),
    distances,
    entered,
  }
}

// Moves each column of a board by one step, and drops those that would leave the site.
pub inline fn Grid.step<n>(self, board: Board<n>, direction: Direction) -> Board<n> {
  moved = match direction {
    :north => board.earlier(@width)
    :west => board.earlier(1)
    :east => board.later(1)
    :south => board.later(@width)
  }

  moved.within(@entered[Int(direction)])
}

// Returns where one step from the board leads, given the columns that each direction may enter.
pub inline fn Grid.spread<n>(self, board: Board<n>, open: ByDirection<n>) -> Board<n> {
  @step(board, :north)
    .within(open[Int(Direction.north)])
    .union(@step(board, :west).within(open[Int(Direction.west)]))
    .union(@step(board, :east).within(open[Int(Direction.east)]))
    .union(@step(board, :south).within(open[Int(Direction.south)]))
}

pub inline fn Grid.around<n>(self, board: Board<n>) -> Board<n> { @spread(board, @entered) }

// Returns where any number of such steps lead.
pub simd fn Grid.flood<n>(self, start: Column, open: ByDirection<n>) -> Board<n> {
  var reached = Board<n>.only(start)
  loop {
    added = @spread(reached, open).without(reached)
    if added.is_empty() { return reached }
    reached = reached.union(added)
  }
}

pub inline fn Grid.each_neighbor<n>(self, column: Column, visit: fn(Column)) {
  if @entered[Int(Direction.south)].has(column) { visit(column - @width) }
  if @entered[Int(Direction.east)].has(column) { visit(column - 1) }
  if @entered[Int(Direction.west)].has(column) { visit(column + 1) }
  if @entered[Int(Direction.north)].has(column) { visit(column + @width) }
}
