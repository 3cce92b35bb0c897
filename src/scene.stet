// A scene: the site, its supply point, and each column's height at the start and at the finish.
import ./ground { Floor, floor_of }

pub const max_side = 64

pub type Side = Int where 1 <= it <= max_side

// Columns are numbered row by row, so the one at x,y is y * width + x.
pub type Column = Int where 0 <= it < max_side * max_side

pub data Scene { width: Side, rows: Side, supply: Column, start: List<u8>, target: List<u8> }
  where target.size == width * rows
    and supply < target.size
    and target[supply] == 0
    and start.size == target.size
    and start[supply] == 0

pub table Problem | message: Str {
  bad_column      | "expected a height from 0 to 255, a period or S"
  bad_line_end    | "a line has to end with LF or CR LF, and not CR alone"
  uneven_row      | "this row isn't as long as the first"
  too_large       | "a scene can have at most 64 rows of 64 columns"
  second_supply   | "there's already a supply point"
  no_supply       | "the scene has no supply point: mark one column with S"
}

// The line is none if the problem is with the scene as a whole.
pub data ParseError { line: Int?, problem: Problem }

// Reads a row from each line, and a column from each word. A # begins a comment.
pub fn Scene.parse(text: Str) -> Scene {
  claim if succeeds { draws(text.lines(), result) and result.starts_bare() }

  // No text that draws a scene is refused.
  claim if any scene: Scene { draws(text.lines(), scene) } { succeeds }

  var target = List<u8>(), width = 0, rows = 0
  var supply: Column? = none
  lines = text.lines()
  for index, content in lines {
    invariant has_read(all_words(lines[..index]), target, supply)
    invariant have_width(lines[..index], width) and are_single(lines[..index])
    invariant target.size == width * rows and (width == 0) == (rows == 0)

    line = index + 1
    if content.trim().has('\r') { fail ParseError { line, problem: :bad_line_end } }
    words = content.cut('#').0.words().list()
    spec earlier = all_words(lines[..index])
    prove words == words_of(content)
    prove all_words(lines[..index + 1]) == earlier + words
    proof words_so_far(lines, index + 1)
    if words.is_empty() { continue }
    if rows == 0 { width = words.size }
    if words.size != width { fail ParseError { line, problem: :uneven_row } }
    if width > max_side or rows == max_side { fail ParseError { line, problem: :too_large } }

    for x, word in words {
      invariant has_read(earlier + words[..x], target, supply)

      prove all_words(lines).get(target.size) == word
      prove if supply is some(first) { all_words(lines).get(first) == "S" }
      if word == "S" {
        if supply is not none { fail ParseError { line, problem: :second_supply } }
        supply = target.size
      }

      target.push(parse_height(word) else fail ParseError { line, problem: :bad_column })
    }

    rows += 1
  }

  supply_column = supply else fail ParseError { line: none, problem: :no_supply }
  Scene { width, rows, supply: supply_column, start: List.filled(target.size, 0), target }
}

// Takes the start from another drawing, or returns none if that's of a different site.
pub fn Scene.starting_from(self, drawing: Scene) -> Scene? {
  if (drawing.width, drawing.rows, drawing.supply) != (@width, @rows, @supply) { return none }
  Scene { ..self, start: drawing.target }
}

fn parse_height(word: Str) -> u8? {
  if word == "." or word == "S" { return 0 }
  u8.of(try word.parse_digits(10))
}

// What a text means.

pub spec fn draws(lines: [Str], scene: Scene) -> Bool {
  are_single(lines)
    and have_width(lines, scene.width)
    and has_read(all_words(lines), scene.target, scene.supply)
}

// A CR with text on both sides was meant to end a line.
spec fn are_single(lines: [Str]) -> Bool {
  every line in lines { not line.trim().has('\r') }
}

spec fn have_width(lines: [Str], width: Int) -> Bool {
  every line in lines { words_of(line).size == 0 or words_of(line).size == width }
}

spec fn has_read(words: [[u8]], heights: [u8], supply: Int?) -> Bool {
  words.size == heights.size
    and (supply is none or supply is some(at) and 0 <= at < words.size)
    and every column, word in words {
      height_of(word) == Int(heights[column]) and (word == "S") == (supply == column)
    }
}

spec fn height_of(word: [u8]) -> Int? {
  if word == "." or word == "S" { 0 } else { word.parse_digits(10) }
}

spec fn words_of(line: [u8]) -> [[u8]] { line.cut('#').0.word_list() }

spec fn all_words(lines: [Str]) -> [[u8]] { lines.flat_map(line => words_of(line)) }

proof fn words_so_far(lines: [Str], count: Int) {
  require 0 <= count <= lines.size
  claim all_words(lines[..count]).is_prefix_of(all_words(lines))
}

// Returns the total by which some heights are above others.
pub fn blocks_above(heights: [u8], others: [u8]) -> Int {
  var total = 0
  for column, height in heights { total += max(Int(height) - others[column], 0) }
  total
}

pub fn Scene.reversed(self) -> Scene { Scene { ..self, start: @target, target: @start } }

// A small site has few enough columns that each of its bitboards is one word.
pub fn Scene.is_small(self) -> Bool { @target.size <= 64 }

pub fn Scene.starts_bare(self) -> Bool { @start.all(height => height == 0) }

// Returns how many of a column's blocks are in both drawings, and so may never be removed.
pub inline fn Scene.kept(self, column: Column) -> u8 { min(@start[column], @target[column]) }

// The columns to the north, west, east and south of one. Where the site ends, the column itself
// stands in, so that code which has already visited it needs no other test.
pub type Neighbors = [u16; 4]

pub spec fn lists_neighbors(floor: Floor, lists: [Neighbors]) -> Bool {
  every column, list in lists {
    list[0] == (if floor.has_south(column - floor.width) { column - floor.width } else { column })
      and list[1] == (if floor.has_east(column - 1) { column - 1 } else { column })
      and list[2] == (if floor.has_east(column) { column + 1 } else { column })
      and list[3] == (if floor.has_south(column) { column + floor.width } else { column })
  }
}

pub proof fn finds_edges(scene: Scene, x: Int, y: Int) {
  require 0 <= x < scene.width, 0 <= y < scene.rows

  spec column = y * scene.width + x
  spec floor = floor_of(scene)
  claim floor.has_south(column - scene.width) == (y > 0)
    and floor.has_south(column) == (y + 1 < scene.rows)
  claim floor.has_east(column - 1) == (x > 0) and floor.has_east(column) == (x + 1 < scene.width)
}

pub fn Scene.neighbors(self) -> List<Neighbors> {
  claim result.size == @target.size and lists_neighbors(floor_of(self), result)

  var lists = List<Neighbors>()
  for y in 0..@rows {
    invariant lists.size == y * @width and lists_neighbors(floor_of(self), lists)

    for x in 0..@width {
      proof finds_edges(self, x, y)
      column = y * @width + x
      lists.push([
        u16(if y > 0 { column - @width } else { column }),
        u16(if x > 0 { column - 1 } else { column }),
        u16(if x + 1 < @width { column + 1 } else { column }),
        u16(if y + 1 < @rows { column + @width } else { column }),
      ])
    }
  }

  lists
}
