import ./helpers { drawing_of, random_scene }

test "a scene is read row by row" {
  expect Scene.parse(". 2 0\n12 S 255\n") == Scene {
    width: 3,
    rows: 2,
    supply: 4,
    start: [0, 0, 0, 0, 0, 0],
    target: [0, 2, 0, 12, 0, 255],
  }
}

test "a start has to have the same rows, columns and supply point" {
  scene = Scene.parse("S 1 2\n3 4 5")
  expect scene.starting_from(Scene.parse("S 9 .\n. . 7"))
    == Scene { ..scene, start: [0, 9, 0, 0, 0, 7] }
  other = each("S . .", "S .\n. .", "S .\n. .\n. .", ". S .\n. . .")
  expect scene.starting_from(Scene.parse(other)) is none
}

test "comments, blank lines and spacing are ignored" {
  expect Scene.parse("# A wall\r\n\r\n  S\t 1 # its end\r\n.   2") == Scene.parse("S 1\n. 2")
}

test "a bad column is refused, with its line" {
  word = each("256", "-1", "+1", "1.5", "s", "..", "é", "99999999999999999999999")
  expect Scene.parse("S .\n\n. {word}") fails ParseError { line: 3, problem: :bad_column }
}

test "the rows have to be the same length" {
  expect Scene.parse("S .\n{each(".", ". . .")}") fails ParseError { line: 2, problem: :uneven_row }
}

test "there has to be exactly one supply point" {
  expect Scene.parse(each("", "# S", ". 1")) fails ParseError { line: none, problem: :no_supply }
  expect Scene.parse("S .\n. S") fails ParseError { line: 2, problem: :second_supply }
}

test "a scene can be 64 by 64, and no larger" {
  row = ". ".repeat(63)
  largest = "{row}.\n".repeat(63) + "{row}S\n"
  expect Scene.parse(largest).supply == 4095
  expect Scene.parse("{largest}{row}.") fails ParseError { line: 65, problem: :too_large }
  expect Scene.parse("{row}. S") fails ParseError { line: 1, problem: :too_large }
}

table Piece | text: Str {
  ground    | ". "
  supply    | "S "
  height    | "7 "
  digit     | "9"
  comment   | "#"
  line_end  | "\n"
}

test "no text makes the reader panic" (pieces: List<Piece>, ending: Text) {
  _ = Scene.parse(pieces.map(piece => piece.text).join("") + ending) catch _ { return }
}

table LineEnd | text: Str {
  lf          | "\n"
  cr_lf       | "\r\n"
  cr_cr_lf    | "\r\r\n"
  lf_cr       | "\n\r"
  cr          | "\r"
}

data RowEnd { has_comment: Bool, line_end: LineEnd }

test "however its rows end, a scene is never read as another" (seed: u64, ends: [RowEnd; 3]) {
  scene = random_scene(seed, 2, ends.size, 255, 50)
  var text = ""
  for y, row in drawing_of(scene).lines() {
    text.add("{row}{if ends[y].has_comment { " # 1" } else { "" }}{ends[y].line_end.text}")
  }

  parsed = Scene.parse(text) catch _ {
    expect ends.any(end => end.line_end is :cr)
    return
  }

  expect parsed == scene
}
