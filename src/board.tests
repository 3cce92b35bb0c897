import ./helpers { list }
import ./model

test "a board is a set of columns" (changes: List<(u8, Bool)>) {
  var board = Board<4>.empty(), expected = Set<Int>()
  for (column, is_in) in changes {
    if is_in { board.add(column) } else { board.remove(column) }
    if is_in { expected.add(column) } else { _ = expected.swap_remove(column) }
    expect board.has(column) == is_in
  }

  expect list(board) == expected.keys().sorted()
  expect board.count() == expected.size and board.is_empty() == expected.is_empty()
  expect board.first() == expected.keys().min()
}

fn check_neighbors<n>(scene: Scene) {
  grid = Grid<n>.new(scene)
  for column in 0..scene.target.size {
    visited = grid.neighbors[column].map(other => Int(other)).filter(other => other != column)
    expect visited == model.neighbors(scene, column)
    expect list(grid.around(Board<n>.only(column))) == visited
  }
}

test "shifts find exactly the neighbors, at every width and across words" {
  width = each(1..=64)
  check_neighbors<1>(model.flat_scene(width, 64 / width))
  check_neighbors<4>(model.flat_scene(width, min(256 / width, 64)))
}

test "a flood follows a winding path, and only in the open directions" {
  // . # .
  // . # .
  // . . .
  grid = Grid<1>.new(model.flat_scene(3, 3))
  (across, down) = (u64(0b011_000_000), u64(0b000_101_101))
  expect flooded(grid, Gates { east: across, west: across, south: down, north: down })
    == [0, 2, 3, 5, 6, 7, 8]
  expect flooded(grid, Gates { east: across, west: across, south: down, north: 0 })
    == [0, 3, 6, 7, 8]
}

fn flooded(grid: Grid<1>, gates: Gates) -> List<Int> {
  var reached = Board<1>.only(0)
  grid.flood(edit reached, word_of(0), :everywhere, _ => gates)
  list(reached)
}
