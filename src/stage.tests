import ./helpers { list }
import ./model
import ./terrain { Terrain }

test "the lowest columns are found with all that tie" (columns: List<u8>, few_heights: [u8; 5]) {
  heights = List.filled_by(256, column => few_heights[column % 5])
  var board = Board<4>.only(7)
  for column in columns { board.add(column) }
  terrain = Terrain.new(Grid<4>.new(model.flat_scene(16, 16)), heights, 8)
  var unpacked = List.filled(256, u8(0))
  unpack(terrain.planes(), edit unpacked)
  expect unpacked == heights

  (goals, top) = lowest(board, terrain.planes())
  expect list(board).map(column => heights[column]).min() == top
  expect list(goals) == list(board).filter(column => heights[column] == top)
}
