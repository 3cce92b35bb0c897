import ./helpers { list }

test "the lowest columns are found with all that tie" (columns: List<u8>, few_heights: [u8; 5]) {
  heights = List.filled_by(256, column => few_heights[column % 5])
  var board = Board<4>.only(7)
  for column in columns { board.add(column) }
  (goals, top) = lowest(board, heights)
  expect list(board).map(column => heights[column]).min() == top
  expect list(goals) == list(board).filter(column => heights[column] == top)
}
