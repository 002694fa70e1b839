const grid = Grid { columns: 3, rows: 3, lane_row: 2 }

test "the end of one row isn't beside the start of the next" {
  expect grid.around(2) == [1, 5] and grid.around(3) == [0, 4, 6]
  expect grid.around(4) == [1, 3, 5, 7]
}

test "the lane runs the whole way between two rows" {
  expect grid.edges().size == 12
  expect grid.edges().filter(edge => grid.crosses_lane(edge))
    == [Edge(3, 6), Edge(4, 7), Edge(5, 8)]
}
