const grid = Grid { columns: 3, rows: 2, lane_row: 1 }

test "the lane pushes the far lots away" {
  layout = Layout { grid }
  expect layout.size().pair() == "576.0 468.0"
  expect layout.center(2).pair() == "468.0 108.0" and layout.center(3).pair() == "108.0 360.0"
  expect layout.lane() == "M-576.0 234.0 L1152.0 234.0"
  expect layout.is_vertical(Edge(0, 1)) and not layout.is_vertical(Edge(0, 3))
}

test "an upright street runs down the page" {
  layout = Layout { grid, is_upright: true }
  expect layout.size().pair() == "468.0 576.0"
  expect layout.center(2).pair() == "108.0 468.0"
  expect layout.is_vertical(Edge(0, 3)) and not layout.is_vertical(Edge(0, 1))
}
