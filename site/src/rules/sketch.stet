// A sketch is a street written as text, which is how streets are designed, saved and shared.
//
//     G|U#z    Lots are in the even rows and columns, with the boundaries between them.
//     - + -    `|` and `-` are fences, `+` is a gate and `#` is a hedge.
//     .|P|*    Capitals are households, small letters are plots, and `.` is a lawn.
//     ==+==    This is the lane, with one gate across it.
//     ~|F|.    `*` is a tree and `~` is a pond.
import ./street { Boundary, Edge, Grid, Lot, Street }

// No larger street would be legible on the page.
const max_columns = 6
const max_rows = 4

const symbols: List<(u8, Lot)> = [
  ('.', :lawn), ('*', :tree), ('~', :pond),
  ('G', :house(:gardener)), ('F', :house(:family)), ('P', :house(:pickler)),
  ('B', :house(:baker)), ('S', :house(:sauce_maker)), ('K', :house(:goat_keeper)),
  ('U', :house(:grump)),
  ('z', :plot(:zucchini)), ('t', :plot(:tomato)), ('c', :plot(:cucumber)), ('p', :plot(:pumpkin)),
]

// Returns none for any text that `write` wouldn't have written.
pub fn parse(text: Str) -> Street? {
  lines = text.lines()
  grid = try grid_of(lines)
  var street = Street(grid)
  for lot in 0..grid.size() {
    (line, at) = position(grid, lot, lot)
    street.set_lot(lot, (try symbols.first_where(it => it.0 == lines[line][at])).1)
  }

  for edge in grid.edges() {
    (line, at) = position(grid, edge.low, edge.high)
    if lines[line][at] == '+' { street.add_gate(edge) }
    if lines[line][at] == '#' and not grid.crosses_lane(edge) { street.add_hedge(edge) }
  }

  if write(street) == text { street } else { none }
}

// For a sketch that's written in the source, where a mistake is a bug.
pub fn street_of(text: Str) -> Street { parse(text) else panic("the sketch isn't of a street") }

pub fn write(street: Street) -> Text {
  grid = street.grid
  var lines = List.filled(grid.rows * 2 - 1, List.filled(grid.columns * 2 - 1, u8(' ')))
  lines[grid.lane_row * 2 - 1].fill('=')
  for lot, content in street.lots {
    (line, at) = position(grid, lot, lot)
    lines[line][at] = (symbols.first_where(it => it.1 == content) else panic("no symbol")).0
  }

  for edge in grid.edges() {
    (line, at) = position(grid, edge.low, edge.high)
    lines[line][at] = boundary_symbol(street.boundary(edge), line % 2 == 0)
  }

  lines.map(line => line.utf8_lossy()).join("\n")
}

fn grid_of(lines: [Str]) -> Grid? {
  width = (try lines.first()).size
  if width % 2 == 0 or lines.size % 2 == 0 or lines.any(line => line.size != width) { return none }
  lane = try lines.find_where(line => line.has('='))
  (columns, rows) = (width / 2 + 1, lines.size / 2 + 1)
  if lane % 2 == 0 or columns < 2 or columns > max_columns or rows > max_rows { return none }
  Grid { columns, rows, lane_row: lane / 2 + 1 }
}

// The line and column halfway between two lots.
fn position(grid: Grid, one: Int, other: Int) -> (Int, Int) {
  (one / grid.columns + other / grid.columns, one % grid.columns + other % grid.columns)
}

table boundary_symbol(boundary: Boundary, is_within_row: Bool) -> u8 {
  :gate  | _     => '+'
  :hedge | _     => '#'
  :lane  | _     => '='
  :fence | true  => '|'
  :fence | false => '-'
}
