// Where things are in the drawing of a street.
import ../rules/street { Edge, Grid }

pub const lot_side = 180.0
pub const lane_width = 72.0
const margin = 18.0

// Paths run this far right of a lot's center and this far below it, which keeps them off the house.
pub const path_offset = 26.0

pub data Point { x: F64, y: F64 }

pub fn Point.moved(self, right: F64, down: F64) -> Point { Point { x: @x + right, y: @y + down } }

pub fn Point.toward(self, other: Point, share: F64) -> Point {
  @moved((other.x - @x) * share, (other.y - @y) * share)
}

pub fn Point.distance(self, other: Point) -> F64 { (other.x - @x).hypot(other.y - @y) }

// The point as SVG writes it.
pub fn Point.pair(self) -> Text { "{@x.to_fixed(1)} {@y.to_fixed(1)}" }

pub fn line_through(points: [Point]) -> Text { "M" + points.map(it => it.pair()).join(" L") }

// An upright street runs down the page and not across it, to fit a phone.
pub data Layout { grid: Grid, is_upright: Bool = false }

fn Layout.oriented(self, along: F64, across: F64) -> Point {
  if @is_upright { Point { x: across, y: along } } else { Point { x: along, y: across } }
}

pub fn Layout.size(self) -> Point {
  @oriented(F64(@grid.columns) * lot_side, F64(@grid.rows) * lot_side + lane_width)
    .moved(2.0 * margin, 2.0 * margin)
}

pub fn Layout.center(self, lot: Int) -> Point {
  (row, column) = (lot / @grid.columns, lot % @grid.columns)
  lane = if row >= @grid.lane_row { lane_width } else { 0.0 }
  @oriented((F64(column) + 0.5) * lot_side, (F64(row) + 0.5) * lot_side + lane)
    .moved(margin, margin)
}

pub fn Layout.doorstep(self, lot: Int) -> Point { @center(lot).moved(path_offset, path_offset) }

pub fn Layout.middle(self, edge: Edge) -> Point {
  @center(edge.low).toward(@center(edge.high), 0.5)
}

// Whether the boundary itself runs down the page.
pub fn Layout.is_vertical(self, edge: Edge) -> Bool { (edge.high == edge.low + 1) != @is_upright }

// The lane's center line, which runs on past both ends of the street.
pub fn Layout.lane(self) -> Text {
  across = margin + F64(@grid.lane_row) * lot_side + lane_width / 2.0
  length = F64(@grid.columns) * lot_side + 2.0 * margin
  line_through([@oriented(-length, across), @oriented(2.0 * length, across)])
}

pub fn Layout.contains(self, point: Point) -> Bool {
  0.0 <= point.x <= @size().x and 0.0 <= point.y <= @size().y
}

pub fn Layout.nearest_lot(self, point: Point) -> Int? {
  List.filled_by(@grid.size(), lot => Int(lot)).min_by(lot => @center(lot).distance(point))
}

pub fn Layout.nearest_edge(self, point: Point) -> Edge? {
  @grid.edges().min_by(edge => @middle(edge).distance(point))
}
