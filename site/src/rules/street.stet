// A street is a grid of lots, with a lane between two of its rows. Lots count from 0 in reading
// order, and people see that as a house number that counts from 1.
import ./households { Crop, Household }

pub type Lot = lawn | house(Household) | plot(Crop) | tree | pond

// What lies between two lots. It's a fence or the lane until something else is put there.
pub type Boundary = fence | lane | gate | hedge

// The side that two lots share.
pub data Edge { low: Int, high: Int }

pub fn Edge.new(one: Int, other: Int) -> Edge {
  Edge { low: min(one, other), high: max(one, other) }
}

pub spec fn Edge.comes_before(self, other: Edge) -> Bool {
  @low < other.low or (@low == other.low and @high < other.high)
}

// The lane runs just before the row `lane_row`.
pub data Grid { columns: Int, rows: Int, lane_row: Int } where columns >= 1 and 1 <= lane_row < rows

pub fn Grid.size(self) -> Int { @columns * @rows }

pub spec fn Grid.has_lot(self, lot: Int) -> Bool { 0 <= lot < @columns * @rows }

// This goes by rows and columns, so the end of one row isn't beside the start of the next.
pub spec fn Grid.are_side_by_side(self, one: Int, other: Int) -> Bool {
  rows_apart = (one / @columns - other / @columns).abs()
  columns_apart = (one % @columns - other % @columns).abs()
  @has_lot(one) and @has_lot(other) and rows_apart + columns_apart == 1
}

pub spec fn Grid.has_edge(self, edge: Edge) -> Bool {
  edge.low < edge.high and @are_side_by_side(edge.low, edge.high)
}

// The lots that share a side with this one, lowest first.
pub fn Grid.around(self, lot: Int) -> List<Int> {
  claim if @has_lot(lot) {
    every other: Int { result.has(other) == @are_side_by_side(lot, other) }
  }

  claim is_ascending(result)

  var found = List<Int>()
  if lot >= @columns { found.push(lot - @columns) }
  if lot % @columns > 0 { found.push(lot - 1) }
  if lot % @columns < @columns - 1 { found.push(lot + 1) }
  if lot + @columns < @size() { found.push(lot + @columns) }
  found
}

pub fn Grid.edges(self) -> List<Edge> {
  claim every edge: Edge { result.has(edge) == @has_edge(edge) }
  claim every later in 0..result.size {
    every sooner in 0..later { result[sooner].comes_before(result[later]) }
  }

  var found = List<Edge>()
  for low in 0..@size() {
    beside = @around(low)
    for at, high in beside {
      invariant every edge: Edge {
        is_done = edge.low < low or (edge.low == low and beside[..at].has(edge.high))
        found.has(edge) == (@has_edge(edge) and is_done)
      }

      if high > low { found.push(Edge { low, high }) }
    }
  }

  found
}

pub fn Grid.crosses_lane(self, edge: Edge) -> Bool {
  claim if @has_edge(edge) {
    result == (edge.low / @columns == @lane_row - 1 and edge.high / @columns == @lane_row)
  }

  edge.low < @lane_row * @columns <= edge.high
}

pub type Street {
  pub readonly grid: Grid,
  pub readonly lots: List<Lot>,
  // Only gates and hedges are kept here.
  built: Map<Edge, Boundary> = Map(),
}
  claim @lots.size == @grid.columns * @grid.rows
  claim every edge, _ in @built { @grid.has_edge(edge) }
  // A gate is all that can be built on the lane.
  claim every edge, boundary in @built {
    boundary == :gate or (boundary == :hedge and not @grid.crosses_lane(edge))
  }

pub fn Street.new(grid: Grid) -> Street {
  Street { grid, lots: List.filled(grid.size(), Lot.lawn) }
}

pub fn Street.household(self, lot: Int) -> Household? {
  if @lots.get(lot) is some(:house(household)) { household } else { none }
}

pub spec fn Street.is_home(self, lot: Int) -> Bool { @lots.get(lot) is some(:house(_)) }

// The lots that someone lives on, lowest first.
pub fn Street.homes(self) -> List<Int> {
  claim every lot: Int { result.has(lot) == @is_home(lot) }
  claim is_ascending(result)

  List.filled_by(@lots.size, lot => Int(lot)).filter(lot => @household(lot) is not none)
}

pub fn Street.boundary(self, edge: Edge) -> Boundary {
  claim result == :gate or (result == :lane) == @grid.crosses_lane(edge)

  // There's a gate or a hedge just where one was built.
  claim @built.get(edge) == if result is :gate | :hedge { some(result) } else { none }

  @built.get(edge) else if @grid.crosses_lane(edge) { :lane } else { :fence }
}

pub fn Street.count_built(self, kind: Boundary) -> Int { @built.values().count(it => it == kind) }

pub fn Street.set_lot(edit self, lot: Int, content: Lot) { @lots[lot] = content }

pub fn Street.add_gate(edit self, edge: Edge) {
  proved require @grid.has_edge(edge)

  @built[edge] = :gate
}

pub fn Street.add_hedge(edit self, edge: Edge) {
  proved require @grid.has_edge(edge)
  require not @grid.crosses_lane(edge)

  @built[edge] = :hedge
}

pub fn Street.clear_edge(edit self, edge: Edge) { _ = @built.swap_remove(edge) }

pub spec fn is_ascending(lots: [Int]) -> Bool {
  every later in 0..lots.size {
    every sooner in 0..later { lots[sooner] < lots[later] }
  }
}

pub fn address(lot: Int) -> Text { "No. {lot + 1}" }
