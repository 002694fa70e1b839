// A street is a grid of lots, with a lane between two of its rows. Lots count from 0 in reading
// order, and people see that as a house number that counts from 1.
import ./households { Crop, Household }

pub type Lot = lawn | house(Household) | plot(Crop) | tree | pond

// What lies between two lots. It's a fence or the lane until something else is put there.
pub type Boundary = fence | lane | gate | hedge

// The side that two lots share.
pub data Edge { low: Int, high: Int }

pub fn Edge.new(one: Int, other: Int) -> Edge {
  Edge { low: min(one, other), high: max(one, other) }
}

// The lane runs just before the row `lane_row`.
pub data Grid { columns: Int, rows: Int, lane_row: Int }

pub fn Grid.size(self) -> Int { @columns * @rows }

// The lots that share a side with this one, lowest first.
pub fn Grid.around(self, lot: Int) -> List<Int> {
  var found = List<Int>()
  if lot >= @columns { found.push(lot - @columns) }
  if lot % @columns > 0 { found.push(lot - 1) }
  if lot % @columns < @columns - 1 { found.push(lot + 1) }
  if lot + @columns < @size() { found.push(lot + @columns) }
  found
}

pub fn Grid.edges(self) -> List<Edge> {
  var found = List<Edge>()
  for low in 0..@size() {
    for high in @around(low) {
      if high > low { found.push(Edge { low, high }) }
    }
  }

  found
}

pub fn Grid.crosses_lane(self, edge: Edge) -> Bool { edge.low < @lane_row * @columns <= edge.high }

pub type Street {
  pub readonly grid: Grid,
  pub readonly lots: List<Lot>,
  // Only gates and hedges are kept here.
  built: Map<Edge, Boundary> = Map(),
}

pub fn Street.new(grid: Grid) -> Street {
  Street { grid, lots: List.filled(grid.size(), Lot.lawn) }
}

pub fn Street.household(self, lot: Int) -> Household? {
  if @lots.get(lot) is some(:house(household)) { household } else { none }
}

// The lots that someone lives on, lowest first.
pub fn Street.homes(self) -> List<Int> {
  List.filled_by(@lots.size, lot => Int(lot)).filter(lot => @household(lot) is not none)
}

pub fn Street.boundary(self, edge: Edge) -> Boundary {
  @built.get(edge) else if @grid.crosses_lane(edge) { :lane } else { :fence }
}

pub fn Street.set_lot(edit self, lot: Int, content: Lot) { @lots[lot] = content }
pub fn Street.add_gate(edit self, edge: Edge) { @built[edge] = :gate }
pub fn Street.add_hedge(edit self, edge: Edge) { @built[edge] = :hedge }
pub fn Street.clear_edge(edit self, edge: Edge) { _ = @built.swap_remove(edge) }

pub fn address(lot: Int) -> Text { "No. {lot + 1}" }
