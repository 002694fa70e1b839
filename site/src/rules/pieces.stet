// The things that a player places, and the spots where they go.
import ./households { Crop, Household }
import ./street { Edge, Grid, Street }

pub type Piece = house(Household) | plot(Crop) | gate | hedge
pub type Spot = lot(Int) | edge(Edge)

pub const all_pieces: List<Piece> = Household.all.map(it => Piece.house(it))
  + Crop.all.map(it => Piece.plot(it))
  + [Piece.gate, Piece.hedge]

claim every piece: Piece { all_pieces.has(piece) }

pub fn Piece.title(self) -> Text {
  match self {
    :house(household) => household.title
    :plot(crop) => "{crop.title} plot"
    :gate => "Gate"
    :hedge => "Hedge"
  }
}

pub fn Piece.goes_on_edge(self) -> Bool { self is :gate | :hedge }

pub spec fn is_on(grid: Grid, spot: Spot) -> Bool {
  match spot {
    :lot(lot) => grid.has_lot(lot)
    :edge(edge) => grid.has_edge(edge)
  }
}

// Lots come first. Edges go by their lower lot, and then by their higher.
pub spec fn comes_before(one: Spot, other: Spot) -> Bool {
  match (one, other) {
    (:lot(a), :lot(b)) => a < b
    (:lot(_), :edge(_)) => true
    (:edge(_), :lot(_)) => false
    (:edge(a), :edge(b)) => a.comes_before(b)
  }
}

pub fn spots_of(grid: Grid) -> List<Spot> {
  claim every spot: Spot { result.has(spot) == is_on(grid, spot) }
  claim every later in 0..result.size {
    every sooner in 0..later { comes_before(result[sooner], result[later]) }
  }

  lots = List.filled_by(grid.size(), lot => Spot.lot(lot))
  edges = grid.edges().map(edge => Spot.edge(edge))
  prove every lot: Int {
    if grid.has_lot(lot) { lots[lot] == :lot(lot) and lots.has(:lot(lot)) }
  }

  prove every edge: Edge { edges.has(:edge(edge)) == grid.has_edge(edge) }
  prove every spot: Spot {
    match spot {
      :lot(lot) => if grid.has_lot(lot) { lots.has(:lot(lot)) }
      :edge(edge) => if grid.has_edge(edge) { edges.has(:edge(edge)) }
    }
  }

  lots + edges
}

pub fn piece_at(street: Street, spot: Spot) -> Piece? {
  match spot {
    :lot(lot) => match street.lots[lot] {
      :house(household) => Piece.house(household)
      :plot(crop) => Piece.plot(crop)
      else => none
    }
    :edge(edge) => match street.boundary(edge) {
      :gate => Piece.gate
      :hedge => Piece.hedge
      else => none
    }
  }
}

pub fn count_of(street: Street, piece: Piece) -> Int {
  match piece {
    :house(household) => street.lots.count(lot => lot == :house(household))
    :plot(crop) => street.lots.count(lot => lot == :plot(crop))
    :gate => street.count_built(:gate)
    :hedge => street.count_built(:hedge)
  }
}

// Replaces what's on a spot. The piece has to be of a kind that goes there.
pub fn set_piece(edit street: Street, spot: Spot, piece: Piece?) {
  proved require is_on(street.grid, spot)
  claim street.grid == old street.grid and piece_at(street, spot) == piece
  claim every other: Spot { other == spot or is_unchanged(old street, street, other) }
  claim if spot is :lot(lot) and piece is none { street.lots[lot] == :lawn }
  claim every kind: Piece {
    count_of(street, kind) - count_of(old street, kind)
      == Int(piece == kind) - Int(piece_at(old street, spot) == kind)
  }

  match (spot, piece) {
    (:lot(lot), none) => street.set_lot(lot, :lawn)
    (:lot(lot), some(:house(household))) => street.set_lot(lot, :house(household))
    (:lot(lot), some(:plot(crop))) => street.set_lot(lot, :plot(crop))
    (:edge(edge), none) => street.clear_edge(edge)
    (:edge(edge), some(:gate)) => street.add_gate(edge)
    (:edge(edge), some(:hedge)) => street.add_hedge(edge)
    else => panic("that piece doesn't go on that kind of spot")
  }
}

pub spec fn is_unchanged(was: Street, now: Street, spot: Spot) -> Bool {
  match spot {
    :lot(lot) => now.lots.get(lot) == was.lots.get(lot)
    :edge(edge) => now.boundary(edge) == was.boundary(edge)
  }
}
