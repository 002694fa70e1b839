// The things that a player places, and the spots where they go.
import ./households { Crop, Household }
import ./street { Edge, Grid, Street }

pub type Piece = house(Household) | plot(Crop) | gate | hedge
pub type Spot = lot(Int) | edge(Edge)

pub const all_pieces: List<Piece> = Household.all.map(it => Piece.house(it))
  + Crop.all.map(it => Piece.plot(it))
  + [Piece.gate, Piece.hedge]

pub fn Piece.title(self) -> Text {
  match self {
    :house(household) => household.title
    :plot(crop) => "{crop.title} plot"
    :gate => "Gate"
    :hedge => "Hedge"
  }
}

pub fn Piece.goes_on_edge(self) -> Bool { self is :gate | :hedge }

pub fn spots_of(grid: Grid) -> List<Spot> {
  List.filled_by(grid.size(), lot => Spot.lot(lot)) + grid.edges().map(edge => Spot.edge(edge))
}

pub fn piece_at(street: Street, spot: Spot) -> Piece? {
  match spot {
    :lot(lot) => match street.lots[lot] {
      :house(household) => Piece.house(household)
      :plot(crop) => Piece.plot(crop)
      else => none
    }
    :edge(edge) => match street.boundary(edge) {
      :gate => Piece.gate
      :hedge => Piece.hedge
      else => none
    }
  }
}

pub fn count_of(street: Street, piece: Piece) -> Int {
  spots_of(street.grid).count(spot => piece_at(street, spot) == piece)
}

// Replaces what's on a spot. The piece has to be of a kind that goes there.
pub fn set_piece(edit street: Street, spot: Spot, piece: Piece?) {
  match (spot, piece) {
    (:lot(lot), none) => street.set_lot(lot, :lawn)
    (:lot(lot), some(:house(household))) => street.set_lot(lot, :house(household))
    (:lot(lot), some(:plot(crop))) => street.set_lot(lot, :plot(crop))
    (:edge(edge), none) => street.clear_edge(edge)
    (:edge(edge), some(:gate)) => street.add_gate(edge)
    (:edge(edge), some(:hedge)) => street.add_hedge(edge)
    else => panic("that piece doesn't go on that kind of spot")
  }
}
