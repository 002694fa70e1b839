// A neighbor's help, which takes a street toward its summer's answer one piece at a time.
import ./building { Held }
import ./pieces { Piece, Spot, piece_at, spots_of }
import ./street { Street, address }
import ./summer { Summer }

// The spot that the neighbor sees to next, or none if the street is the answer. Nothing is taken
// away until all the answer's pieces are in place.
pub fn spot_to_nudge(summer: Summer, street: Street) -> Spot? {
  wrong = spots_of(street.grid).filter(it => piece_at(street, it) != piece_at(summer.answer, it))
  if wrong.first_where(it => piece_at(summer.answer, it) is not none) is some(spot) { return spot }
  wrong.first()
}

// The street with a wrong spot made as the answer has it.
pub fn nudge(summer: Summer, street: Street, spot: Spot) -> Street {
  kit = summer.kit
  piece = piece_at(summer.answer, spot) else return kit.remove(street, spot)
  from = if kit.left(street, piece) > 0 { none } else { some(first_stray(summer, street, piece)) }

  // A hedge can't trade places with a gate on the lane, so it goes back to the tray.
  is_from_lane = from is some(:edge(edge)) and street.grid.crosses_lane(edge)
  cleared = if is_from_lane { kit.remove(street, spot) } else { street }
  kit.put(cleared, Held { piece, from }, spot) catch _ { panic("the neighbor's move was refused") }
}

// The first spot that has this piece where the answer doesn't.
fn first_stray(summer: Summer, street: Street, piece: Piece) -> Spot {
  spots_of(street.grid)
      .first_where(it => piece_at(street, it) == piece and piece_at(summer.answer, it) != piece)
    else panic("the answer has more of a piece than its kit")
}

// `street` is as it was before the nudge.
pub fn describe_nudge(summer: Summer, street: Street, spot: Spot) -> Text {
  place = match spot {
    :lot(lot) => "at {address(lot)}"
    :edge(edge) => "between {address(edge.low)} and {address(edge.high)}"
  }

  if piece_at(summer.answer, spot) is some(piece) {
    article = if piece.goes_on_edge() { "a" } else { "the" }
    return "A neighbor put {article} {piece.title().lower_ascii()} {place}."
  }

  spare = piece_at(street, spot) else panic("there's nothing to take away")
  "A neighbor took away the {spare.title().lower_ascii()} {place}."
}
