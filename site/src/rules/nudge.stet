// A neighbor's help, which takes a street toward its summer's answer one piece at a time.
import ./building { Held, Kit }
import ./pieces {
  Piece, Spot, comes_before, count_of, is_on, is_unchanged, piece_at, set_piece, spots_of,
}
import ./street { Boundary, Edge, Grid, Street }
import ./summer { Summer }

part proofs/nudge

// The spot that the neighbor sees to next, or none if the street is the answer. Nothing is taken
// away until all the answer's pieces are in place.
pub fn spot_to_nudge(summer: Summer, street: Street) -> Spot? {
  claim if summer.kit.could_build(street) { (result is none) == (street == summer.answer) }
  claim if result is some(spot) {
    is_wrong(summer, street, spot) and every other: Spot {
      if is_wrong(summer, street, other) { not is_sooner(summer, other, spot) }
    }
  }

  wrong = spots_of(street.grid).filter(it => piece_at(street, it) != piece_at(summer.answer, it))
  prove every spot: Spot { wrong.has(spot) == is_wrong(summer, street, spot) }
  prove every later in 0..wrong.size {
    every sooner in 0..later { comes_before(wrong[sooner], wrong[later]) }
  }

  prove if street == summer.answer {
    every spot: Spot { not is_wrong(summer, street, spot) }
  }

  prove if not wrong.is_empty() { is_wrong(summer, street, wrong[0]) }
  proof if wrong.is_empty() and summer.kit.could_build(street) { is_the_answer(summer, street) }
  if wrong.first_where(it => piece_at(summer.answer, it) is not none) is some(spot) { return spot }
  wrong.first()
}

// The street with a wrong spot made as the answer has it.
pub fn nudge(summer: Summer, street: Street, spot: Spot) -> Street {
  proved require summer.kit.could_build(street) and is_wrong(summer, street, spot)

  // The piece is always to be had, and the move is never refused. These helpers keep their guards.
  claim never panics except [
    Grid.size,
    Grid.around,
    Grid.crosses_lane,
    piece_at,
    Kit.is_fixed,
    Street.set_lot,
    set_piece,
  ]
  claim summer.kit.could_build(result)
  claim piece_at(result, spot) == piece_at(summer.answer, spot)

  // What was right stays as it was.
  claim every other: Spot {
    is_wrong(summer, street, other) or is_unchanged(street, result, other)
  }

  // There's less to do after each nudge, so they end at the answer.
  claim wrong_count(summer, result) < wrong_count(summer, street) by {
    fewer_are_wrong(summer, street, result, spot, spots_of(summer.answer.grid))
  }

  // Nothing else changes, unless the tray has run out and the piece has to come from the street.
  // What was in its way then takes its place, if it can go there.
  claim if piece_at(summer.answer, spot) is some(piece) and summer.kit.left(street, piece) == 0 {
    (stray, in_the_way) = (first_stray(summer, street, piece), piece_at(street, spot))
    can_trade = in_the_way is some(other) and summer.kit.suits(other, stray)
    piece_at(result, stray) == (if can_trade { in_the_way } else { none }) and every other: Spot {
      other == spot or other == stray or is_unchanged(street, result, other)
    }
  } else {
    every other: Spot { other == spot or is_unchanged(street, result, other) }
  }

  kit = summer.kit
  piece = piece_at(summer.answer, spot) else return kit.remove(street, spot)
  proof if kit.left(street, piece) <= 0 { some_piece_strays(street, summer.answer, piece, spot) }
  from = if kit.left(street, piece) > 0 { none } else { some(first_stray(summer, street, piece)) }

  // A hedge can't trade places with a gate on the lane, so it goes back to the tray.
  is_from_lane = from is some(:edge(edge)) and street.grid.crosses_lane(edge)
  cleared = if is_from_lane { kit.remove(street, spot) } else { street }
  prove kit.could_build(cleared) and kit.suits(piece, spot)
  prove if from is some(stray) { kit.is_open(stray) and piece_at(cleared, stray) == piece }
  prove kit.is_fair(cleared, Held { piece, from }, spot)
  kit.put(cleared, Held { piece, from }, spot) catch _ { panic("the neighbor's move was refused") }
}

// The first spot that has this piece where the answer doesn't.
fn first_stray(summer: Summer, street: Street, piece: Piece) -> Spot {
  proved require summer.kit.could_build(street)
  proved require any spot: Spot {
    is_wrong(summer, street, spot) and piece_at(street, spot) == piece
  }

  claim never panics except [Grid.size, Grid.around, piece_at]
  claim piece_at(street, result) == piece and is_wrong(summer, street, result)
  claim every other: Spot {
    if is_wrong(summer, street, other) and piece_at(street, other) == piece {
      not comes_before(other, result)
    }
  }

  spots_of(street.grid)
      .first_where(it => piece_at(street, it) == piece and piece_at(summer.answer, it) != piece)
    else panic("the answer has more of a piece than its kit")
}

pub spec fn is_wrong(summer: Summer, street: Street, spot: Spot) -> Bool {
  is_on(street.grid, spot) and piece_at(street, spot) != piece_at(summer.answer, spot)
}

pub spec fn wrong_count(summer: Summer, street: Street) -> Int {
  spots_of(summer.answer.grid).count(spot => is_wrong(summer, street, spot))
}

// Putting comes before taking away, and each goes in the order of the spots.
spec fn is_sooner(summer: Summer, one: Spot, other: Spot) -> Bool {
  match (piece_at(summer.answer, one), piece_at(summer.answer, other)) {
    (some(_), none) => true
    (none, some(_)) => false
    else => comes_before(one, other)
  }
}
