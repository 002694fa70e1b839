// What a drag costs the street.
import ./building { Held, Kit }
import ./pieces { Piece, Spot, count_of, piece_at, spots_of }
import ./street { Street }

// The spot whose piece leaves the street when `held` is dropped on `target`, or off the street if
// that's none. A piece from the tray sends the one in its way back there.
pub fn spot_taken(street: Street, held: Held, target: Spot?) -> Spot? {
  spec spots = spots_of(street.grid)

  // Whatever the street ends up with fewer of is named, and nothing else is.
  claim if target is some(spot) and spots.has(spot) and spots.has(held.from else spot) {
    every kit: Kit {
      if kit.put(street, held, spot) returns built { names_the_loss(street, built, result) }
    }
  }

  claim if target is none and held.from is some(from) and spots.has(from) {
    every kit: Kit {
      if kit.is_open(from) { names_the_loss(street, kit.remove(street, from), result) }
    }
  }

  claim if target is none and held.from is none { result is none }

  spot = target else return held.from
  if held.from is none and piece_at(street, spot) is some(other) and other != held.piece {
    return spot
  }

  none
}

spec fn names_the_loss(was: Street, now: Street, named: Spot?) -> Bool {
  every piece: Piece {
    (count_of(now, piece) < count_of(was, piece))
      == (named is some(spot) and piece_at(was, spot) == piece)
  }
}
