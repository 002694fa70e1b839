// What a player may do to a street.
import ./pieces { Piece, Spot, all_pieces, count_of, piece_at, set_piece, spots_of }
import ./street { Street }

// Whatever is on the `bare` street stays there, and the player adds the pieces in `tray`.
pub data Kit { bare: Street, tray: List<Piece> }

// A piece that has been picked up. `from` is none if it came out of the tray.
pub data Held { piece: Piece, from: Spot? = none }

pub table Refusal | message: Str {
  needs_lot       | "Households and plots go on a lawn."
  needs_edge      | "Gates and hedges go between two lots."
  hedge_on_lane   | "A hedge would block the traffic. Nobody can reach across the lane anyway."
  was_here        | "That was here first, and it's staying."
  has_moved       | "That piece isn't there any more."
  none_left       | "You have no more of those."
}

// How many of a piece are still in the tray.
pub fn Kit.left(self, street: Street, piece: Piece) -> Int {
  @tray.count(it => it == piece) + count_of(@bare, piece) - count_of(street, piece)
}

pub fn Kit.is_fixed(self, spot: Spot) -> Bool {
  if spot is :lot(lot) { @bare.lots[lot] != :lawn } else { piece_at(@bare, spot) is not none }
}

// Whether a street could have been built from this kit.
pub fn Kit.allows(self, street: Street) -> Bool {
  if street.grid != @bare.grid { return false }
  for lot, content in street.lots {
    was = @bare.lots[lot]
    if content != was and (was != :lawn or content is :tree | :pond) { return false }
  }

  spots_of(street.grid)
      .all(spot => not @is_fixed(spot) or piece_at(street, spot) == piece_at(@bare, spot))
    and all_pieces.all(piece => @left(street, piece) >= 0)
}

// The street with the piece put down. Whatever was in its way goes to where the piece came from.
pub fn Kit.put(self, street: Street, held: Held, spot: Spot) -> Street {
  displaced = piece_at(street, spot)
  @check_fit(held.piece, spot)
  var changed = street
  if held.from is some(from) {
    if piece_at(street, from) != held.piece { fail Refusal.has_moved }
    if @is_fixed(from) { fail Refusal.was_here }
    if displaced is some(other) { @check_fit(other, from) }
    set_piece(edit changed, from, displaced)
  }

  set_piece(edit changed, spot, held.piece)
  if @left(changed, held.piece) < 0 { fail Refusal.none_left }
  changed
}

// Fails with the reason if a piece could never go on this spot.
pub fn Kit.check_fit(self, piece: Piece, spot: Spot) {
  match spot {
    :lot(_) => if piece.goes_on_edge() { fail Refusal.needs_edge }
    :edge(edge) => {
      if not piece.goes_on_edge() { fail Refusal.needs_lot }
      if piece == :hedge and @bare.grid.crosses_lane(edge) { fail Refusal.hedge_on_lane }
    }
  }

  if @is_fixed(spot) { fail Refusal.was_here }
}

// The street with a piece back in the tray.
pub fn Kit.remove(self, street: Street, spot: Spot) -> Street {
  var changed = street
  if not @is_fixed(spot) { set_piece(edit changed, spot, none) }
  changed
}
