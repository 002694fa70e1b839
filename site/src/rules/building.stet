// What a player may do to a street.
import ./pieces {
  Piece, Spot, all_pieces, count_of, is_on, is_unchanged, piece_at, set_piece, spots_of,
}
import ./street { Street }

// Whatever is on the `bare` street stays there, and the player adds the pieces in `tray`.
pub data Kit { bare: Street, tray: List<Piece> }

// A piece that has been picked up. `from` is none if it came out of the tray.
pub data Held { piece: Piece, from: Spot? = none }

pub table Refusal | message: Str {
  needs_lot       | "Households and plots go on a lawn."
  needs_edge      | "Gates and hedges go between two lots."
  hedge_on_lane   | "A hedge would block the traffic. Nobody can reach across the lane anyway."
  was_here        | "That was here first, and it's staying."
  has_moved       | "That piece isn't there any more."
  none_left       | "You have no more of those."
}

// How many of a piece are still in the tray.
pub fn Kit.left(self, street: Street, piece: Piece) -> Int {
  // The tray starts full. `put` and `remove` say how it changes from there.
  claim if identical(street, @bare) { result == @tray.count(it => it == piece) }

  @tray.count(it => it == piece) + count_of(@bare, piece) - count_of(street, piece)
}

pub fn Kit.is_fixed(self, spot: Spot) -> Bool {
  if spot is :lot(lot) { @bare.lots[lot] != :lawn } else { piece_at(@bare, spot) is not none }
}

// Whether a street could have been built from this kit.
pub fn Kit.allows(self, street: Street) -> Bool {
  claim result == @could_build(street)

  if street.grid != @bare.grid { return false }
  for lot, content in street.lots {
    was = @bare.lots[lot]
    prove is_on(street.grid, :lot(lot)) and @is_open(:lot(lot)) == (was == :lawn)
    if content != was and (was != :lawn or content is :tree | :pond) { return false }
  }

  spots_of(street.grid)
      .all(spot => not @is_fixed(spot) or piece_at(street, spot) == piece_at(@bare, spot))
    and all_pieces.all(piece => @left(street, piece) >= 0)
}

// What was there first is still there, no tree or pond has appeared, and there's no more of any
// piece than the kit came with.
pub spec fn Kit.could_build(self, street: Street) -> Bool {
  street.grid == @bare.grid
    and (every spot: Spot {
      if is_on(street.grid, spot) and not @is_open(spot) { is_unchanged(@bare, street, spot) }
    })
    and (every lot, content in street.lots {
      if content is :tree | :pond { @bare.lots[lot] == content }
    })
    and every piece: Piece {
      count_of(street, piece) <= count_of(@bare, piece) + @tray.count(it => it == piece)
    }
}

// The player may build here.
pub spec fn Kit.is_open(self, spot: Spot) -> Bool {
  match spot {
    :lot(lot) => @bare.lots.get(lot) == :lawn
    :edge(edge) => @bare.boundary(edge) is :fence | :lane
  }
}

pub spec fn Kit.suits(self, piece: Piece, spot: Spot) -> Bool {
  match (piece, spot) {
    (:house(_) | :plot(_), :lot(_)) | (:gate, :edge(_)) => @is_open(spot)
    (:hedge, :edge(edge)) => @bare.boundary(edge) == :fence
    else => false
  }
}

// A piece comes from the tray while there's one left. Or it comes from the street, if whatever is
// in its way can take its place.
pub spec fn Kit.is_fair(self, street: Street, held: Held, spot: Spot) -> Bool {
  displaced = piece_at(street, spot)
  @suits(held.piece, spot) and match held.from {
    none => @left(street, held.piece) > 0 or displaced == held.piece
    some(from) => @is_open(from)
      and piece_at(street, from) == held.piece
      and if displaced is some(other) { @suits(other, from) }
  }
}

// The street with the piece put down. Whatever was in its way goes to where the piece came from.
pub fn Kit.put(self, street: Street, held: Held, spot: Spot) -> Street {
  require spots_of(street.grid).has(spot) and spots_of(street.grid).has(held.from else spot)
  claim if @could_build(street) { succeeds == @is_fair(street, held, spot) }
  claim if succeeds and @could_build(street) { @could_build(result) }
  claim if succeeds { piece_at(result, spot) == held.piece }
  claim if succeeds and held.from is some(from) { piece_at(result, from) == piece_at(street, spot) }
  claim if succeeds {
    every other: Spot {
      other == spot or other == held.from or is_unchanged(street, result, other)
    }
  }

  // No piece is lost or invented. A move leaves the tray alone, and a new piece is traded for the
  // one in its way.
  claim if succeeds {
    every piece: Piece {
      traded = Int(piece_at(street, spot) == piece) - Int(held.piece == piece)
      @left(result, piece) == @left(street, piece) + if held.from is none { traded } else { 0 }
    }
  }

  displaced = piece_at(street, spot)
  @check_fit(held.piece, spot)
  var changed = street
  if held.from is some(from) {
    if piece_at(street, from) != held.piece { fail Refusal.has_moved }
    if @is_fixed(from) { fail Refusal.was_here }
    if displaced is some(other) { @check_fit(other, from) }
    set_piece(edit changed, from, displaced)
  }

  set_piece(edit changed, spot, held.piece)
  if @left(changed, held.piece) < 0 { fail Refusal.none_left }
  changed
}

// Fails with the reason if a piece could never go on this spot.
pub fn Kit.check_fit(self, piece: Piece, spot: Spot) {
  match spot {
    :lot(_) => if piece.goes_on_edge() { fail Refusal.needs_edge }
    :edge(edge) => {
      if not piece.goes_on_edge() { fail Refusal.needs_lot }
      if piece == :hedge and @bare.grid.crosses_lane(edge) { fail Refusal.hedge_on_lane }
    }
  }

  if @is_fixed(spot) { fail Refusal.was_here }
}

// The street with a piece back in the tray.
pub fn Kit.remove(self, street: Street, spot: Spot) -> Street {
  require spots_of(street.grid).has(spot)
  claim if @could_build(street) { @could_build(result) }
  claim if @is_open(spot) { piece_at(result, spot) is none } else { identical(result, street) }
  claim every other: Spot { other == spot or is_unchanged(street, result, other) }
  claim every piece: Piece {
    @left(result, piece)
      == @left(street, piece) + Int(@is_open(spot) and piece_at(street, spot) == piece)
  }

  var changed = street
  if not @is_fixed(spot) { set_piece(edit changed, spot, none) }
  changed
}
