// Why a piece that the tray has run out of is somewhere that the answer doesn't have it, and why
// nudges end at the answer.
part of nudge

spec fn has_stray(street: Street, answer: Street, piece: Piece) -> Bool {
  any spot: Spot {
    is_on(street.grid, spot) and piece_at(street, spot) == piece and piece_at(answer, spot) != piece
  }
}

proof fn some_piece_strays(street: Street, answer: Street, piece: Piece, lacking: Spot) {
  require street.grid == answer.grid and is_on(street.grid, lacking)
  require piece_at(answer, lacking) == piece and piece_at(street, lacking) != piece
  require count_of(street, piece) >= count_of(answer, piece)
  claim has_stray(street, answer, piece)
  decreases count_of(street, piece)

  // A piece that both streets have is taken off both, until one that isn't comes up.
  prove count_of(answer, piece) > 0

  is_somewhere(street, piece)
  prove every spot: Spot {
    if is_on(street.grid, spot)
        and piece_at(street, spot) == piece
        and piece_at(answer, spot) == piece {
      has_stray(street, answer, piece)
    }
  } by {
    some_piece_strays(emptied(street, spot), emptied(answer, spot), piece, lacking)
  }
}

spec fn emptied(street: Street, spot: Spot) -> Street {
  require is_on(street.grid, spot)

  var changed = street
  set_piece(edit changed, spot, none)
  changed
}

proof fn is_somewhere(street: Street, piece: Piece) {
  require count_of(street, piece) > 0
  claim any spot: Spot { is_on(street.grid, spot) and piece_at(street, spot) == piece }

  prove every lot, content in street.lots {
    is_on(street.grid, :lot(lot))
      and (piece_at(street, :lot(lot)) == piece) == match piece {
        :house(household) => content == :house(household)
        :plot(crop) => content == :plot(crop)
        else => false
      }
  }

  if piece.goes_on_edge() {
    built = if piece == :gate { Boundary.gate } else { Boundary.hedge }
    prove every edge: Edge {
      if street.grid.has_edge(edge) and street.boundary(edge) == built {
        is_on(street.grid, :edge(edge)) and piece_at(street, :edge(edge)) == piece
      }
    }
  }
}

proof fn is_the_answer(summer: Summer, street: Street) {
  require summer.kit.could_build(street)
  require every spot: Spot { not is_wrong(summer, street, spot) }
  claim street == summer.answer

  prove every lot, content in street.lots { content == summer.answer.lots[lot] } by {
    prove is_on(street.grid, :lot(lot)) and not is_wrong(summer, street, :lot(lot))
  }

  prove every edge: Edge {
    if street.grid.has_edge(edge) { street.boundary(edge) == summer.answer.boundary(edge) }
  } by {
    prove not is_wrong(summer, street, :edge(edge))
  }
}

proof fn fewer_are_wrong(summer: Summer, was: Street, now: Street, mended: Spot, spots: [Spot]) {
  require every spot: Spot {
    if is_wrong(summer, now, spot) { is_wrong(summer, was, spot) }
  }

  require is_wrong(summer, was, mended) and not is_wrong(summer, now, mended)
  claim spots.count(spot => is_wrong(summer, now, spot)) + Int(spots.has(mended))
    <= spots.count(spot => is_wrong(summer, was, spot))

  if spots.size > 0 {
    fewer_are_wrong(summer, was, now, mended, spots[..spots.size - 1])
  }
}
