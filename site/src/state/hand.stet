// The piece that the player is holding. It stays where it was until it's put down, so letting go
// of it never loses anything.
import ../rules/building { Held }
import ../rules/pieces { Piece, Spot, piece_at }
import ./game
import ./messages

pub var held: Held? = none

// A piece in hand is still where it was picked up, or putting it back would remove another.
tested claim if @held?.from is some(from) { movable_at(from) == @held }

// The spot that was last pressed with an empty hand, if there was nothing there to pick up.
pub var inspected: Spot? = none

pub live has_edge_piece = @held?.piece.goes_on_edge() else false

pub fn pick_up(chosen: Held) {
  @held = chosen
  @inspected = none
}

pub fn let_go() {
  @held = none
  @inspected = none
}

pub fn press_tray(piece: Piece) {
  if @held == some(Held { piece }) { let_go() } else { pick_up(Held { piece }) }
}

pub fn movable_at(spot: Spot) -> Held? {
  if game.summer.kit.is_fixed(spot) { return none }
  Held { piece: try piece_at(game.street, spot), from: spot }
}

pub fn press(spot: Spot) {
  is_right_kind = @held is not none and @has_edge_piece == (spot is :edge(_))
  if not is_right_kind and movable_at(spot) is some(there) {
    pick_up(there)
  } else if @held is none {
    @inspected = spot
  } else {
    put_down(spot)
  }
}

// A piece from the tray stays in hand while there are more like it, so several can be placed in a
// row. Putting one on its twin picks the twin up instead.
fn put_down(spot: Spot) {
  holding = @held else return
  if holding.from is none and movable_at(spot) is some(twin) and twin.piece == holding.piece {
    return pick_up(twin)
  }

  if not place(holding, spot) { return }
  if holding.from is not none or game.summer.kit.left(game.street, holding.piece) == 0 { let_go() }
}

// Returns false, and says why, if the piece can't go there.
pub fn place(piece: Held, spot: Spot) -> Bool {
  changed = game.current.put(piece, spot) catch refusal {
    messages.warn(refusal.message)
    return false
  }

  game.rebuild(changed)
  true
}

pub fn put_back() {
  if @held?.from is some(spot) { game.rebuild(game.current.remove(spot)) }
  let_go()
}
