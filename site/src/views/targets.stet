// The unseen buttons that lie over the street while it's being built.
import ../rules/pieces { Spot }
import ../scene/layout { Point }
import ../state/game
import ../state/hand
import ../state/screen
import ./descriptions { spot_name }

pub view Targets() {
  for lot in 0..game.street.lots.size {
    <Target spot={:lot(lot)} center={screen.layout.center(lot)} width={162.0} height={162.0}/>
  }

  // An edge is only offered when pressing it would do something, since it covers part of two lots.
  for i, edge in game.street.grid.edges() key i {
    if hand.has_edge_piece or hand.movable_at(:edge(edge)) is not none {
      (width, height) = if screen.layout.is_vertical(edge) { (58.0, 116.0) } else { (116.0, 58.0) }
      <Target spot={:edge(edge)} center={screen.layout.middle(edge)} width={width} height={height}/>
    }
  }
}

fn is_inviting(spot: Spot) -> Bool {
  held = hand.held else return false
  game.summer.kit.check_fit(held.piece, spot) catch _ { return false }
  hand.movable_at(spot) is none
}

view Target(spot: Spot, center: Point, width: F64, height: F64) {
  <rect
    class="target"
    class.inviting={is_inviting(spot)}
    class.movable={hand.movable_at(spot) is not none}
    class.held={hand.held?.from == spot}
    x={center.x - width / 2.0}
    y={center.y - height / 2.0}
    width={width}
    height={height}
    rx="18"
    role="button"
    tabindex="0"
    aria-label={spot_name(game.street, spot)}
    on.click={hand.press(spot)}
    on.keydown.enter={hand.press(spot)}
    on.keydown.space.prevent={hand.press(spot)}
  />
}
