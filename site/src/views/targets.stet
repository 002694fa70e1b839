// The unseen buttons that lie over the street, and the spotlight, which has the shape of one.
// They're HTML, since a shape inside an SVG can't stop a finger from scrolling the page.
import icons { Icon }
import ../rules/pieces { Spot, piece_at }
import ../state/drag
import ../state/game
import ../state/hand
import ../state/ledger_state
import ../state/messages { Needed }
import ../state/screen
import ../words/descriptions { spot_name }

pub view Targets() {
  for lot in 0..game.street.lots.size { <Target spot={:lot(lot)}/> }

  // An edge is only offered when pressing it would do something, since it covers part of two lots.
  for i, edge in game.street.grid.edges() key i {
    if hand.has_edge_piece or hand.movable_at(:edge(edge)) is not none {
      <Target spot={:edge(edge)}/>
    }
  }
}

// On a harvested street, pressing a lot looks it up in the ledger.
pub view LedgerTargets() {
  for lot in 0..game.street.lots.size {
    <Overlay
      spot={:lot(lot)}
      class="lookup"
      aria-label={spot_name(game.street, :lot(lot))}
      aria-pressed={ledger_state.pressed_lot == lot}
      on.click={ledger_state.press_lot(lot)}
    />
  }
}

fn is_inviting(spot: Spot) -> Bool {
  held = hand.held else return false
  game.summer.kit.check_fit(held.piece, spot) catch _ { return false }
  hand.movable_at(spot) is none
}

view Target(spot: Spot) {
  <Overlay
    spot={spot}
    class.edge={spot is :edge(_)}
    class.inviting={is_inviting(spot)}
    class.aimed={drag.target == spot}
    class.movable={hand.movable_at(spot) is not none}
    class.held={hand.held?.from == spot}
    aria-label={spot_name(game.street, spot)}
    on.click={if drag.is_real_click(event) { hand.press(spot) }}
    on.pointerdown={drag.begin(hand.movable_at(spot), event)}
    on.pointermove={drag.follow(event)}
    on.pointerup={drag.drop(event)}
    on.pointercancel={drag.cancel()}
  >
    if game.summer.kit.is_fixed(spot) and piece_at(game.street, spot) is not none {
      <span class="pin"><Icon name={icons.pin}/></span>
    }
  </Overlay>
}

view Overlay(spot: Spot, children: view() = view() {}, ...button) {
  area = area_of(spot)

  <button
    class="plain target"
    style.left="{area.left}%"
    style.top="{area.top}%"
    style.width="{area.width}%"
    style.height="{area.height}%"
    ...
  >
    children()
  </button>
}

// This isn't part of a target, since an edge has none once its gate or hedge is taken away.
pub view Spotlight(spot: Spot) {
  area = area_of(spot)

  <div
    id="spotlight"
    data-keep-clear={Needed.spotlight.name}
    style.left="{area.left}%"
    style.top="{area.top}%"
    style.width="{area.width}%"
    style.height="{area.height}%"
  ></div>
}

// A spot's center and size, in hundredths of the board's width and height.
data Area { left: F64, top: F64, width: F64, height: F64 }

fn area_of(spot: Spot) -> Area {
  (center, width, height) = match spot {
    :lot(lot) => (screen.layout.center(lot), 162.0, 162.0)
    :edge(edge) if screen.layout.is_vertical(edge) => (screen.layout.middle(edge), 58.0, 116.0)
    :edge(edge) => (screen.layout.middle(edge), 116.0, 58.0)
  }

  size = screen.layout.size()
  Area {
    left: center.x / size.x * 100.0,
    top: center.y / size.y * 100.0,
    width: width / size.x * 100.0,
    height: height / size.y * 100.0,
  }
}
