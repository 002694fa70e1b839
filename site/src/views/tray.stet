// The pieces that are waiting to be placed, and a line about the one that's in hand.
import ../rules/building { Held }
import ../rules/pieces { Piece, all_pieces, piece_at }
import ../scene/piece_icon { PieceIcon }
import ../state/drag
import ../state/game
import ../state/hand
import ../state/moves
import ../state/playback
import ../words/descriptions { describe }

pub view Tray() {
  <div class="tray" role="group" aria-label="Tray">
    for piece in all_pieces.filter(it => game.summer.kit.tray.has(it)) key piece.title() {
      <TrayPiece piece={piece}/>
    }
  </div>
}

view TrayPiece(piece: Piece) {
  live left = game.summer.kit.left(game.street, piece)

  <button
    class="plain piece"
    aria-label={piece.title()}
    aria-pressed={hand.held == some(Held { piece })}
    data-tip={describe(piece)}
    disabled={@left == 0}
    on.click={if drag.is_real_click(event) { hand.press_tray(piece) }}
    on.pointerdown={if @left > 0 { drag.begin(Held { piece }, event) }}
    on.pointermove={drag.follow(event)}
    on.pointerup={drag.drop(event)}
    on.pointercancel={drag.cancel()}
  >
    <PieceIcon piece={piece}/>
    <span>{piece.title()}</span>
    if not game.summer.is_free() { <b class="left">{@left}</b> }
  </button>
}

pub view Advice() {
  <div class="advice">
    <p role="status">
      if playback.is_harvest {
        "Each gift goes to the hungriest neighbor who hasn't had it yet. In a tie, the lowest house number gets it."
      } else if hand.held is some(held) {
        <b>"{held.piece.title()}. "</b>
        "{describe(held.piece)} "
        if held.piece.goes_on_edge() {
          "Choose a boundary for it."
        } else {
          "Choose a lawn for it."
        }
      } else if hand.inspected is some(spot) and piece_at(game.street, spot) is some(piece) {
        <b>"{piece.title()}, here to stay. "</b>
        {describe(piece)}
      } else if game.chore is none and game.street != game.summer.kit.bare {
        "Press Harvest when you're ready. To take a piece away, drag it off the street."
      } else {
        "Drag a piece onto the street, or choose it and then its place. The signs show what each kitchen wants."
      }
    </p>
    if hand.held?.from is not none {
      <button class="small" on.click={moves.put_back()}>"Put it back"</button>
    }
  </div>
}

pub view DraggedPiece() {
  if drag.pointer is some(at) and hand.held is some(held) {
    <div class="dragged" style.left="{at.x}px" style.top="{at.y}px">
      <PieceIcon piece={held.piece}/>
    </div>
  }
}
