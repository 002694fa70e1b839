// The pieces that are waiting to be placed, and a line about the one that's in hand.
import ../rules/building { Held }
import ../rules/pieces { Piece, all_pieces, piece_at }
import ../scene/piece_icon { PieceIcon }
import ../state/game
import ../state/hand
import ../state/playback
import ./descriptions { describe }

pub view Tray() {
  <div class="tray" role="group" aria-label="Tray">
    for piece in all_pieces.filter(it => game.summer.kit.tray.has(it)) key piece.title() {
      <TrayPiece piece={piece}/>
    }
  </div>
}

view TrayPiece(piece: Piece) {
  live left = game.summer.kit.left(game.street, piece)

  <button
    class="plain piece"
    aria-label={piece.title()}
    aria-pressed={hand.held == some(Held { piece })}
    data-tip={describe(piece)}
    disabled={@left == 0}
    on.click={hand.press_tray(piece)}
  >
    <PieceIcon piece={piece}/>
    <span>{piece.title()}</span>
    if not game.summer.is_free() { <b class="left">{@left}</b> }
  </button>
}

pub view Advice() {
  <div class="advice">
    <p role="status">
      if playback.is_harvest {
        "Each gift goes to the hungriest neighbor who hasn't had it yet. In a tie, the lowest house number gets it."
      } else if hand.held is some(held) {
        <b>"{held.piece.title()}. "</b>
        "{describe(held.piece)} "
        if held.piece.goes_on_edge() {
          "Choose a boundary for it."
        } else {
          "Choose a lawn for it."
        }
      } else if hand.inspected is some(spot) and piece_at(game.street, spot) is some(piece) {
        <b>"{piece.title()}, here to stay. "</b>
        {describe(piece)}
      } else {
        "Choose a piece from the tray, and then a place for it. The signs show what each kitchen wants."
      }
    </p>
    if hand.held?.from is not none {
      <button class="small" on.click={hand.put_back()}>"Put it back"</button>
    }
  </div>
}
