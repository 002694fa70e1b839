import widgets/tooltips
import ./gazette/gazette { Gazette }
import ./ledger/panel { LedgerPanel }
import ./state/first_screen  // Importing it starts its task.
import ./state/keys
import ./state/ledger_state
import ./state/playback
import ./state/sharing { BrowserCopier, Copier }
import ./views/bench { Bench }
import ./views/board { Board }
import ./views/masthead { Masthead }
import ./views/messages { MessageList }
import ./views/notebook { Notebook }
import ./views/tray { DraggedPiece }

with Copier = BrowserCopier {}

view Page() {
  <main
    class="light"
    class.with-ledger={ledger_state.ledger is not none}
    on.keydown={keys.press(event)}
  >
    <Masthead/>
    <Notebook/>
    <Bench/>
    <Board/>
    if ledger_state.ledger is some(ledger) { <LedgerPanel ledger={ledger}/> }
    if playback.shows_gazette { <Gazette/> }
    <DraggedPiece/>
    <MessageList/>
    <tooltips.Tooltips/>
  </main>
}
