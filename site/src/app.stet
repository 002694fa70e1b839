import widgets/toasts
import widgets/tooltips
import ./gazette/gazette { Gazette }
import ./state/keys
import ./state/playback
import ./views/bench { Bench }
import ./views/board { Board }
import ./views/masthead { Masthead }
import ./views/notebook { Notebook }
import ./views/tray { DraggedPiece }

view Page() {
  <main class="light" on.keydown={keys.press(event)}>
    <Masthead/>
    <Notebook/>
    <Bench/>
    <Board/>
    if playback.shows_gazette { <Gazette/> }
    <DraggedPiece/>
    <toasts.ToastList/>
    <tooltips.Tooltips/>
  </main>
}
