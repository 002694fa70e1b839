// A summer's hint, with the buttons that ask a neighbor for one piece or for the whole answer.
import ../state/game
import ../state/moves

pub view Hint() {
  <details key={game.summer.id}>
    <summary>"Ask a neighbor for a hint"</summary>
    <p>{game.summer.hint}</p>
    <div class="offers">
      if not game.summer.is_free() {
        <button
          class="small"
          on.click={moves.ask_for_piece(is_by_keyboard: event.click_count == 0)}
        >
          "Place one piece for me"
        </button>
      }
      <button class="small" on.click={moves.show_answer()}>
        if game.summer.is_free() { "Show me an example" } else { "Show me an answer" }
      </button>
    </div>
  </details>
}
