// The dialog that gives the rules, the pieces and the keys.
import widgets/dialog
import widgets/shortcuts
import ../rules/pieces { all_pieces }
import ../scene/piece_icon { PieceIcon }
import ../state/keys
import ../state/messages { Needed }
import ../words/descriptions { describe }

pub view HowToPlay(on.close) {
  <dialog.Dialog class="how-to-play" aria-label="How to play" on.close={on.close()}>
    <h2 tabindex="-1" autofocus>"How to play"</h2>
    <p>
      "Arrange the street so that every vegetable finds a kitchen, and then press Harvest. "
      "Whatever has a pin beside it was here first, and stays."
    </p>
    <h3>"The etiquette of the fence"</h3>
    <ol>
      <li>"People keep what they have an appetite for, and give the rest away."</li>
      <li>
        "A gift goes to the neighbor with the greatest unmet appetite for it. In a tie, even at no "
        "appetite at all, it goes to the lowest house number."
      </li>
      <li>
        "Nobody gives a vegetable to a household that has already had it. With nobody left to try, "
        "it's composted."
      </li>
      <li>
        "Two homes are neighbors if there's at most one fence between them. Gates don't count, and "
        "hedges and the lane can't be reached across. Stepping stones show who's a neighbor, and a "
        "blue hose shows who picks a plot."
      </li>
      <li>"A zucchini grows each time it changes hands, but still counts as one."</li>
    </ol>
    <h3>"Who's who"</h3>
    <ul class="cast">
      for piece in all_pieces key piece.title() {
        <li><PieceIcon piece={piece}/><p><b>"{piece.title()}. "</b>{describe(piece)}</p></li>
      }
    </ul>
    <h3>"Keys"</h3>
    <shortcuts.Sheet commands={keys.commands}/>
    <footer data-keep-clear={Needed.dialog_buttons.name}>
      <button class="primary" on.click={on.close()}>"Got it"</button>
    </footer>
  </dialog.Dialog>
}
