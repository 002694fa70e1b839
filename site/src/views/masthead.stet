// The page's title, and the row of summers to choose from.
import ../rules/almanac { summers }
import ../scene/vegetables { CropIcon }
import ../state/game
import ../state/moves

pub view Masthead() {
  <header>
    <h1><CropIcon crop={:zucchini}/>"Too Many Zucchini"</h1>
    <nav aria-label="Summers">
      for i, summer in summers {
        <button
          class="plain"
          aria-label={summer.title}
          data-tip={summer.title}
          aria-current={if summer.id == game.summer.id { "step" }}
          on.click={moves.open(summer)}
        >
          if summer.is_free() { "Free" } else { "{i + 1}" }
        </button>
      }
    </nav>
  </header>
}
