// The page's title, and the row of summers to choose from.
import icons { Icon }
import ../rules/almanac { summers }
import ../scene/vegetables { CropIcon }
import ../state/game
import ../state/moves
import ../state/progress
import ./how_to_play { HowToPlay }

pub view Masthead() {
  <header>
    <h1><CropIcon crop={:zucchini}/>"Too Many Zucchini"</h1>
    <Tools/>
    <nav aria-label="Summers">
      for i, summer in summers {
        <button
          class="plain"
          aria-label={summer.title}
          data-tip={
            if summer.is_free() {
              summer.title
            } else {
              "{summer.title}: {progress.ribbons(summer)} of {summer.goals.size} ribbons"
            }
          }
          aria-current={if summer.id == game.summer.id { "step" }}
          on.click={moves.open(summer)}
        >
          if summer.is_free() {
            "Free"
          } else {
            "{i + 1}"
            <span class="pips">
              for pip in 0..summer.goals.size {
                <i class.earned={pip < progress.ribbons(summer)}></i>
              }
            </span>
          }
        </button>
      }
    </nav>
  </header>
}

view Tools() {
  var shows_rules = false

  <div class="tools">
    <Tool label="Undo" disabled={not game.history.can_undo()} on.click={moves.undo()}>
      <Icon name={icons.undo_2}/>
    </Tool>
    <Tool label="Redo" disabled={not game.history.can_redo()} on.click={moves.redo()}>
      <Icon name={icons.redo_2}/>
    </Tool>
    <Tool label="Clear" disabled={game.street == game.summer.kit.bare} on.click={moves.clear()}>
      <Icon name={icons.shovel}/>
    </Tool>
    <Tool label="How to play" on.click={@shows_rules = true}><Icon name={icons.book_open}/></Tool>
  </div>
  if @shows_rules { <HowToPlay on.close={@shows_rules = false}/> }
}

view Tool(label: Str, children: view(), ...button) {
  <button class="ghost" aria-label={label} data-tip={label} ...>
    children()<span>{label}</span>
  </button>
}
