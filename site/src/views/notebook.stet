// The column beside the street, with the summer's story, its goals, its crops and its hint.
import ../rules/beds { beds_of }
import ../rules/households { Crop, appetite }
import ../scene/vegetables { CropIcon }
import ../state/game
import ../state/ledger_state
import ../state/messages { Needed }
import ../state/moves
import ../state/playback
import ./hint { Hint }
import ./scores { GoalList, TallyRow }

pub view Notebook() {
  <aside class.beside-ledger={ledger_state.ledger is not none}>
    <Notes/>
    <section class="hint" data-keep-clear={Needed.hint.name}><Hint/></section>
  </aside>
}

view Notes() {
  <div id="notes" class="notes">
    <section class="story">
      <h2>{game.summer.title}</h2>
      <p>{game.summer.story}</p>
      if not game.current.set_aside.is_empty() {
        <button class="small" on.click={moves.switch_street()}>"Switch to my other street"</button>
      }
    </section>
    if not game.summer.is_free() {
      <section class="aims">
        <GoalList
          draft={game.current}
          trips={if playback.is_finished { playback.trips } else { none }}
        />
      </section>
    }
    <section class="figures">
      if playback.is_harvest {
        <h3>"{playback.over.size} of {playback.trips.size} vegetables accounted for"</h3>
        <TallyRow trips={playback.over}/>
      } else {
        <Forecast/>
      }
    </section>
  </div>
}

view Forecast() {
  live beds = beds_of(game.street)
  live households = game.street.homes().filter_map(home => game.street.household(home))

  <h3>"On the street so far"</h3>
  <ul class="forecast">
    for crop in Crop.all {
      growing = @beds.filter(bed => bed.crop == crop).sum(bed => bed.yield)
      wanted = @households.sum(household => appetite(household, crop))
      <li class.glut={growing > wanted}>
        <CropIcon crop={crop}/>
        <b>"{crop.counted(growing)} "</b>
        <span>"room for {wanted}"</span>
      </li>
    }
  </ul>
}
