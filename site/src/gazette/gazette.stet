// The newspaper that comes at the end of a summer.
import icons { Icon }
import widgets/dialog
import ../rules/harvest { Trip }
import ../rules/summary { most_regifted }
import ../scene/trail { stop_letter }
import ../state/game
import ../state/messages { Needed }
import ../state/moves
import ../state/playback
import ../state/screen
import ../state/sharing
import ../views/scores { GoalList, TallyRow }
import ./map { TripMap }
import ./story { compost_notice, diary, headline, subheading }

pub view Gazette() {
  <dialog.Dialog
    class="gazette"
    aria-label="The Over-the-Fence Gazette"
    on.close={playback.close_gazette()}
  >
    <header>
      <p>"The Over-the-Fence Gazette"</p>
      <button class="icon ghost" aria-label="Close" on.click={playback.close_gazette()}>
        <Icon name={icons.x}/>
      </button>
    </header>
    if most_regifted(playback.trips) is some(trip) {
      <LeadStory trip={trip}/>
    } else {
      <hgroup>
        <h2>"Nothing Crosses a Single Fence"</h2>
        <p>"Nobody had a neighbor to give to. Move the homes together, or add a gate."</p>
      </hgroup>
    }
    <div class="scores">
      <TallyRow trips={playback.trips}/>
      <GoalList draft={game.current} trips={playback.trips}/>
      if compost_notice(playback.trips) is some(notice) {
        <p class="obituaries"><b>"Obituaries: "</b>{notice}</p>
      }
    </div>
    <Choices/>
  </dialog.Dialog>
}

view LeadStory(trip: Trip) {
  <hgroup><h2>{headline(trip)}</h2><p>{subheading(trip)}</p></hgroup>
  <div class="lead">
    <figure><TripMap layout={screen.layout} street={game.street} trip={trip}/></figure>
    <ol class="diary" aria-label="Its stops" tabindex="0">
      for i, entry in diary(game.street, trip) key i {
        <li><i>"{stop_letter(i)} "</i><p><b>"{entry.who} "</b>{entry.what}</p></li>
      }
    </ol>
  </div>
}

view Choices() {
  live has_ribbon = game.current.is_players() and game.summer.ribbons(playback.trips) > 0

  <footer data-keep-clear={Needed.dialog_buttons.name}>
    <button class="ghost" on.click={sharing.copy_link()}>"Copy link"</button>
    <button on.click={moves.go_to_ledger()}>"Read the ledger"</button>
    <button class.primary={not @has_ribbon} on.click={playback.stop()}>"Try another way"</button>
    if game.next_summer is some(next) {
      <button class.primary={@has_ribbon} on.click={moves.open(next)}>"Next summer"</button>
    }
  </footer>
}
