// One vegetable's trip, stop by stop.
import icons { Icon }
import ../rules/harvest { Fate, Trip }
import ../rules/ledger { Ledger }
import ../rules/reasons { Deed, Reason, deed_at, neighbors_at }
import ../rules/street { address }
import ../rules/verdict { Verdict }
import ../scene/trail { stop_letter }
import ../state/ledger_state { Choice }
import ../words/descriptions { spot_name }

pub view Explanation(ledger: Ledger, choice: Choice) {
  (trip, count, turn) = (choice.row.trip, choice.row.turns.size, choice.turn())

  <div class="explanation">
    <div class="stepper">
      <p role="status">
        <b>"{trip.bed.crop.title} {choice.place + 1} of {count} "</b>
        <span>"Turn {turn + 1} in the picking"</span>
      </p>
      if count > 1 {
        <button class="icon" aria-label="Previous vegetable" on.click={ledger_state.step(-1)}>
          <Icon name={icons.chevron_left}/>
        </button>
        <button class="icon" aria-label="Next vegetable" on.click={ledger_state.step(1)}>
          <Icon name={icons.chevron_right}/>
        </button>
      }
    </div>
    if ledger_state.verdict is some(verdict) { <VerdictNote trip={trip} verdict={verdict}/> }
    <ol aria-label="Its stops">
      for stop in 0..trip.stops.size { <Stop ledger={ledger} turn={turn} stop={stop}/> }
    </ol>
  </div>
}

view VerdictNote(trip: Trip, verdict: Verdict) {
  crop = trip.bed.crop.many

  <p class="verdict">
    match verdict {
      :no_room => {
        <b>"No room. "</b>
        "When the summer ended, no home had room for {crop}."
      }
      :last_chance(stop, rescue) => {
        <b>"Last chance: {address(trip.stops[stop])}. "</b>
        "There was room at {address(rescue.home)}, {rescue.gifts.with_noun("gift", "gifts")} away."
      }
      :no_way(homes) => {
        <b>"No way. "</b>
        "There was room at {homes.map(address).join(", ")}, but no gifts could have taken it there."
      }
    }
  </p>
}

// Each takes the focus, so that Tab can read down a trip that's longer than the ledger is high.
view Stop(ledger: Ledger, turn: Int, stop: Int) {
  live deed = deed_at(ledger, turn, stop)
  live neighbors = neighbors_at(ledger, turn, stop)

  trip = ledger.trips[turn]

  <li class="stop" tabindex="0">
    <i>"{stop_letter(stop)} "</i>
    <div>
      <b class="holder">"{spot_name(ledger.street, :lot(trip.stops[stop]))} "</b>
      if @deed is not :kept(_) and not @neighbors.is_empty() {
        <ul>
          for neighbor in @neighbors key neighbor.home {
            <li class.taker={trip.stops.get(stop + 1) == neighbor.home}>
              "{address(neighbor.home)} "
              if neighbor.wanted is some(wanted) { "wanted {wanted}. " } else { "already had it. " }
            </li>
          }
        </ul>
      }
      <p>{wording(@deed, trip.fate, has_neighbors: not @neighbors.is_empty())}</p>
    </div>
  </li>
}

fn wording(deed: Deed, fate: Fate, has_neighbors: Bool) -> Text {
  verb = if fate == :preserved { "Preserved" } else { "Ate" }
  match deed {
    :gave(taker, reason) => "Gave it to {address(taker)}, {because(reason)}."
    :kept(0) => "{verb} it, and had no room left."
    :kept(room) => "{verb} it, and had room for {room} more."
    :composted if has_neighbors => "Composted it, since every neighbor had had it."
    :composted => "Composted it, since there were no neighbors."
  }
}

table because(reason: Reason) -> Str {
  :only_one_left => "the only one left"
  :hungriest     => "the hungriest"
  :tie           => "the lowest number in a tie"
}
