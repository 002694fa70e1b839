// The controls along the bottom of the page, for building or for watching the harvest.
import icons { Icon }
import ../state/game
import ../state/messages { Needed }
import ../state/moves
import ../state/playback
import ./tray { Advice, Tray }

pub view Bench() {
  <div class="bench" data-keep-clear={Needed.bench.name}>
    if playback.is_harvest { <Player/> } else { <Tray/> }
    // One button does both jobs, so that it keeps the focus.
    <button
      class="main-action"
      class.primary={not playback.is_harvest and game.chore is none}
      on.click={if event.click_count <= 1 { moves.toggle_harvest() }}
    >
      if playback.is_harvest { "Rearrange" } else { "Harvest!" }
    </button>
  </div>
  <Advice/>
}

view Player() {
  live action_name = if playback.is_playing {
    "Pause"
  } else if playback.is_finished {
    "Watch again"
  } else {
    "Play"
  }

  <div class="player">
    <button
      class="icon"
      aria-label={@action_name}
      data-tip={@action_name}
      on.click={playback.toggle_pause()}
    >
      <Icon name={if playback.is_playing { icons.pause } else { icons.play }}/>
    </button>
    <div class="calendar">
      <input
        type="range"
        aria-label="Time of summer"
        min="0"
        max={playback.length}
        value={playback.beat}
        on.input={playback.wind_to(value)}
      />
      <div aria-hidden="true">
        for month in ["June", "July", "August", "September"] { <span>{month}</span> }
      </div>
    </div>
  </div>
  <button aria-pressed={playback.is_hurried} on.click={playback.toggle_hurry()}>
    <Icon name={icons.rabbit}/>"Hurry"
  </button>
  <button on.click={playback.finish()}>"Results"</button>
}
