// The harvest as it's watched. All that's shown follows from the clock, so it can be wound to any
// moment.
import ../rules/harvest { Neighborhood, harvest_of }
import ../rules/schedule { begun_by, last_beat, over_by, schedule }
import ./game
import ./ledger_state
import ./progress

const milliseconds_per_beat = 850.0
const hurry = 3.0

pub var is_harvest = false
pub var is_playing = false
pub var is_hurried = false
pub var shows_gazette = false

// In beats.
pub var clock = 0.0

pub live trips = if @is_harvest { harvest_of(game.street) } else { [] }
pub live showings = schedule(Neighborhood(game.street), @trips)
pub live length = last_beat(@showings)
pub live beat = @clock.floor().to_int_clamped(0, @length)
pub live begun = begun_by(@showings, @beat)
pub live over = over_by(@showings, @beat)
pub live is_finished = @is_harvest and @beat == @length

// Otherwise a ribbon could be won with a surplus still in the tray.
tested claim if @is_harvest { game.chore is none }

// The trips that are shown in the end are all of this street's.
tested claim if @is_finished { @over == harvest_of(game.street) }

// Once a harvest of the player's own street is over, they have its ribbons.
tested claim if @is_finished and game.current.is_players() {
  progress.ribbons(game.summer) >= game.summer.ribbons(@trips)
}

// A harvest that's over has a ledger, and no harvest is shown beside another's.
tested claim if @is_finished { ledger_state.ledger?.trips == @trips }
tested claim if @is_harvest { not ledger_state.is_outdated }

// While the player builds, all the rows show.
tested claim if not @is_harvest { ledger_state.pressed_lot is none }

pub fn start() {
  @is_harvest = true
  @is_playing = true
  @clock = 0.0
}

pub fn stop() {
  @is_harvest = false
  @shows_gazette = false
  @is_playing = false
  ledger_state.show_all()
}

pub fn toggle_pause() {
  if @is_finished { start() } else { @is_playing = not @is_playing }
}

pub fn toggle_hurry() { @is_hurried = not @is_hurried }

pub fn wind_to(chosen: Int) {
  @is_playing = false
  @clock = F64(chosen)
  award_ribbons()
  if @is_finished { ledger_state.open() }
}

pub fn award_ribbons() {
  if @is_finished { progress.award(game.current, @trips) }
}

pub fn finish() {
  wind_to(@length)
  @shows_gazette = true
}

pub fn close_gazette() { @shows_gazette = false }

task run_clock {
  run while @is_playing

  var last_frame = await Window.next_frame()
  while not @is_finished {
    now = await Window.next_frame()

    // A hidden tab gets no frames, and shouldn't miss the harvest.
    beats = min(now - last_frame, 250.0) / milliseconds_per_beat
    last_frame = now
    @clock += if @is_hurried { beats * hurry } else { beats }
  }

  finish()
}
