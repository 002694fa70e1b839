// The things that a player does which touch more than one part of the state.
import ../rules/nudge { spot_to_nudge }
import ../rules/street { Street }
import ../rules/summer { Summer }
import ../words/descriptions { describe_chore, describe_nudge }
import ./drag
import ./game
import ./hand
import ./ledger_state
import ./messages
import ./playback
import ./screen
import ./spotlight

// Nothing that refers to the street may outlast a change to it. The ledger has its own copy.
fn tidy_up() {
  let_go()
  playback.stop()
  spotlight.turn_off()
}

pub fn let_go() {
  drag.cancel()
  hand.let_go()
}

pub fn put_back() {
  // In mid-drag, this is a drop off the street, which also says what was taken away.
  if drag.pointer is not none { return drag.end_at(none) }

  // A press that hasn't moved yet mustn't go on to become a drag.
  drag.cancel()
  hand.put_back()
}

pub fn open(summer: Summer) {
  tidy_up()
  if summer.id != game.summer.id { ledger_state.discard() }
  game.open(summer)
}

pub fn visit(summer: Summer, street: Street) {
  open(summer)
  game.preview(street)
}

// Another tab has saved something.
pub fn catch_up() {
  (shown, was_players) = (game.street, game.current.is_players())
  game.catch_up()
  if game.street != shown { return tidy_up() }

  // The other tab may have built the very street that has been harvested here.
  if game.current.is_players() and not was_players { playback.award_ribbons() }
}

pub fn toggle_harvest() {
  if playback.is_harvest { return playback.stop() }
  if game.chore is some(chore) { return messages.warn(describe_chore(chore)) }
  tidy_up()
  ledger_state.discard()
  playback.start()
  Window.scroll_into_view("board")
}

pub fn go_to_ledger() {
  playback.close_gazette()
  Window.focus("ledger-title")
  Window.scroll_into_view("ledger")
}

pub fn undo() {
  tidy_up()
  game.step_back()
}

pub fn redo() {
  tidy_up()
  game.step_forward()
}

pub fn clear() {
  tidy_up()
  game.rebuild(game.current.cleared())
  messages.notify("Street cleared. Undo brings it back.")
}

// A press that changes nothing doesn't end a harvest either.
pub fn ask_for_piece(is_by_keyboard: Bool) {
  spot = spot_to_nudge(game.summer, game.street)
    else return messages.announce("This is already the neighbor's answer.")
  messages.announce(describe_nudge(game.summer, game.street, spot))
  tidy_up()
  game.rebuild(game.current.nudged())

  // In a wide window, the button has to stay under the mouse.
  spotlight.shine_on(spot, is_by_keyboard or screen.is_narrow())
}

pub fn show_answer() {
  tidy_up()
  game.preview(game.summer.answer)
}

pub fn switch_street() {
  tidy_up()
  game.switch_street()
}
