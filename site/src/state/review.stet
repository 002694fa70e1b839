// The ledger of the last harvest, and the player's place in it. None of this is saved.
import ../rules/ledger { Ledger }
import ./game

pub var ledger: Ledger? = none

// The lot that has been pressed, if only its rows are shown.
pub var pressed_lot: Int? = none

pub live is_outdated = @ledger is some(kept) and kept.street != game.street

// A harvest that's watched again ends again, and the player keeps their place.
pub fn open() {
  if @ledger is none { @ledger = Ledger(game.street) }
}

pub fn discard() {
  @ledger = none
  show_all()
}

pub fn press_lot(lot: Int) { @pressed_lot = if @pressed_lot == lot { none } else { lot } }

pub fn show_all() { @pressed_lot = none }
