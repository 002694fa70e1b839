// The ledger of the last harvest, and the player's place in it. None of this is saved.
import ../rules/ledger { Ledger, Row }
import ../rules/verdict { verdict_on }
import ./game

// A row, and which of its vegetables is being explained.
pub data Choice { row: Row, place: Int = 0 }

pub fn Choice.turn(self) -> Int { @row.turns[@place] }

pub var ledger: Ledger? = none
pub var choice: Choice? = none

// The lot that has been pressed, if only its rows are shown.
pub var pressed_lot: Int? = none

pub live rows: List<Row> = match (@ledger, @pressed_lot) {
  (some(kept), some(lot)) => kept.rows_at(lot)
  (some(kept), none) => kept.rows
  (none, _) => []
}

pub live verdict = if @ledger is some(kept) and @choice is some(chosen) {
  verdict_on(kept, chosen.turn())
} else {
  none
}

pub live is_outdated = @ledger is some(kept) and kept.street != game.street

// The route that's drawn is always that of a row that can be seen.
tested claim if @choice is some(chosen) { @rows.has(chosen.row) }

// A harvest that's watched again ends again, and the player keeps their place.
pub fn open() {
  if @ledger is none { @ledger = Ledger(game.street) }
}

pub fn discard() {
  @ledger = none
  @choice = none
  show_all()
}

pub fn press_row(row: Row) {
  @choice = if @choice?.row == row { none } else { Choice { row } }
}

// After a row's last vegetable comes its first again.
pub fn step(by: Int) {
  if edit @choice is some(chosen) {
    chosen.place = (chosen.place + by).floor_mod(chosen.row.turns.size)
  }
}

pub fn press_lot(lot: Int) {
  @pressed_lot = if @pressed_lot == lot { none } else { lot }
  if @choice is some(chosen) and not @rows.has(chosen.row) { @choice = none }
}

pub fn show_all() { @pressed_lot = none }
