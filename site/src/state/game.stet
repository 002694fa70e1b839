// The summer that's being played, and its street.
import extra/undo { History }
import ../rules/almanac { summer_after }
import ../rules/draft { Draft }
import ../rules/street { Street }
import ../rules/summer { Summer }
import ./progress

pub var current = progress.last_draft(progress.last_summer())
pub var history = History<Draft>.new()

pub live summer = @current.summer
pub live street = @current.street
pub live next_summer = summer_after(@summer)
pub live chore = @summer.chore(@street)

// A tab builds on the street that's saved, or its next move would erase another tab's work.
tested claim @current.saves_same_as(progress.last_draft(@summer))

pub fn open(chosen: Summer) {
  if chosen.id == @summer.id { return }
  @current = progress.last_draft(chosen)
  @history.clear()
  progress.save_summer(chosen)
}

// Takes up what another tab has built this summer. A friend's street stays on show.
pub fn catch_up() {
  latest = progress.last_draft(@summer)
  if @current.saves_same_as(latest) { return }
  stale = replace(edit @current, latest)

  // Undo would otherwise erase the other tab's work.
  @history.clear()
  if stale.street != stale.own { preview(stale.street) }
}

// Shows a street without saving it over the player's own.
pub fn preview(other: Street) {
  if other == @street { return }
  @history.record(@current)
  @current = @current.showing(other)
}

pub fn rebuild(changed: Draft) {
  if changed.street != @street { step_to(changed) }
}

pub fn switch_street() { step_to(@current.switched()) }

fn step_to(changed: Draft) {
  @history.record(@current)
  @current = changed
  progress.save_draft(@current)
}

pub fn step_back() {
  if @history.undo(edit @current) { progress.save_draft(@current) }
}

pub fn step_forward() {
  if @history.redo(edit @current) { progress.save_draft(@current) }
}
