// The summer that's being played, and its street.
import extra/undo { History }
import ../rules/almanac { summer_after }
import ../rules/street { Street }
import ../rules/summer { Summer }
import ./progress

pub var summer = progress.last_summer()
pub var street = progress.last_street(progress.last_summer())
pub var history = History<Street>.new()

pub live next_summer = summer_after(@summer)
pub live chore = @summer.chore(@street)

pub fn open(chosen: Summer) {
  if chosen.id == @summer.id { return }
  @summer = chosen
  @street = progress.last_street(chosen)
  @history.clear()
  progress.save_summer(chosen)
}

// Shows a street without saving it over the player's own.
pub fn preview(other: Street) {
  if other == @street { return }
  @history.record(@street)
  @street = other
}

pub fn rebuild(changed: Street) {
  if changed == @street { return }
  preview(changed)
  progress.save_street(@summer, @street)
}

pub fn step_back() {
  if @history.undo(edit @street) { progress.save_street(@summer, @street) }
}

pub fn step_forward() {
  if @history.redo(edit @street) { progress.save_street(@summer, @street) }
}
