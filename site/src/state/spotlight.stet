// The spot that a neighbor has just changed, which is in the spotlight for a moment.
import ../rules/pieces { Spot }

pub var spot: Spot? = none

pub action shine_on(changed: Spot, may_scroll: Bool) {
  restart if running

  @spot = changed
  if may_scroll { Window.scroll_into_view("spotlight") }
  await sleep(3s)
  turn_off()
}

pub fn turn_off() { @spot = none }
