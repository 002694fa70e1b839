// How the street is laid out in this window.
import browser
import ../scene/layout { Layout }
import ./game
import ./messages

fn is_narrow() -> Bool {
  (width, height) = Window.size()
  width < 700 and width < height
}

var is_upright = is_narrow()

pub live layout = Layout { grid: game.street.grid, is_upright: @is_upright }

task follow_window {
  loop {
    await Window.wait_for(["resize"])
    @is_upright = is_narrow()
  }
}

// A summer opens on its story and its goals, however the player came to it.
task open_at_top {
  restart on game.summer.id

  // Another tab may have moved on to another summer, so a reload begins at the top too.
  window.history.scroll_restoration = :manual
  Window.scroll("html", 0, 0)
  Window.scroll("notes", 0, 0)
  messages.make_way_for_summer()
}
