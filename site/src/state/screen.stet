// How the street is laid out in this window.
import ../scene/layout { Layout }
import ./game

fn is_narrow() -> Bool {
  (width, height) = Window.size()
  width < 700 and width < height
}

var is_upright = is_narrow()

pub live layout = Layout { grid: game.street.grid, is_upright: @is_upright }

task follow_window {
  loop {
    await Window.wait_for(["resize"])
    @is_upright = is_narrow()
  }
}
