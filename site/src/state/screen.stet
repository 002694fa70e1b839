// The shape of this window, and how the street is laid out in it.
import ../scene/layout { Layout }
import ./game

// A narrow window has the page in one column. The style sheets ask by this same query.
pub fn is_narrow() -> Bool { Window.matches_media("(max-width: 899px)") }

// Here the street runs down the page.
fn is_upright_phone() -> Bool {
  (width, height) = Window.size()
  width < 700 and width < height
}

var is_upright = is_upright_phone()

pub live layout = Layout { grid: game.street.grid, is_upright: @is_upright }

task follow_window {
  loop {
    await Window.wait_for(["resize"])
    @is_upright = is_upright_phone()
  }
}
