// Links to a street, for showing a friend.
import browser
import ../rules/share_code
import ./game
import ./messages
import ./moves

// The clipboard has a port of its own, so that a test can refuse it.
pub port Copier {
  copy_text(text: Str) within forever -> copied | refused
}

pub data BrowserCopier {}

pub BrowserCopier is Copier {
  fn copy_text(self, text: Str) -> Copier.copy_text {
    if await Clipboard.write(text) { :copied } else { :refused }
  }
}

pub action copy_link() {
  skip if running

  link = "{window.location.origin}/#{share_code.write(game.summer, game.street)}"
  if await Copier.copy_text(link) is :copied {
    messages.announce("Link copied. Pass it over the fence.")
  } else {
    messages.offer_link(link)
  }
}

// The router isn't used, since it would scroll the new street's page to where the last one was.
task follow_links {
  loop {
    open_link()
    await Window.wait_for(["hashchange"])
  }
}

fn open_link() {
  code = (Window.address().cut('#').1 else "").percent_decode_lenient().utf8_lossy()
  if code.is_empty() { return }
  if share_code.parse(code) is some((summer, street)) {
    moves.visit(summer, street)
    messages.announce("Somebody has passed you a street. Press Harvest to see how it does.")
  } else {
    messages.warn("That link doesn't lead to a street.")
  }

  // Otherwise a reload would bring the shared street back, over any changes to it.
  Nav.replace("/")
}
