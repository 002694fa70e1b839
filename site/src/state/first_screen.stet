// A summer opens on its story and its goals, however the player came to it.
import browser
import ./game
import ./messages

task open_at_top {
  restart on game.summer.id

  // Another tab may have moved on to another summer, so a reload begins at the top too.
  window.history.scroll_restoration = :manual
  Window.scroll("html", 0, 0)
  Window.scroll("notes", 0, 0)
  messages.make_way_for_summer()
}
