// Undo, Redo and Clear.
import test_tabs { css, open_tab, wait }
import ./helpers { is_within, open_summer, place, window_box }

with test_tabs

test "undo and redo step through the changes, but never into another summer" {
  tab = open_tab("/")
  place(tab, "Pickler", 1)
  tab.click("Clear")
  expect tab.is_visible("No. 1, lawn")
  tab.press("ctrl+z")
  expect tab.is_visible("No. 1, pickler")
  tab.click("Redo")
  expect tab.is_visible("No. 1, lawn")
  tab.click("Undo")
  tab.click("Good Hedges")
  expect tab.is_disabled("Undo") and tab.is_disabled("Redo")
  tab.click("Over the Fence")
  expect tab.is_visible("No. 1, pickler")
}

test "undo lets go of a piece that it takes off the street" {
  tab = open_tab("/")
  place(tab, "Pickler", 1)
  tab.click("No. 1, pickler")
  tab.click("Undo")
  tab.click("No. 4, lawn")
  expect tab.texts(css(".left")) == ["1", "1"]
}

test "Clear doesn't ask, but says for a moment that Undo brings the street back" {
  tab = open_tab("/")
  place(tab, "Large family", 4)
  tab.click("Clear")
  expect tab.count(css("dialog")) == 0 and tab.is_visible("No. 4, lawn")
  expect tab.has_text(css(".toast"), "Street cleared. Undo brings it back.")
  wait(6s)
  expect tab.count(css(".toast")) == 0
  tab.click("Undo")
  expect tab.is_visible("No. 4, large family")
}

test "the message after Clear doesn't cover the tray" {
  (width, height) = each((320, 568), (640, 720), (900, 700))
  tab = open_summer("Your Own Street", window: (width, height))
  tab.click("Clear")
  message = tab.bounding_box(css(".toast"))
  expect is_within(message, window_box(width, height))
  expect not message.overlaps(tab.bounding_box(css(".tray")))
}
