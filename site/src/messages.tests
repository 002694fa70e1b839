// Which messages stack up, which replace one another, and how they're dismissed. What each one has
// to keep clear of is tested with the subject that it's about.
import test_tabs { css, wait }
import ./helpers {
  click_in_place, expect_clear_messages, messages, nudge_button, open_hint, open_summer,
}

with test_tabs

test "one × leaves none of the neighbor's messages" {
  tab = open_summer("The Great Glut")
  open_hint(tab)
  for _ in 0..3 {
    tab.click(nudge_button)
    wait(500ms)
  }

  expect messages(tab) == ["A neighbor put the baker at No. 9."]
  tab.click("Dismiss")
  expect messages(tab).is_empty()
}

test "older messages make way if there's no room for them beside the neighbor's" {
  set_time_limit(120s)
  tab = open_summer("The Great Glut", window: (320, 568))
  open_hint(tab)
  for _ in 0..13 {
    if tab.count(css(".tray .piece:enabled")) > 2 {
      for _ in 0..5 { tab.press_in("Harvest!", "enter") }
    }

    tab.press_in(nudge_button, "enter")
    expect messages(tab)[0].starts_with("A neighbor put")
    expect_clear_messages(tab, 320, 568)
  }
}

test "a lot can be pressed while the neighbor's message lies over it" {
  tab = open_summer("The Great Glut", window: (1200, 720))
  open_hint(tab)

  // The warning that this leaves lifts the message onto the street.
  tab.click("Harvest!")
  tab.click(nudge_button)
  tab.click("Pickler")

  // The pointer goes by pixels, since a test would scroll a covered button clear.
  (message, lot) = (tab.bounding_boxes(css(".toast"))[0], tab.bounding_box("No. 22, lawn"))
  expect message.overlaps(lot)
  tab.point_at("No. 22, lawn", message.x + 10.0 - lot.x, message.y + 5.0 - lot.y)
  click_in_place(tab)
  expect tab.is_visible("No. 22, pickler")
  expect tab.is_visible("A neighbor put the large family at No. 3.")
}

test "your message replaces the neighbor's, and the next replaces yours" {
  set_time_limit(120s)
  tab = open_summer("Good Hedges")
  open_hint(tab)
  for _ in 0..2 { tab.click(nudge_button) }
  tab.drag("No. 4 to No. 5, hedge", css("h1"))
  tab.hover("No. 4 to No. 9, hedge")
  tab.pointer_down()
  tab.point_at(css("#board > svg"), 100.0, 100.0)
  tab.press("backspace")
  tab.pointer_up()
  expect messages(tab) == ["You took away the hedge between No. 4 and No. 9."]
}
