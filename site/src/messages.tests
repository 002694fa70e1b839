// Which messages stack up, which replace one another, and how they're dismissed. What each one has
// to keep clear of is tested with the subject that it's about.
import test_tabs { css, open_blank_tab, wait }
import ./helpers {
  click_in_place, expect_clear_messages, link_to, messages, nudge_button, open_hint, open_summer,
  run_harvest,
}
import ./rules/almanac { good_hedges }
import ./rules/street { Edge }

with test_tabs

test "warnings stack up, while each piece of news replaces the last" {
  tab = open_summer("Over the Fence", window: (1440, 900))
  open_hint(tab)
  for _ in 0..2 {
    tab.click("Harvest!")
    tab.click(nudge_button)
  }

  expect messages(tab) == [
    "A neighbor put the pickler at No. 5.",
    "Place the pickler first.",
    "Place the large family and the pickler first.",
  ]
}

test "the message after Clear doesn't replace the news" {
  tab = open_summer("Good Hedges", window: (1440, 900))
  open_hint(tab)
  tab.click(nudge_button)
  expect tab.count(css(".boundary-hedge")) == 1
  tab.click("Clear")
  expect tab.count(css(".boundary-hedge")) == 0
  expect messages(tab)
    == ["Street cleared. Undo brings it back.", "A neighbor put a hedge between No. 4 and No. 5."]
}

test "a link that's opened or copied is news, like the neighbor's piece" {
  set_time_limit(120s)
  var friends = copy good_hedges.kit.bare
  friends.add_hedge(Edge(0, 1))
  tab = open_blank_tab()
  tab.resize(1440, 900)
  tab.visit(link_to(good_hedges, friends))
  expect messages(tab) == ["Somebody has passed you a street. Press Harvest to see how it does."]
  open_hint(tab)
  tab.click(nudge_button)
  expect messages(tab) == ["A neighbor put a hedge between No. 4 and No. 5."]
  run_harvest(tab)
  tab.click("Copy link")
  expect messages(tab) == ["Link copied. Pass it over the fence."]
}

test "one × leaves none of the neighbor's messages" {
  tab = open_summer("The Great Glut")
  open_hint(tab)
  for _ in 0..3 {
    tab.click(nudge_button)
    wait(500ms)
  }

  expect messages(tab) == ["A neighbor put the baker at No. 9."]
  tab.click("Dismiss")
  expect messages(tab).is_empty()
}

test "older messages make way if there's no room for them beside the neighbor's" {
  set_time_limit(120s)
  tab = open_summer("The Great Glut", window: (320, 568))
  open_hint(tab)
  for _ in 0..13 {
    if tab.count(css(".tray .piece:enabled")) > 2 {
      for _ in 0..5 { tab.press_in("Harvest!", "enter") }
    }

    tab.press_in(nudge_button, "enter")
    expect messages(tab)[0].starts_with("A neighbor put")
    expect_clear_messages(tab, 320, 568)
  }
}

test "a lot can be pressed while the neighbor's message lies over it" {
  tab = open_summer("The Great Glut", window: (1200, 720))
  open_hint(tab)

  // The warning that this leaves lifts the message onto the street.
  tab.click("Harvest!")
  tab.click(nudge_button)
  tab.click("Pickler")

  // The pointer goes by pixels, since a test would scroll a covered button clear.
  (message, lot) = (tab.bounding_boxes(css(".toast"))[0], tab.bounding_box("No. 22, lawn"))
  expect message.overlaps(lot)
  tab.point_at("No. 22, lawn", message.x + 10.0 - lot.x, message.y + 5.0 - lot.y)
  click_in_place(tab)
  expect tab.is_visible("No. 22, pickler")
  expect tab.is_visible("A neighbor put the large family at No. 3.")
}

test "your message replaces the neighbor's, and the next replaces yours" {
  set_time_limit(120s)
  tab = open_summer("Good Hedges")
  open_hint(tab)
  for _ in 0..2 { tab.click(nudge_button) }
  tab.drag("No. 4 to No. 5, hedge", css("h1"))
  tab.hover("No. 4 to No. 9, hedge")
  tab.pointer_down()
  tab.point_at(css("#board > svg"), 100.0, 100.0)
  tab.press("backspace")
  tab.pointer_up()
  expect messages(tab) == ["You took away the hedge between No. 4 and No. 9."]
}
