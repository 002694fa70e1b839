import test_tabs { css, open_tab }
import ./helpers { place }

with test_tabs

test "a piece is dragged from the tray, along the street, and off it again" {
  tab = open_tab("/")
  tab.drag("Pickler", "No. 4, lawn")
  tab.drag("No. 4, pickler", "No. 9, lawn")
  expect tab.is_visible("No. 4, lawn") and tab.count(css(".held, .dragged")) == 0
  tab.drag("No. 9, pickler", "No. 3, grump")
  expect tab.has_text(css(".toast"), "That was here first")
  tab.drag("No. 9, pickler", css("h1"))
  expect tab.is_visible("No. 9, lawn") and tab.texts(css(".left")) == ["1", "1"]
  place(tab, "Pickler", 5)
  expect tab.is_visible("No. 5, pickler")
}

test "a dragged gate snaps to the nearest boundary" {
  tab = open_tab("/")
  tab.click("Across the Lane")
  tab.hover("Gate")
  tab.pointer_down()
  tab.point_at(css("#board > svg"), 300.0, 215.0)
  tab.pointer_up()
  expect tab.is_visible("No. 2 to No. 7, gate") and tab.count(css(".inviting")) == 0
}

test "Escape calls off a drag" {
  tab = open_tab("/")
  tab.hover("Pickler")
  tab.pointer_down()
  tab.point_at(css("#board > svg"), 100.0, 100.0)
  expect tab.count(css(".dragged")) == 1 and tab.name_of(css(".aimed")) == "No. 1, lawn"
  tab.press("escape")
  tab.pointer_up()
  expect tab.is_visible("No. 1, lawn") and tab.count(css(".dragged, .inviting")) == 0
}

test "a finger drags on a phone, and an interrupted touch moves nothing" {
  tab = open_tab("/")
  tab.resize(390, 844)
  tab.tap("Pickler")
  tab.tap("No. 4, lawn")
  tab.finger_down("No. 4, pickler", 40.0, 40.0)
  tab.finger_move("No. 9, lawn", 40.0, 40.0)
  tab.cancel_touch()
  expect tab.is_visible("No. 4, pickler") and tab.count(css(".dragged")) == 0
  tab.finger_down("No. 4, pickler", 40.0, 40.0)
  tab.finger_move("No. 9, lawn", 40.0, 40.0)
  tab.finger_up()
  expect tab.is_visible("No. 9, pickler")
}

test "a piece that's dropped on the tray doesn't land on the street beneath it" {
  tab = open_tab("/")
  tab.resize(390, 700)
  tab.finger_down("Pickler", 20.0, 10.0)
  tab.finger_move("Pickler", 20.0, 70.0)
  expect tab.count(css(".dragged")) == 1 and tab.count(css(".aimed")) == 0
  tab.finger_up()
  expect tab.texts(css(".left")) == ["1", "1"]
}

test "a press doesn't drag a piece that the keyboard has since moved" {
  tab = open_tab("/")
  tab.click("Your Own Street")
  tab.click("No. 8, sauce maker")
  tab.hover("No. 9, baker")
  tab.pointer_down()
  tab.press("enter")
  expect tab.is_visible("No. 8, baker") and tab.is_visible("No. 9, sauce maker")
  tab.point_at(css("#board > svg"), 100.0, 100.0)
  tab.pointer_up()
  expect tab.is_visible("No. 9, sauce maker") and tab.is_visible("No. 1, lawn")
}
