// What a mouse can do or find out, a keyboard can too.
import test_tabs { css, open_tab, role, wait }
import ./helpers { open_summer, place }

with test_tabs

test "a street can be built from the keyboard" {
  tab = open_tab("/")
  tab.press_in("Pickler", "enter")
  tab.press_in("No. 4, lawn", "space")
  expect tab.is_focused("No. 4, pickler")
}

test "Escape lets go of a piece, and Backspace puts it back" {
  tab = open_tab("/")
  place(tab, "Pickler", 1)
  tab.click("No. 1, pickler")
  tab.press("escape")
  tab.press("backspace")
  tab.click("No. 1, pickler")
  tab.press("backspace")
  expect tab.is_visible("No. 1, lawn")
}

test "the shovel says what it does when it has the focus" {
  tab = open_summer("Your Own Street", window: (1200, 720))
  tab.press_in("How to play", "shift+tab")
  wait(1s)
  expect tab.is_focused(role(:button, "Clear")) and tab.texts(role(:tooltip)) == ["Clear"]
}

test "a lot at the foot of a narrow window isn't focused behind the tray" {
  tab = open_summer("Your Own Street", window: (640, 720))
  tab.press_in("No. 10, lawn", "tab")
  lot = tab.bounding_box("No. 11, lawn")
  expect tab.is_focused("No. 11, lawn") and lot.y + lot.height <= tab.bounding_box(css(".bench")).y
}

test "each button above the street shows its name when it has the focus" {
  set_time_limit(120s)
  tab = open_tab("/")
  tab.resize(1200, 720)
  place(tab, "Pickler", 1)
  place(tab, "Large family", 4)
  tab.click("Undo")
  tab.press_in("Redo", "shift+tab")
  for _ in 0..tab.count(css("header button")) {
    wait(1s)
    name = tab.name_of(css(":focus"))
    expect tab.has_text(css(":focus"), name) or tab.has_text(role(:tooltip), name)
    tab.press("tab")
  }

  // A browser shows a title only to a mouse.
  expect tab.count(css("[title]")) == 0
}

test "wherever Tab goes in a narrow window, the tray doesn't hide it" {
  set_time_limit(120s)
  (width, height) = each((320, 568), (640, 720), (800, 400))
  tab = open_summer("Your Own Street", window: (width, height))
  for _ in 0..tab.count(css("summary, .bench button, .target")) {
    tab.press("tab")
    if tab.count(css(".bench :focus")) == 1 { continue }
    (focus, bench) = (tab.bounding_box(css(":focus")), tab.bounding_box(css(".bench")))
    expect focus.y + focus.height <= bench.y or focus.y >= bench.y + bench.height
    expect 0.0 <= focus.y + focus.height / 2.0 <= F64(height)
  }
}
