// What a mouse can find out, a keyboard can too.
import test_tabs { css, open_tab, role, wait }

with test_tabs

test "the shovel says what it does when it has the focus" {
  tab = open_tab("/")
  tab.resize(1200, 720)
  tab.click("Your Own Street")
  tab.press_in("How to play", "shift+tab")
  wait(1s)
  expect tab.is_focused("Clear") and tab.texts(role(:tooltip)) == ["Clear"]
}

test "a lot at the foot of a narrow window isn't focused behind the tray" {
  tab = open_tab("/")
  tab.resize(640, 720)
  tab.click("Your Own Street")
  tab.press_in("No. 10, lawn", "tab")
  lot = tab.bounding_box("No. 11, lawn")
  expect tab.is_focused("No. 11, lawn") and lot.y + lot.height <= tab.bounding_box(css(".bench")).y
}
