// A message about a piece doesn't get in the way.
import test_tabs { BrowserTab, css, open_tab, wait }
import ./helpers { is_within, messages, nudge_button, window_box }

with test_tabs

fn open_glut(width: Int, height: Int) -> BrowserTab {
  tab = open_tab("/")
  tab.resize(width, height)
  tab.click("The Great Glut")
  tab.click("Ask a neighbor for a hint")
  tab
}

fn expect_clear_message(tab: BrowserTab, width: Int, height: Int) {
  message = tab.bounding_boxes(css(".toast"))[0]
  expect is_within(message, window_box(width, height))
  for needed in tab.bounding_boxes(css(".tray, .main-action, #spotlight")) {
    expect not message.overlaps(needed)
  }
}

test "one × leaves none of the neighbor's messages" {
  tab = open_glut(1280, 800)
  for _ in 0..3 {
    tab.click(nudge_button)
    wait(500ms)
  }

  expect messages(tab) == ["A neighbor put the baker at No. 9."]
  tab.click("Dismiss")
  expect messages(tab).is_empty()
}

test "on a phone, The Great Glut's thirteen messages are clear of the tray, Harvest! and the mark" {
  set_time_limit(120s)
  (width, height) = each((320, 568), (390, 800))
  tab = open_glut(width, height)
  for _ in 0..13 {
    tab.press_in(nudge_button, "enter")
    expect tab.count(css("#spotlight")) == 1
    expect_clear_message(tab, width, height)
  }

  expect messages(tab) == ["A neighbor put a hedge between No. 11 and No. 12."]
}
