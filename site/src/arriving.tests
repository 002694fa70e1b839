// However the player gets to another puzzle, it opens on its goals.
import test_tabs { BoundingBox, BrowserTab, css, open_tab }
import ./helpers { harvest_first_summer, is_within, show_answer, window_box }

with test_tabs

// The part of the window that's above the tray.
fn first_screen(tab: BrowserTab, width: Int, height: Int) -> BoundingBox {
  BoundingBox {
    ..window_box(width, 0),
    height: min(F64(height), tab.bounding_box(css(".bench")).y),
  }
}

fn expect_story_and_goals(tab: BrowserTab, title: Str, screen: BoundingBox) {
  boxes = tab.bounding_boxes(css(".story h2, .story p, .goals li"))
  expect tab.texts(css(".story h2")) == [title]
  expect boxes.size == 5 and boxes.all(box => is_within(box, screen))
}

test "on a phone, Next summer opens The Plot Thickens on its title, story and goals" {
  set_time_limit(120s)
  tab = open_tab("/")
  tab.resize(390, 664)
  harvest_first_summer(tab)
  tab.click("Results")
  tab.click("Next summer")
  expect_story_and_goals(tab, "The Plot Thickens", first_screen(tab, 390, 664))
}

test "after a shown answer, Next summer opens The Great Glut down to the start of its street" {
  set_time_limit(120s)
  tab = open_tab("/")
  tab.resize(320, 568)
  tab.click("Grumps' Row")
  show_answer(tab)
  tab.click("Harvest!")
  tab.click("Results")
  tab.click("Next summer")
  screen = first_screen(tab, 320, 568)
  expect_story_and_goals(tab, "The Great Glut", screen)
  expect tab.bounding_box(css("#board")).y + 30.0 <= screen.height
}
