// A puzzle opens on its goals and the start of its street, however the player gets to it.
import test_tabs { BoundingBox, BrowserTab, css, open_tab }
import ./helpers {
  build_first_answer, first_screen, is_within, link_to_answer, nudge_button, open_summer, puzzles,
  run_harvest, show_answer, window_box,
}

with test_tabs

fn expect_story_and_goals(tab: BrowserTab, title: Str, screen: BoundingBox) {
  boxes = tab.bounding_boxes(css(".story h2, .story p, .goals li"))
  expect tab.texts(css(".story h2")) == [title]
  expect boxes.size == 5 and boxes.all(box => is_within(box, screen))
}

test "a phone's first screen shows The Great Glut's goals and its first lot" {
  tab = open_summer("The Great Glut", window: (390, 800))
  screen = first_screen(tab, 390, 800)
  goals = tab.bounding_boxes(css(".goals li"))
  expect goals.size == 3 and goals.all(goal => is_within(goal, screen))
  expect is_within(tab.bounding_box("No. 1, keen gardener"), screen)
}

test "under 900 pixels, every puzzle opens on its goals, and then the start of its street" {
  set_time_limit(120s)
  (width, height) = each((320, 568), (360, 640), (390, 664), (640, 720), (899, 700))
  tab = open_tab("/")
  tab.resize(width, height)
  for summer in puzzles {
    tab.click(summer.title)
    street = tab.bounding_box(css("#board"))
    above_street = BoundingBox { ..window_box(width, height), height: street.y }
    goals = tab.bounding_boxes(css(".goals li"))
    expect goals.size == summer.goals.size and goals.all(goal => is_within(goal, above_street))

    // That's far enough down the street to read the first house numbers.
    expect street.y + 30.0 <= first_screen(tab, width, height).height
  }
}

test "on a phone, Next summer opens The Plot Thickens on its title, story and goals" {
  set_time_limit(120s)
  tab = open_tab("/")
  tab.resize(390, 664)
  build_first_answer(tab)
  run_harvest(tab)
  tab.click("Next summer")
  expect_story_and_goals(tab, "The Plot Thickens", first_screen(tab, 390, 664))
}

test "after a shown answer, Next summer opens The Great Glut down to the start of its street" {
  set_time_limit(120s)
  tab = open_summer("Grumps' Row", window: (320, 568))
  show_answer(tab)
  run_harvest(tab)
  tab.click("Next summer")
  screen = first_screen(tab, 320, 568)
  expect_story_and_goals(tab, "The Great Glut", screen)
  expect tab.bounding_box(css("#board")).y + 30.0 <= screen.height
}

type Way = next_summer | row_of_summers | link | reload_after_another_tab

test "every way to another puzzle opens it as a new visit does, with nothing over its goals" {
  set_time_limit(120s)
  windows = [(320, 568), (390, 664), (899, 568), (900, 568), (1280, 620)]
  round = each(0..20)
  (way, (width, height)) = (Way.all[round % 4], windows[round % 5])
  (last, next) = (puzzles[round % 7], puzzles[round % 7 + 1])

  // The last puzzle is left scrolled, with a message on show.
  tab = open_summer(last.title, window: (width, height))
  show_answer(tab)
  tab.click("Harvest!")
  tab.scroll_by(css(".figures"), 0.0, 2000.0)
  tab.click(nudge_button)
  match way {
    :next_summer => {
      tab.click("Results")
      tab.click("Next summer")
    }
    :row_of_summers => tab.click(next.title)
    :link => tab.visit(link_to_answer(next))
    :reload_after_another_tab => {
      open_tab("/").click(next.title)
      tab.reload()
    }
  }

  expect_story_and_goals(tab, next.title, first_screen(tab, width, height))
  goals = tab.bounding_box(css(".goals"))
  if width >= 900 { expect is_within(goals, tab.bounding_box(css(".notes"))) }
  if tab.is_visible(css(".toast")) {
    expect not tab.bounding_boxes(css(".toast")).any(message => message.overlaps(goals))
  }

  visitor = open_tab("/", browser: "visitor")
  visitor.resize(width, height)
  visitor.click(next.title)
  expect goals == visitor.bounding_box(css(".goals"))
}

test "the last puzzle's warnings aren't left over the next one's goals" {
  set_time_limit(120s)
  (width, height) = each((320, 568), (900, 568))
  tab = open_tab("/")
  tab.resize(width, height)
  for _ in 0..3 { tab.press_in("Harvest!", "enter") }
  tab.click("Across the Lane")
  goals = tab.bounding_box(css(".goals"))
  expect not tab.bounding_boxes(css(".toast")).any(message => message.overlaps(goals))
}
