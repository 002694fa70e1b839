// A message about a piece doesn't get in the way.
import random
import test_tabs { css, wait }
import ./helpers {
  expect_clear_messages, hint_title, is_within, messages, nudge_button, open_hint, open_summer,
  puzzles, window_box,
}

with test_tabs

test "one × leaves none of the neighbor's messages" {
  tab = open_summer("The Great Glut")
  open_hint(tab)
  for _ in 0..3 {
    tab.click(nudge_button)
    wait(500ms)
  }

  expect messages(tab) == ["A neighbor put the baker at No. 9."]
  tab.click("Dismiss")
  expect messages(tab).is_empty()
}

test "on a phone, The Great Glut's thirteen messages are clear of the tray, Harvest! and the mark" {
  set_time_limit(120s)
  (width, height) = each((320, 568), (390, 800))
  tab = open_summer("The Great Glut", window: (width, height))
  open_hint(tab)
  for _ in 0..13 {
    tab.press_in(nudge_button, "enter")
    expect tab.count(css("#spotlight")) == 1
    expect_clear_messages(tab, width, height)
  }

  expect messages(tab) == ["A neighbor put a hedge between No. 11 and No. 12."]
}

test "in any window, the neighbor has one message at a time, and it's clear of what's needed next" {
  set_time_limit(120s)

  // Each puzzle is tried on a phone and in a larger window. The rest is drawn.
  round = each(0..16)
  var dice = random.new(u64(round))
  summer = puzzles[round % puzzles.size]
  width = if round < 8 { 320 + dice.below(110) } else { 430 + dice.below(1200) }
  height = 568 + dice.below(if round % 2 == 0 { 40 } else { 600 })
  tab = open_summer(summer.title, window: (width, height))

  // Each of these leaves a warning that the neighbor's messages are stacked on.
  if summer.chore(summer.kit.bare) is not none {
    for _ in 0..dice.below(3) { tab.press_in("Harvest!", "enter") }
  }

  tab.press_in(hint_title, "enter")
  loop {
    tab.press_in(nudge_button, "enter")
    expect tab.count(css(".toast[data-kind=success]")) == 1
    expect_clear_messages(tab, width, height)
    if messages(tab)[0] == "This is already the neighbor's answer." { break }
  }

  tab.press_in(css(".toast:first-child .toast-dismiss"), "enter")
  expect not messages(tab).any(it => it.contains("neighbor"))
}

test "on a phone, scrolling back down to the hint doesn't bring its button under the message" {
  set_time_limit(120s)
  (width, height) = each((320, 568), (390, 800))
  tab = open_summer("The Great Glut", window: (width, height))
  open_hint(tab)
  for _ in 0..13 {
    tab.click(nudge_button)
    tab.scroll_by(css("#spotlight"), 0.0, 2000.0)
    expect is_within(tab.bounding_box(nudge_button), window_box(width, height))
    expect not tab.bounding_box(css(".toast")).overlaps(tab.bounding_box(nudge_button))
  }
}

test "older messages make way if there's no room for them beside the neighbor's" {
  set_time_limit(120s)
  tab = open_summer("The Great Glut", window: (320, 568))
  open_hint(tab)
  for _ in 0..13 {
    if tab.count(css(".tray .piece:enabled")) > 2 {
      for _ in 0..5 { tab.press_in("Harvest!", "enter") }
    }

    tab.press_in(nudge_button, "enter")
    expect messages(tab)[0].starts_with("A neighbor put")
    expect_clear_messages(tab, 320, 568)
  }
}
