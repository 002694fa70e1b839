// The spot that a neighbor has changed is in the spotlight for a moment, in view and uncovered.
import random
import test_tabs { BoundingBox, BrowserTab, css, open_tab, wait }
import ./helpers {
  already_the_answer, ask_for_piece, expect_clear_messages, hint_title, is_clear_of_messages,
  is_within, link_to, messages, nudge_button, open_hint, open_summer, puzzles, read_ledger,
  window_box,
}
import ./rules/almanac { grumps_row }
import ./rules/street { Edge }

with test_tabs

test "the spotlight lasts a moment from the latest press, and a press that changes nothing has none" {
  tab = open_summer("Over the Fence")
  open_hint(tab)
  for _ in 0..2 {
    tab.click(nudge_button)
    wait(2s)
    expect tab.count(css("#spotlight")) == 1
  }

  wait(2s)
  expect tab.count(css("#spotlight")) == 0
  expect ask_for_piece(tab) == already_the_answer and tab.count(css("#spotlight")) == 0
}

test "the spotlight goes with the street that it was on" {
  tab = open_summer("Good Hedges")
  open_hint(tab)
  tab.click(nudge_button)
  expect tab.count(css("#spotlight")) == 1
  tab.click(each("Undo", "Clear", "Show me an answer", "Over the Fence", "Harvest!"))
  expect tab.count(css("#spotlight")) == 0
}

fn expect_spotlight_in_view(tab: BrowserTab, target: Str, window: BoundingBox) {
  spotlight = tab.bounding_box(css("#spotlight"))
  expect spotlight == tab.bounding_box(target) and is_within(spotlight, window)
  expect not spotlight.overlaps(tab.bounding_box(css(".bench")))
}

test "on a phone, Enter alone builds The Great Glut, with each piece in view and in the spotlight" {
  set_time_limit(120s)
  (width, height) = each((390, 800), (320, 568), (800, 400))
  tab = open_summer("The Great Glut", window: (width, height))
  tab.press_in(hint_title, "enter")
  tab.press("tab")
  for target in [
    "No. 3, large family", "No. 5, baker", "No. 9, baker", "No. 10, sauce maker", "No. 11, pickler",
    "No. 12, large family", "No. 14, pickler", "No. 16, goat keeper", "No. 17, goat keeper",
    "No. 1 to No. 2, gate", "No. 2 to No. 8, gate", "No. 8 to No. 14, gate",
    "No. 11 to No. 12, hedge",
  ] {
    expect tab.is_focused(nudge_button)
    tab.press("enter")
    expect_spotlight_in_view(tab, target, window_box(width, height))
    if height >= 568 { expect is_clear_of_messages(tab, css("#spotlight")) }
  }

  expect tab.is_visible("A neighbor put a hedge between No. 11 and No. 12.")
  tab.press("enter")
  expect tab.is_visible(already_the_answer)
}

test "the place of a hedge that's taken away during a harvest is in the spotlight and in view" {
  (width, height) = each((320, 568), (1280, 720))
  var street = copy grumps_row.answer
  street.add_hedge(Edge(0, 1))
  tab = open_tab(link_to(grumps_row, street))
  tab.resize(width, height)
  wait(1m)  // The link's message has gone by then.
  read_ledger(tab)
  tab.press_in(hint_title, "enter")
  tab.press_in(nudge_button, "enter")
  spotlight = tab.bounding_box(css("#spotlight"))
  expect is_within(spotlight, window_box(width, height))
  expect not spotlight.overlaps(tab.bounding_box(css(".bench")))

  // The spotlight doesn't stop the hedge from being put back.
  tab.click("Hedge")
  expect tab.bounding_box(css("#spotlight")) == tab.bounding_box("No. 1 to No. 2, fence")
  tab.click("No. 1 to No. 2, fence")
  expect tab.is_visible("No. 1 to No. 2, hedge")
}

test "in a wide window that's too short for the page, the keyboard still scrolls to the spot" {
  tab = open_summer("The Great Glut", window: (1000, 340))
  tab.press_in(hint_title, "enter")
  tab.press_in(nudge_button, "enter")
  expect is_within(tab.bounding_box(css("#spotlight")), window_box(1000, 340))
}

test "on a phone, The Great Glut's thirteen messages keep off the tray, Harvest! and the spotlight" {
  set_time_limit(120s)
  (width, height) = each((320, 568), (390, 800))
  tab = open_summer("The Great Glut", window: (width, height))
  open_hint(tab)
  for _ in 0..13 {
    tab.press_in(nudge_button, "enter")
    expect tab.count(css("#spotlight")) == 1
    expect_clear_messages(tab, width, height)
  }

  expect messages(tab) == ["A neighbor put a hedge between No. 11 and No. 12."]
}

test "in any window, the neighbor has one message at a time, and it's clear of what's needed next" {
  set_time_limit(120s)

  // Each puzzle is tried on a phone and in a larger window. The rest is drawn.
  round = each(0..16)
  var dice = random.new(u64(round))
  summer = puzzles[round % puzzles.size]
  width = if round < 8 { 320 + dice.below(110) } else { 430 + dice.below(1200) }
  height = 568 + dice.below(if round % 2 == 0 { 40 } else { 600 })
  tab = open_summer(summer.title, window: (width, height))

  // Each of these leaves a warning that the neighbor's messages are stacked on.
  if summer.chore(summer.kit.bare) is not none {
    for _ in 0..dice.below(3) { tab.press_in("Harvest!", "enter") }
  }

  tab.press_in(hint_title, "enter")
  loop {
    tab.press_in(nudge_button, "enter")
    expect tab.count(css(".toast:has([data-sort=news])")) == 1
    expect_clear_messages(tab, width, height)
    if messages(tab)[0] == already_the_answer { break }
  }

  tab.press_in(css(".toast:first-child .toast-dismiss"), "enter")
  expect not messages(tab).any(it => it.contains("neighbor"))
}
