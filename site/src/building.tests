// Placing, moving and putting back a piece, by choosing it and then its place.
import test_tabs { css, open_tab }
import ./helpers { messages, open_summer, place }

with test_tabs

test "a piece is placed, moved, swapped and put back" {
  tab = open_tab("/")
  place(tab, "Pickler", 1)
  expect tab.is_disabled("Pickler") and tab.texts(css(".left")) == ["1", "0"]
  place(tab, "No. 1, pickler", 4)
  expect tab.is_visible("No. 1, lawn")
  place(tab, "Large family", 5)
  tab.click("No. 4, pickler")
  tab.click("No. 5, large family")
  expect tab.is_visible("No. 4, large family")
  tab.click("No. 5, pickler")
  tab.click("Put it back")
  expect tab.is_visible("No. 5, lawn") and tab.texts(css(".left")) == ["0", "1"]
}

test "whoever was here first is described, and can't be moved or built over" {
  tab = open_tab("/")
  expect tab.count(css(".pin")) == 4
  tab.click("No. 7, sauce maker")
  expect tab.texts(css(".advice"))
    == ["Sauce maker, here to stay. Grows 2 pumpkins. Preserves 1 zucchini and 5 tomatoes."]
  tab.click("Pickler")
  tab.click("No. 10, duck pond")
  expect tab.has_text(css(".toast"), "That was here first")
  tab.click("No. 9, lawn")
  expect tab.is_visible("No. 9, pickler")
}

test "gates stay in hand until they run out, and make new neighbors" {
  tab = open_summer("The Shortcut")
  expect tab.count(css(".stones")) == 0
  tab.click("Gate")
  for number in 1..=3 { tab.click("No. {number} to No. {number + 1}, fence") }
  expect tab.count(css(".stones")) == 1
  for number in 11..=13 { tab.click("No. {number} to No. {number + 1}, fence") }
  expect tab.is_disabled("Gate") and tab.count(css(".inviting")) == 0
}

test "pressing a new hedge again picks it up, and it can't go on the lane" {
  tab = open_summer("Good Hedges")
  tab.click("Hedge")
  tab.click("No. 2 to No. 3, fence")
  tab.click("No. 2 to No. 3, hedge")
  tab.click("No. 9 to No. 14, lane")
  expect tab.has_text(css(".toast"), "block the traffic")
  tab.click("Put it back")
  expect tab.texts(css(".left")) == ["2"]
}

test "a piece isn't carried into another summer" {
  tab = open_summer("Your Own Street")
  tab.click("No. 21, large family")
  tab.click("Over the Fence")
  tab.click("No. 1, lawn")
  expect tab.is_visible("No. 1, lawn")
}

test "the piece in hand is described, and stays in hand if its spot is refused" {
  tab = open_summer("Your Own Street", window: (1440, 900))
  tab.click("Gate")
  expect tab.texts(css(".advice")) == [
    "Gate. Lets people cross the lane, or walk over a lawn or a plot. Choose a boundary for it.",
  ]
  tab.click("No. 1, lawn")
  expect messages(tab) == ["Gates and hedges go between two lots."]
  expect tab.attribute("Gate", "aria-pressed") == "true"
  tab.click("Pumpkin plot")
  expect tab.texts(css(".advice")) == [
    "Pumpkin plot. Grows 4 pumpkins for the nearest household that can reach it. "
      + "Choose a lawn for it.",
  ]
}
