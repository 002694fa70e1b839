// What the Gazette reports when a harvest ends, and its map.
import test_tabs { css, open_tab }
import ./helpers {
  build_first_answer, corner_street, gazette_tally, link_to, open_summer, place, run_harvest,
  show_answer,
}
import ./rules/almanac { own_street }

with test_tabs

test "the Gazette traces the most regifted vegetable" {
  tab = open_tab("/")
  build_first_answer(tab)
  run_harvest(tab)
  expect tab.texts(css("dialog h2")) == ["Mildred the Zucchini Changes Hands 3 Times"]
  expect tab.has_text(css("hgroup"), "Finds a kitchen at No. 5, weighing 10 pounds.")
  expect tab.texts(css(".diary b"))
    == ["Keen gardener, No. 2", "Grump, No. 3", "Large family, No. 4", "Pickler, No. 5"]
  expect tab.texts(css(".map .stop")) == ["A", "B", "C", "D"] and tab.count(css(".leg")) == 3
  for x in [332, 512, 692] {
    expect tab.count(css(".leg[d='M{x}.0 108.0 L{x + 180}.0 108.0']")) == 1
  }

  expect tab.attribute(css(".stop", text: "D"), "transform") == "translate(872.0 108.0)"
  expect tab.attribute(css("[data-stop='D']"), "transform") == "translate(828 170) scale(3.15)"
  expect tab.texts(css(".diary li")).map(entry => entry.contains("“")) == [true, true, true, false]
  expect tab.has_text(css(".diary li:last-child"), "Pickled it")
  expect gazette_tally(tab) == ["10 eaten", "8 preserved", "0 composted"]
  expect tab.count(css(".obituaries")) == 0

  tab.click("Next summer")
  expect tab.texts(css("h2")) == ["The Plot Thickens"] and tab.is_visible("Harvest!")
}

test "Your Own Street's example has a giant, and no goals or next summer" {
  tab = open_summer("Your Own Street", window: (1440, 900))
  run_harvest(tab)
  expect gazette_tally(tab) == ["27 eaten", "18 preserved", "4 composted"]
  expect tab.texts(css("hgroup h2")) == ["Clarence the Zucchini Changes Hands 11 Times"]
  expect tab.has_text(css("hgroup p"), "weighing 122 pounds. “The size of a station wagon,”")
  expect tab.texts(css(".diary b")).filter_map(who => who.cut_last(' ').1?.to_int())
    == [8, 2, 3, 9, 15, 13, 20, 21, 22, 16, 17, 18]
  expect tab.texts(css(".obituaries")) == ["Obituaries: 4 zucchini at No. 9."]
  expect tab.count(css("dialog .goals")) == 0
  expect tab.texts(css("dialog footer button"))
    == ["Copy link", "Read the ledger", "Try another way"]
}

test "a zucchini that changes hands once is the size of a rolling pin" {
  tab = open_summer("Your Own Street", window: (1440, 900))
  tab.click("Clear")
  place(tab, "Grump", 1)
  place(tab, "Baker", 2)
  run_harvest(tab)
  expect gazette_tally(tab) == ["2 eaten", "0 preserved", "2 composted"]
  expect tab.texts(css("hgroup h2")) == ["Big Lou the Zucchini Changes Hands Once"]
  expect tab.texts(css("hgroup p"))
    == ["Finds a kitchen at No. 2, weighing 2 pounds. “The size of a rolling pin,” say witnesses."]
  expect tab.texts(css(".obituaries")) == ["Obituaries: 2 tomatoes at No. 1."]
}

test "the map follows the way that the gift went, and cuts no corner" {
  tab = open_tab(link_to(own_street, corner_street))
  run_harvest(tab)
  expect tab.attribute(css(".leg"), "d") == "M152.0 108.0 L332.0 108.0 L332.0 288.0"
}

test "the map numbers its lots, and its giant zucchini leaves the house that kept it in view" {
  set_time_limit(120s)
  (width, height) = each((390, 800), (1280, 720))
  tab = open_summer("The Great Glut", window: (width, height))
  show_answer(tab)
  run_harvest(tab)

  // As on the street, the trees and the pond have no numbers.
  numbers = List.filled_by(24, lot => lot + 1).filter(number => number is not (4 | 19 | 24))
  expect tab.texts(css(".map .lot-number")) == numbers.map(number => "{number}")

  giant = tab.bounding_box(css("[data-stop='M'] .crop-zucchini"))
  house = tab.bounding_box(css("[data-map-lot='12'] .home .inked"))
  paper = tab.bounding_box(css("figure"))
  expect giant.width > 2.0 * house.width and not giant.overlaps(house)
  expect giant.y + giant.height <= paper.y + paper.height

  // Nor is any other house or number drawn under a vegetable.
  expect tab.count(css(".sighting ~ [data-map-lot]")) == numbers.size
  expect tab.count(css("[data-map-lot] ~ .sighting")) == 0
}

test "it reports a sad end too, and offers another try" {
  tab = open_tab("/")
  place(tab, "Large family", 9)
  place(tab, "Pickler", 5)
  run_harvest(tab)

  // Neither the baker nor the sauce maker wants the family's cucumbers.
  expect tab.texts(css("hgroup h2")) == ["Bertha the Cucumber Changes Hands Twice"]
  expect tab.texts(css("hgroup p")) == ["Laid to rest on the heap at No. 7"]
  expect tab.has_text(css(".diary"), "composted it after dark")
  expect tab.texts(css(".obituaries")) == [
    "Obituaries: 2 zucchini at No. 2, 5 zucchini at No. 3, 3 tomatoes at No. 5, "
      + "2 cucumbers at No. 7.",
  ]
  tab.click("Try another way")
  expect tab.count(css("dialog")) == 0 and tab.is_visible("No. 5, pickler")
}

test "it can be closed and opened again" {
  tab = open_tab("/")
  build_first_answer(tab)
  run_harvest(tab)
  tab.press("escape")
  expect tab.count(css("dialog")) == 0
  tab.click("Results")
  expect tab.count(css("dialog .won")) == 3
}

test "an empty street has no harvest, and a hermit's has no map" {
  tab = open_summer("Your Own Street")
  tab.click("Clear")
  tab.click("Harvest!")
  expect tab.has_text(css(".toast"), "Somebody has to live here first.")
  place(tab, "Grump", 1)
  run_harvest(tab)
  expect tab.texts(css("dialog h2")) == ["Nothing Crosses a Single Fence"]
  expect gazette_tally(tab) == ["0 eaten", "0 preserved", "2 composted"]
}

test "the most crowded street there can be is still all accounted for" {
  set_time_limit(120s)
  tab = open_summer("Your Own Street")
  tab.click("Clear")
  tab.click("Keen gardener")
  for number in 1..=24 {
    if number != 6 and number != 19 { tab.click("No. {number}, lawn") }
  }

  tab.click("Gate")
  for number in 7..=12 { tab.click("No. {number} to No. {number + 6}, lane") }
  run_harvest(tab)
  expect gazette_tally(tab) == ["22 eaten", "0 preserved", "110 composted"]
}

test "a goat keeper eats two of a plot's four tomatoes" {
  tab = open_summer("Your Own Street")
  tab.click("Clear")
  place(tab, "Goat keeper", 1)
  place(tab, "Tomato plot", 2)
  run_harvest(tab)
  expect gazette_tally(tab) == ["4 eaten", "0 preserved", "3 composted"]
  expect tab.texts(css(".obituaries")) == ["Obituaries: 1 pumpkin at No. 1, 2 tomatoes at No. 1."]
}
