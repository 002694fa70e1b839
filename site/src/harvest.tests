// Starting a harvest, watching it, and what it leaves on the street.
import test_tabs { becomes_true, css, open_tab, wait }
import ./helpers {
  build_first_answer, corner_street, harvest_length, link_to, messages, open_summer, place,
  run_harvest, wind_to,
}
import ./rules/almanac { over_the_fence, own_street }
import ./rules/harvest { Neighborhood, harvest_of, unmet }
import ./rules/households { Crop, appetite }
import ./rules/schedule { last_beat, over_by, schedule }

with test_tabs

test "there's no harvest until everyone has moved in" {
  tab = open_tab("/")
  place(tab, "Large family", 4)
  tab.click("Harvest!")
  expect tab.has_text(css(".toast"), "Place the pickler first.") and tab.is_visible("Pickler")
}

test "more than two kinds of piece that are left in the tray aren't listed" {
  tab = open_summer("The Great Glut", window: (1440, 900))
  tab.click("Harvest!")
  expect messages(tab) == ["Place every household and plot first."]
}

test "the harvest plays, pauses, and ends with the beds bare and the signs counted down" {
  tab = open_tab("/")
  tab.set_frame_rate(5)
  build_first_answer(tab)
  tab.click("Harvest!")
  wait(2s)
  tab.click("Pause")
  wait(5s)
  expect tab.value("Time of summer") == "2" and tab.count(css(".traveler")) > 0
  tab.click("Play")
  tab.click("Hurry")
  expect becomes_true(5s, () => tab.is_visible("Close"))
  tab.click("Close")
  expect tab.is_visible("Watch again")
  expect tab.count(css("#board .ripening")) == 0 and tab.count(css(".traveler")) == 0
  expect tab.texts(css("[data-lot='4'] .appetite")) == ["✓", "✓", "✓", "1"]
}

test "the last zucchini has grown three sizes when it reaches the pickler" {
  tab = open_tab("/")
  build_first_answer(tab)
  tab.click("Harvest!")
  wind_to(tab, harvest_length(tab) - 1)
  expect tab.attribute(css(".traveler"), "transform") == "translate(854.0 134.0)"
  expect tab.attribute(css(".gift"), "transform") == "scale(2.86)"
  expect tab.texts(css(".traveler text")) == ["Jarred!"]
}

test "a harvest can be left partway, to rearrange or for another summer" {
  tab = open_tab("/")
  build_first_answer(tab)
  tab.click("Harvest!")
  wait(1s)
  tab.click("Rearrange")
  expect tab.count(css("#board .ripening")) == 18 and tab.is_visible("No. 5, pickler")
  tab.click("Your Own Street")
  tab.click("Harvest!")
  wait(1s)
  tab.click("Across the Lane")
  expect tab.count(css(".traveler")) == 0 and tab.is_visible("Harvest!")
}

test "a double click on Harvest doesn't stop it again" {
  tab = open_summer("Good Hedges")
  tab.double_click("Harvest!")
  expect tab.is_visible("Pause")
}

test "a perfect summer wins three ribbons, and wears each path by its gifts" {
  tab = open_tab("/")
  build_first_answer(tab)
  tab.click("Harvest!")
  expect tab.texts(css("aside h3")) == ["0 of 18 vegetables accounted for"]
  expect tab.count(css(".friendly")) == 0 and tab.count(css(".won")) == 0
  tab.click("Results")
  expect tab.texts(css("aside .tally li")) == ["10 eaten", "8 preserved", "0 composted"]
  expect tab.texts(css("aside .won b")) == ["Won, with 0", "Won, with 0", "Won, with 3"]
  expect tab.count(css("#board .friendly")) == 4

  // Nine gifts pass between the family and the pickler, and four across the lane from them.
  expect tab.attribute(css("#board .friendly[stroke-width='25']"), "d")
    == "M674.0 134.0 L854.0 134.0"
  expect tab.attribute(css("#board .friendly[stroke-width='19']"), "d")
    == "M314.0 386.0 L494.0 386.0"
}

test "a poor summer leaves compost heaps at the dead ends" {
  tab = open_tab("/")
  place(tab, "Large family", 5)
  place(tab, "Pickler", 9)
  run_harvest(tab)

  // The gardener and the grump compost each other's zucchini, and the family its own cucumbers.
  expect tab.texts(css("#board .pile.fate-composted")) == ["2", "5", "2"]
  expect tab.texts(css("#board .pile.fate-eaten")) == ["1", "1", "2"]
  expect tab.texts(css("[data-lot='7'] .fate-preserved")) == ["5"]
  expect tab.texts(css("aside .tally li")) == ["4 eaten", "5 preserved", "9 composted"]
  expect tab.texts(css("aside .goals b")) == ["Missed, with 9", "Missed, with 9", "Missed, with 0"]
  expect tab.count(css("#board .friendly")) == 2
}

test "a vegetable leaves its bed when it's picked, and is counted when it lands" {
  tab = open_tab("/")
  build_first_answer(tab)
  tab.click("Harvest!")

  // Everyone picks at once but the baker, whose tomato waits behind the pickler's.
  expect tab.count(css("#board .ripening")) == 13 and tab.count(css(".traveler")) == 5
  expect tab.count(css(".traveler .crop-zucchini")) == 2
  expect tab.texts(css("[data-lot='2'] .appetite")) == ["1", "1"]

  // The gardener and the family each keep the first of their own.
  wind_to(tab, 1)
  expect tab.texts(css("[data-lot='2'] .appetite")) == ["✓", "1"]
  expect tab.texts(css("aside .tally li")) == ["2 eaten", "0 preserved", "0 composted"]
}

test "a friendly path is worn the way that the gifts went, and cuts no corner" {
  tab = open_tab(link_to(own_street, corner_street))
  run_harvest(tab)
  expect tab.attribute(css("#board .friendly"), "d") == "M134.0 134.0 L314.0 134.0 L314.0 314.0"
}

test "on every beat, the signs are those of the schedule that's proved to agree with the gifts" {
  set_time_limit(120s)

  // On this street, a trip has to wait because of a neighbor that the player placed.
  street = over_the_fence.answer
  area = Neighborhood(street)
  showings = schedule(area, harvest_of(street))
  tab = open_tab("/")
  build_first_answer(tab)
  tab.click("Harvest!")
  for beat in 0..=last_beat(showings) {
    wind_to(tab, beat)
    over = over_by(showings, beat)
    for home, household in area.households {
      wanted = Crop.all
        .filter(crop => appetite(household, crop) > 0)
        .map(crop => unmet(area, over, home, crop))
      expect tab.texts(css("[data-lot='{home + 1}'] .appetite"))
        == wanted.map(count => if count == 0 { "✓" } else { "{count}" })
    }
  }
}
