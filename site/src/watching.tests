import test_tabs { becomes_true, css, open_tab, wait }
import ./helpers { harvest_first_summer, place }

with test_tabs

test "there's no harvest until everyone has moved in" {
  tab = open_tab("/")
  place(tab, "Large family", 4)
  tab.click("Harvest!")
  expect tab.has_text(css(".toast"), "Place the pickler first.") and tab.is_visible("Pickler")
}

test "the harvest plays, pauses, and ends with the beds bare and the signs counted down" {
  tab = open_tab("/")
  tab.set_frame_rate(5)
  harvest_first_summer(tab)
  wait(2s)
  tab.click("Pause")
  wait(5s)
  expect tab.value("Time of summer") == "2" and tab.count(css(".traveler")) > 0
  tab.click("Play")
  tab.click("Hurry")
  expect becomes_true(5s, () => tab.is_visible("Watch again"))
  expect tab.count(css("#board .ripening")) == 0 and tab.count(css(".traveler")) == 0
  expect tab.texts(css("[data-lot='4'] .appetite")) == ["✓", "✓", "✓", "1"]
}

test "the last zucchini has grown three sizes when it reaches the pickler" {
  tab = open_tab("/")
  harvest_first_summer(tab)
  length = tab.attribute("Time of summer", "max")?.to_int() else panic("the slider has no end")
  tab.type("Time of summer", "{length - 1}")
  expect tab.attribute(css(".traveler"), "transform") == "translate(854.0 134.0)"
  expect tab.attribute(css(".gift"), "transform") == "scale(2.86)"
  expect tab.texts(css(".traveler text")) == ["Jarred!"]
}

test "a harvest can be left partway, to rearrange or for another summer" {
  tab = open_tab("/")
  harvest_first_summer(tab)
  wait(1s)
  tab.click("Rearrange")
  expect tab.count(css("#board .ripening")) == 18 and tab.is_visible("No. 5, pickler")
  tab.click("Your Own Street")
  tab.click("Harvest!")
  wait(1s)
  tab.click("Across the Lane")
  expect tab.count(css(".traveler")) == 0 and tab.is_visible("Harvest!")
}

test "a double click on Harvest doesn't stop it again" {
  tab = open_tab("/")
  tab.click("Good Hedges")
  tab.double_click("Harvest!")
  expect tab.is_visible("Pause")
}
