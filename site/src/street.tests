// How a street and its crops are drawn before the harvest.
import test_tabs { css, open_tab }
import ./helpers { open_summer }

with test_tabs

test "each home shows what it grows and what it wants" {
  tab = open_tab("/")
  expect tab.count(css("[data-lot='2'] .ripening .crop-zucchini")) == 6
  expect tab.texts(css("[data-lot='7'] .appetite")) == ["1", "5"]
  expect tab.texts(css("[data-lot='3'] .refusal")) == ["No, thanks"]
}

test "the forecast adds up the street, and marks a glut" {
  tab = open_tab("/")
  expect tab.texts(css(".forecast li")) == [
    "8 zucchini room for 5",
    "2 tomatoes room for 6",
    "0 cucumbers room for 0",
    "2 pumpkins room for 3",
  ]
  expect tab.texts(css(".glut")) == ["8 zucchini room for 5"]
}

test "stepping stones join neighbors, and a hose joins a plot to its home" {
  tab = open_tab("/")
  expect tab.count(css(".stones")) == 2
  expect tab.count(css(".stones[d='M314.0 134.0 L494.0 134.0']")) == 1
  tab.click("The Great Glut")
  expect tab.attribute(css(".hose"), "d") == "M134.0 314.0 L134.0 134.0"

  // Nobody can reach the other plot yet, so nothing grows there.
  expect tab.count(css("[data-lot='7'] .ripening")) == 4
  expect tab.count(css("[data-lot='18'] .ripening")) == 0
}

test "on a phone, the street runs down the page and fits it" {
  tab = open_summer("Your Own Street", window: (360, 740))
  expect tab.attribute(css("#board > svg"), "viewBox") == "0 0 828.0 1116.0"
  expect not tab.overflows_horizontally(css("html"))

  // The tray floats over the street, and has to stay on top of it.
  tab.tap("Pickler")
  expect tab.attribute("Pickler", "aria-pressed") == "true"
}

test "the street runs down the page only in an upright window that's under 700 pixels wide" {
  set_time_limit(120s)
  (window, is_upright) = each(((699, 800), true), ((700, 800), false), ((600, 500), false))
  tab = open_summer("Over the Fence", window: window)
  (first, second) = (tab.bounding_box("No. 1, lawn"), tab.bounding_box("No. 2, keen gardener"))
  if is_upright {
    expect second.x == first.x and second.y >= first.y + first.height
  } else {
    expect second.y == first.y and second.x >= first.x + first.width
  }
}
