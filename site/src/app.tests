import json
import test_tabs { css, open_blank_tab, open_tab }
import ./helpers { open_summer, run_harvest, show_answer }
import ./rules/almanac { summers }
import ./rules/sketch

with test_tabs

test "each summer has its own street and goals" {
  tab = open_tab("/")
  expect tab.texts(css("h2")) == ["Over the Fence"] and tab.count(css("[data-lot]")) == 10
  tab.click("Good Hedges")
  expect tab.texts(css("h2")) == ["Good Hedges"] and tab.count(css("[data-lot]")) == 15
  expect tab.count(css(".boundary-gate")) == 1
  expect tab.texts(css(".goals li"))[0] == "Compost 2 or fewer"
  tab.click("Your Own Street")
  expect tab.count(css(".boundary-gate")) == 3 and tab.count(css(".boundary-hedge")) == 2
}

test "each home shows what it grows and what it wants" {
  tab = open_tab("/")
  expect tab.count(css("[data-lot='2'] .ripening .crop-zucchini")) == 6
  expect tab.texts(css("[data-lot='7'] .appetite")) == ["1", "5"]
  expect tab.texts(css("[data-lot='3'] .refusal")) == ["No, thanks"]
}

test "the forecast adds up the street, and marks a glut" {
  tab = open_tab("/")
  expect tab.texts(css(".forecast li")) == [
    "8 zucchini room for 5",
    "2 tomatoes room for 6",
    "0 cucumbers room for 0",
    "2 pumpkins room for 3",
  ]
  expect tab.texts(css(".glut")) == ["8 zucchini room for 5"]
}

test "stepping stones join neighbors, and a hose joins a plot to its home" {
  tab = open_tab("/")
  expect tab.count(css(".stones")) == 2
  expect tab.count(css(".stones[d='M314.0 134.0 L494.0 134.0']")) == 1
  tab.click("The Great Glut")
  expect tab.attribute(css(".hose"), "d") == "M134.0 314.0 L134.0 134.0"

  // Nobody can reach the other plot yet, so nothing grows there.
  expect tab.count(css("[data-lot='7'] .ripening")) == 4
  expect tab.count(css("[data-lot='18'] .ripening")) == 0
}

test "on a phone, the street runs down the page and fits it" {
  tab = open_summer("Your Own Street", window: (360, 740))
  expect tab.attribute(css("#board > svg"), "viewBox") == "0 0 828.0 1116.0"
  expect not tab.overflows_horizontally(css("html"))

  // The tray floats over the street, and has to stay on top of it.
  tab.tap("Pickler")
  expect tab.attribute("Pickler", "aria-pressed") == "true"
}

test "the help gives the rules and describes each piece" {
  tab = open_tab("/")
  tab.click("How to play")
  expect tab.texts(css(".cast li"))[1]
    == "Large family. Grows 3 cucumbers. Eats 3 zucchini, 3 tomatoes, 1 cucumber and 1 pumpkin."
  tab.click("Got it")
  expect tab.count(css("dialog")) == 0
}

test "the answers that are offered win the whole game, but only as your own streets" {
  set_time_limit(120s)
  (are_yours, ribbons) = each((true, 24), (false, 0))
  tab = open_blank_tab()
  if are_yours {
    sketches = Map.of(summers, summer => (summer.id, sketch.write(summer.answer)))
    tab.store(:local, "too-many-zucchini", "\{\"sketches\":{json.encode(sketches)}}")
  }

  tab.visit("/")
  for _ in 0..8 {
    show_answer(tab)
    run_harvest(tab)
    expect tab.count(css("dialog .met")) == 3
    tab.click("Next summer")
  }

  expect tab.count(css(".earned")) == ribbons and tab.texts(css("h2")) == ["Your Own Street"]
}

test "nothing that's pressed at random breaks the page" {
  set_time_limit(120s)
  open_tab("/").run_random_steps(80)
}
