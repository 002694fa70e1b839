// The page as a whole. Each other subject has a file of its own beside this one.
import json
import test_tabs { css, open_blank_tab, open_tab }
import ./helpers { run_harvest, show_answer }
import ./rules/almanac { summers }
import ./rules/sketch

with test_tabs

test "each summer has its own street and goals" {
  tab = open_tab("/")
  expect tab.texts(css("h2")) == ["Over the Fence"] and tab.count(css("[data-lot]")) == 10
  tab.click("Good Hedges")
  expect tab.texts(css("h2")) == ["Good Hedges"] and tab.count(css("[data-lot]")) == 15
  expect tab.count(css(".boundary-gate")) == 1
  expect tab.texts(css(".goals li"))[0] == "Compost 2 or fewer"
  tab.click("Your Own Street")
  expect tab.count(css(".boundary-gate")) == 3 and tab.count(css(".boundary-hedge")) == 2
}

test "How to play gives the rules and describes each piece" {
  tab = open_tab("/")
  tab.click("How to play")
  expect tab.texts(css(".cast li"))[1]
    == "Large family. Grows 3 cucumbers. Eats 3 zucchini, 3 tomatoes, 1 cucumber and 1 pumpkin."
  tab.click("Got it")
  expect tab.count(css("dialog")) == 0
}

test "the answers that are offered win the whole game, but only as your own streets" {
  set_time_limit(120s)
  (are_yours, ribbons) = each((true, 24), (false, 0))
  tab = open_blank_tab()
  if are_yours {
    sketches = Map.of(summers, summer => (summer.id, sketch.write(summer.answer)))
    tab.store(:local, "too-many-zucchini", "\{\"sketches\":{json.encode(sketches)}}")
  }

  tab.visit("/")
  for _ in 0..8 {
    show_answer(tab)
    run_harvest(tab)
    expect tab.count(css("dialog .met")) == 3
    tab.click("Next summer")
  }

  expect tab.count(css(".earned")) == ribbons and tab.texts(css("h2")) == ["Your Own Street"]
}

test "nothing that's pressed at random breaks the page" {
  set_time_limit(120s)
  open_tab("/").run_random_steps(80)
}
