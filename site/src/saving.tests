// What the browser keeps between visits.
import test_tabs { css, open_blank_tab, open_tab }
import ./helpers { build_first_answer, open_hint, open_summer, place, run_harvest }

with test_tabs

test "a reload keeps the summer, each street and the best ribbons" {
  tab = open_tab("/")
  build_first_answer(tab)
  run_harvest(tab)
  tab.click("Try another way")
  place(tab, "No. 5, pickler", 9)
  run_harvest(tab)
  tab.click("Next summer")
  tab.reload()
  expect tab.texts(css("h2")) == ["The Plot Thickens"]
  expect tab.count(css(".earned")) == 3 and tab.count(css("nav :first-child .earned")) == 3
  tab.click("Over the Fence")
  expect tab.is_visible("No. 9, pickler")
}

test "looking at the example doesn't cost you your own street" {
  tab = open_summer("Your Own Street")
  place(tab, "Baker", 1)
  open_hint(tab)
  tab.click("Show me an example")
  expect tab.is_visible("No. 1, lawn")
  tab.click("Over the Fence")
  tab.click("Your Own Street")
  expect tab.is_visible("No. 1, baker")
}

test "a save from before streets were set aside still opens" {
  tab = open_blank_tab()
  tab.store(
    :local,
    "too-many-zucchini",
    `{"current":"lane","sketches":{"lane":"G|U|*|B|S\n==+======\n~|.|.|P|."},"ribbons":{"fair":1}}`,
  )
  tab.visit("/")
  expect tab.is_visible("No. 4, baker") and tab.is_visible("No. 2 to No. 7, gate")
  expect tab.count(css(".earned")) == 1
}

test "a saved street that doesn't fit its summer is ignored" {
  tab = open_blank_tab()
  tab.store(
    :local,
    "too-many-zucchini",
    `{"current":"gone","sketches":{"fence":"P|P\n===\nP|P"},"ribbons":{"lane":2}}`,
  )
  tab.visit("/")
  expect tab.is_visible("No. 2, keen gardener") and tab.count(css(".earned")) == 2
}

test "the game can be played when nothing can be saved" {
  tab = open_tab("/")
  tab.set_storage_full(true)
  build_first_answer(tab)
  run_harvest(tab)
  expect tab.count(css("dialog .won")) == 3
}
