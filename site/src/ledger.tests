// What the ledger lists, and how long it lasts.
import test_tabs { BrowserTab, becomes_true, css, open_tab }
import ./helpers {
  build_first_answer, harvest_good_hedges, harvest_length, harvest_own_street, ledger_rows, place,
  read_ledger, run_harvest, show_answer, wind_to,
}

with test_tabs

const changed = "The street has changed since this harvest."

fn totals(tab: BrowserTab) -> Text { tab.texts(css("#ledger .totals li")).join(", ") }

test "Good Hedges has 25 vegetables in 16 rows, with the composted ones first" {
  tab = harvest_good_hedges()
  expect tab.count(css("dialog")) == 0 and tab.is_focused(css("h2", text: "The ledger"))
  expect totals(tab) == "18 eaten, 1 preserved, 6 composted"
  expect tab.is_visible("25 vegetables in 16 rows.") and ledger_rows(tab).size == 16
  expect ledger_rows(tab)[..3] == [
    "2 cucumbers from No. 9 (9, 4, 3, 2, composted)",
    "4 zucchini from No. 5 (5, 4, 3, 2, composted)",
    "1 zucchini from No. 2 (2, 3, 8, eaten)",
  ]
}

test "the ledger comes when a harvest ends, whether it's watched or wound to its end" {
  tab = open_tab("/")
  tab.set_frame_rate(5)
  build_first_answer(tab)
  tab.click("Harvest!")
  expect tab.count(css("#ledger")) == 0
  if each(true, false) {
    tab.click("Hurry")
    expect becomes_true(20s, () => tab.is_visible("Close"))
    tab.click("Close")
  } else {
    wind_to(tab, harvest_length(tab))
  }

  expect totals(tab) == "10 eaten, 8 preserved, 0 composted"
  tab.click("Watch again")
  expect totals(tab) == "10 eaten, 8 preserved, 0 composted"
}

test "Rearrange keeps the ledger, which says whenever the street differs" {
  tab = harvest_good_hedges()
  rows = ledger_rows(tab)
  tab.click("Rearrange")
  expect tab.is_visible("Last harvest") and not tab.is_visible(changed)
  tab.click("Hedge")
  tab.click("No. 3 to No. 4, fence")
  expect tab.is_visible(changed) and ledger_rows(tab) == rows
  expect totals(tab) == "18 eaten, 1 preserved, 6 composted"
  tab.click("Undo")
  expect not tab.is_visible(changed)
  tab.click("Redo")
  read_ledger(tab)
  expect totals(tab) == "18 eaten, 4 preserved, 3 composted" and not tab.is_visible(changed)
  expect ledger_rows(tab).size == 17
    and ledger_rows(tab)[..2] == [
      "1 zucchini from No. 3 (3, 2, composted)",
      "2 cucumbers from No. 9 (9, 4, 5, 10, composted)",
    ]
}

test "it outlasts an answer, another tab's move and a harvest that's refused" {
  tab = open_tab("/")
  build_first_answer(tab)
  run_harvest(tab)
  tab.click("Try another way")
  rows = ledger_rows(tab)
  place(open_tab("/"), "No. 5, pickler", 9)
  expect tab.is_visible(changed) and ledger_rows(tab) == rows
  tab.click("Clear")
  tab.click("Harvest!")
  tab.click("Over the Fence")
  expect tab.is_visible(changed) and ledger_rows(tab) == rows

  // The answer is the very street that was harvested.
  show_answer(tab)
  expect not tab.is_visible(changed) and ledger_rows(tab) == rows
}

type Ending = next_harvest | other_summer | reload

test "it goes at the next Harvest, on leaving the summer, or on a reload" {
  tab = harvest_good_hedges()
  expect tab.count(css("#ledger")) == 1
  match Ending.all[each(0..Ending.all.size)] {
    :next_harvest => {
      tab.click("Rearrange")
      tab.click("Harvest!")
      expect tab.count(css("#ledger")) == 0

      // A harvest that's left partway has no ledger.
      tab.click("Rearrange")
    }
    :other_summer => {
      tab.click("Over the Fence")
      tab.click("Good Hedges")
    }
    :reload => tab.reload()
  }

  expect tab.count(css("#ledger")) == 0
}

test "pressing a lot leaves only the rows that grew or stopped there" {
  tab = harvest_good_hedges()
  all = ledger_rows(tab)
  tab.click("No. 2, grump")
  expect ledger_rows(tab) == all[..3] + ["1 zucchini from No. 2 (2, 3, 4, preserved)"]
  expect tab.is_visible("8 of the 25 vegetables grew or stopped at No. 2.")
  expect tab.attribute("No. 2, grump", "aria-pressed") == "true"
  tab.click("No. 6, lawn")
  expect ledger_rows(tab).is_empty()
  expect tab.is_visible("None of the 25 vegetables grew or stopped at No. 6.")
  tab.click("Show all")
  expect ledger_rows(tab) == all and tab.is_focused(css("#ledger h2"))

  // A second press on the lot brings them all back too.
  tab.press_in("No. 2, grump", "enter")
  expect ledger_rows(tab).size == 4
  tab.press("enter")
  expect ledger_rows(tab) == all
}

test "a plot's vegetables belong to the plot, and to the home that picked them" {
  tab = harvest_own_street([("Keen gardener", 1), ("Zucchini plot", 2), ("Pickler", 4)])
  rows = ledger_rows(tab)
  expect totals(tab) == "1 eaten, 0 preserved, 12 composted"
    and rows == [
      "4 zucchini from No. 2 (1, composted)",
      "3 tomatoes from No. 4 (4, composted)",
      "5 zucchini from No. 1 (1, composted)",
      "1 zucchini from No. 1 (1, eaten)",
    ]
  tab.click("No. 2, zucchini plot")
  expect ledger_rows(tab) == rows[..1]
  tab.click("No. 1, keen gardener")
  expect ledger_rows(tab) == [rows[0], rows[2], rows[3]]
  expect tab.is_visible("10 of the 13 vegetables grew or stopped at No. 1.")

  // After Rearrange, all the rows show, and the same press picks the gardener up.
  tab.click("Rearrange")
  tab.click("No. 1, keen gardener")
  expect ledger_rows(tab) == rows and tab.is_visible("Put it back")
}

test "reading the ledger changes no street and no ribbon" {
  tab = open_tab("/")
  build_first_answer(tab)
  run_harvest(tab)
  saved = tab.stored(:local, "too-many-zucchini")
  tab.click("Read the ledger")
  for row in ledger_rows(tab) { tab.click(row) }
  for number in 1..=10 { tab.click(css(".lookup:nth-of-type({number})")) }
  tab.press("backspace")
  tab.click("Rearrange")
  for row in ledger_rows(tab) { tab.click(row) }
  expect saved is not none and tab.stored(:local, "too-many-zucchini") == saved
  expect tab.count(css(".earned")) == 3 and not tab.is_visible(changed)

  // Nor has it left anything to undo.
  tab.click("Undo")
  expect tab.is_visible("No. 5, lawn") and tab.is_visible(changed)
}
