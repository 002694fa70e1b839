// What the ledger says about one vegetable.
import test_tabs { BrowserTab, css }
import ./helpers { harvest_good_hedges, harvest_own_street, ledger_rows }

with test_tabs

const wanderers = "4 zucchini from No. 5 (5, 4, 3, 2, composted)"

fn stops(tab: BrowserTab) -> List<Text> { tab.texts(css("#ledger .stop")) }

fn which(tab: BrowserTab) -> Text { tab.texts(css(".stepper p")).join("") }

test "each giver's stop lists the neighbors and gives a reason, even for a tie at 0" {
  tab = harvest_good_hedges()
  tab.click(wanderers)
  expected: List<Text> = [
    "A No. 5, keen gardener No. 4 wanted 0. No. 10 wanted 0. "
      + "Gave it to No. 4, the lowest number in a tie.",
    "B No. 4, sauce maker No. 3 wanted 0. No. 5 already had it. No. 9 wanted 0. "
      + "Gave it to No. 3, the lowest number in a tie.",
    "C No. 3, grump No. 2 wanted 0. No. 4 already had it. No. 8 wanted 0. "
      + "Gave it to No. 2, the lowest number in a tie.",
    "D No. 2, grump No. 3 already had it. Composted it, since every neighbor had had it.",
  ]
  expect stops(tab) == expected

  // The hedge would have stopped this very trip.
  tab.click("Rearrange")
  tab.click("Hedge")
  tab.click("No. 3 to No. 4, fence")
  expect stops(tab) == expected
  tab.click(wanderers)
  expect stops(tab).is_empty()
}

test "each of a row's vegetables has the appetites of its own moment" {
  tab = harvest_good_hedges()
  tab.click("2 zucchini from No. 3 (3, 8, eaten)")
  first: List<Text> = [
    "A No. 3, grump No. 2 wanted 0. No. 4 wanted 1. No. 8 wanted 2. Gave it to No. 8, the hungriest.",
    "B No. 8, baker Ate it, and had room for 1 more.",
  ]
  expect which(tab) == "Zucchini 1 of 2 Turn 2 in the picking" and stops(tab) == first
  tab.click("Next vegetable")
  expect which(tab) == "Zucchini 2 of 2 Turn 11 in the picking"
    and stops(tab) == [
      "A No. 3, grump No. 2 wanted 0. No. 4 wanted 0. No. 8 wanted 1. Gave it to No. 8, the hungriest.",
      "B No. 8, baker Ate it, and had no room left.",
    ]
  tab.click("Next vegetable")
  expect stops(tab) == first

  // Another row starts from its own first vegetable.
  tab.click("Next vegetable")
  tab.click(wanderers)
  expect which(tab).starts_with("Zucchini 1 of 4")
  tab.click("Previous vegetable")
  expect which(tab).starts_with("Zucchini 4 of 4")
}

test "a lone neighbor is the only one left, and a tie can be above 0" {
  tab = harvest_good_hedges()
  tab.click("1 zucchini from No. 2 (2, 3, 4, preserved)")
  expect stops(tab) == [
    "A No. 2, grump No. 3 wanted 0. Gave it to No. 3, the only one left.",
    "B No. 3, grump No. 2 already had it. No. 4 wanted 1. No. 8 wanted 1. "
      + "Gave it to No. 4, the lowest number in a tie.",
    "C No. 4, sauce maker Preserved it, and had no room left.",
  ]
}

test "a composter with no neighbors says so" {
  tab = harvest_own_street([("Keen gardener", 1), ("Zucchini plot", 2), ("Pickler", 4)])
  holders = ["No. 1, keen gardener", "No. 4, pickler", "No. 1, keen gardener"]
  for i, holder in holders {
    tab.click(ledger_rows(tab)[i])
    expect stops(tab) == ["A {holder} Composted it, since there were no neighbors."]
  }
}

test "a chosen row stays chosen until a lot's press hides it" {
  tab = harvest_good_hedges()
  tab.click(wanderers)
  tab.click("Results")
  tab.click("Close")
  tab.click("No. 4, sauce maker")
  expect stops(tab).size == 4
  tab.click("No. 8, baker")
  tab.click("Show all")
  expect stops(tab).is_empty()
}
