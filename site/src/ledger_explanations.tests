// What the ledger says about one vegetable.
import test_tabs { BrowserTab, css, open_tab }
import ./helpers {
  click_in_place, corner_street, harvest_good_hedges, harvest_own_street, ledger_rows, link_to,
  read_ledger,
}
import ./rules/almanac { own_street }

with test_tabs

const wanderers = "4 zucchini from No. 5 (5, 4, 3, 2, composted)"

fn stops(tab: BrowserTab) -> List<Text> { tab.texts(css("#ledger .stop")) }

fn which(tab: BrowserTab) -> Text { tab.texts(css(".stepper p")).join("") }

test "each giver's stop lists the neighbors and gives a reason, even for a tie at 0" {
  tab = harvest_good_hedges()
  tab.click(wanderers)
  expected: List<Text> = [
    "A No. 5, keen gardener No. 4 wanted 0. No. 10 wanted 0. "
      + "Gave it to No. 4, the lowest number in a tie.",
    "B No. 4, sauce maker No. 3 wanted 0. No. 5 already had it. No. 9 wanted 0. "
      + "Gave it to No. 3, the lowest number in a tie.",
    "C No. 3, grump No. 2 wanted 0. No. 4 already had it. No. 8 wanted 0. "
      + "Gave it to No. 2, the lowest number in a tie.",
    "D No. 2, grump No. 3 already had it. Composted it, since every neighbor had had it.",
  ]
  expect stops(tab) == expected

  // The hedge would have stopped this very trip.
  tab.click("Rearrange")
  tab.click("Hedge")
  tab.click("No. 3 to No. 4, fence")
  expect stops(tab) == expected
  tab.click(wanderers)
  expect stops(tab).is_empty()
}

test "each of a row's vegetables has the appetites of its own moment" {
  tab = harvest_good_hedges()
  tab.click("2 zucchini from No. 3 (3, 8, eaten)")
  first: List<Text> = [
    "A No. 3, grump No. 2 wanted 0. No. 4 wanted 1. No. 8 wanted 2. Gave it to No. 8, the hungriest.",
    "B No. 8, baker Ate it, and had room for 1 more.",
  ]
  expect which(tab) == "Zucchini 1 of 2 Turn 2 in the picking" and stops(tab) == first
  tab.click("Next vegetable")
  expect which(tab) == "Zucchini 2 of 2 Turn 11 in the picking"
    and stops(tab) == [
      "A No. 3, grump No. 2 wanted 0. No. 4 wanted 0. No. 8 wanted 1. Gave it to No. 8, the hungriest.",
      "B No. 8, baker Ate it, and had no room left.",
    ]
  tab.click("Next vegetable")
  expect stops(tab) == first

  // Another row starts from its own first vegetable.
  tab.click("Next vegetable")
  tab.click(wanderers)
  expect which(tab).starts_with("Zucchini 1 of 4")
  tab.click("Previous vegetable")
  expect which(tab).starts_with("Zucchini 4 of 4")
}

test "a lone neighbor is the only one left, and a tie can be above 0" {
  tab = harvest_good_hedges()
  tab.click("1 zucchini from No. 2 (2, 3, 4, preserved)")
  expect stops(tab) == [
    "A No. 2, grump No. 3 wanted 0. Gave it to No. 3, the only one left.",
    "B No. 3, grump No. 2 already had it. No. 4 wanted 1. No. 8 wanted 1. "
      + "Gave it to No. 4, the lowest number in a tie.",
    "C No. 4, sauce maker Preserved it, and had no room left.",
  ]
}

test "a composter with no neighbors says so" {
  tab = harvest_own_street([("Keen gardener", 1), ("Zucchini plot", 2), ("Pickler", 4)])
  holders = ["No. 1, keen gardener", "No. 4, pickler", "No. 1, keen gardener"]
  for i, holder in holders {
    tab.click(ledger_rows(tab)[i])
    expect stops(tab) == ["A {holder} Composted it, since there were no neighbors."]
  }
}

test "a chosen row stays chosen until a lot's press hides it" {
  tab = harvest_good_hedges()
  tab.click(wanderers)
  tab.click("Results")
  tab.click("Close")
  tab.click("No. 4, sauce maker")
  expect stops(tab).size == 4
  tab.click("No. 8, baker")
  tab.click("Show all")
  expect stops(tab).is_empty()
}

// One attribute of each of the route's parts of this class, in order.
fn drawn(tab: BrowserTab, class: Str, attribute: Str) -> List<Text> {
  List.filled_by(
    tab.count(css(".trail .{class}")),
    i => tab.attribute(css(".trail > :nth-child({i + 1} of .{class})"), attribute) else "",
  )
}

test "a chosen row's route is drawn with its arrows, and stays while the street is rebuilt" {
  tab = harvest_good_hedges()
  expect tab.count(css(".trail")) == 0
  tab.click(wanderers)
  for step in ["Rearrange", "Hedge", "No. 3 to No. 4, fence", "Undo"] {
    tab.click(step)
    expect drawn(tab, "way", "d")
      == ["M854.0 134.0 L674.0 134.0", "M674.0 134.0 L494.0 134.0", "M494.0 134.0 L314.0 134.0"]
    expect drawn(tab, "arrow", "transform").map(it => it.ends_with("rotate(180)"))
      == [true, true, true]
    expect tab.texts(css(".trail .letter")) == ["A", "B", "C", "D"]
    expect drawn(tab, "letter", "transform")[3] == "translate(314.0 134.0)"
  }

  tab.click("Harvest!")
  expect tab.count(css(".trail")) == 0
}

test "the route goes the way that the gift did, even once the street has been cleared" {
  tab = open_tab(link_to(own_street, corner_street))
  read_ledger(tab)
  tab.click("2 zucchini from No. 1 (1, 8, preserved)")
  tab.click("Clear")
  expect drawn(tab, "way", "d") == ["M134.0 134.0 L314.0 134.0 L314.0 314.0"]
  expect drawn(tab, "arrow", "transform")
    == ["translate(198.8 134.0) rotate(0)", "translate(314.0 198.8) rotate(90)"]
  expect stops(tab)[1] == "B No. 8, pickler Preserved it, and had room for 3 more."
}

test "a plot's route begins at the plot" {
  tab = harvest_own_street([("Keen gardener", 1), ("Zucchini plot", 2)])
  tab.click("4 zucchini from No. 2 (1, composted)")
  expect drawn(tab, "picking", "d") == ["M314.0 134.0 L134.0 134.0"]
  expect drawn(tab, "letter", "transform") == ["translate(134.0 134.0)"]
}

fn verdict(tab: BrowserTab) -> Text { tab.texts(css(".verdict")).join("") }

fn framed(tab: BrowserTab, label: Str) -> Text? {
  tab.attribute(css("#board .verdict-frame", text: label), "transform")
}

fn lot_at(tab: BrowserTab, number: Int) -> Text? {
  tab.attribute(css("[data-lot='{number}']"), "transform")
}

test "a last chance is named and framed, for the street that was harvested" {
  tab = harvest_good_hedges()
  for step in [wanderers, "Rearrange", "Hedge", "No. 3 to No. 4, fence", "Undo", "Redo"] {
    tab.click(step)
    expect verdict(tab) == "Last chance: No. 3. There was room at No. 13, 2 gifts away."
    expect framed(tab, "Last chance") == lot_at(tab, 3) and framed(tab, "Room") == lot_at(tab, 13)
  }

  read_ledger(tab)
  tab.click("2 cucumbers from No. 9 (9, 4, 5, 10, composted)")
  expect verdict(tab) == "Last chance: No. 9. There was room at No. 13, 2 gifts away."
  expect framed(tab, "Last chance") == lot_at(tab, 9) and framed(tab, "Room") == lot_at(tab, 13)
  tab.click(ledger_rows(tab)[16])
  expect verdict(tab) == "" and tab.count(css(".verdict-frame")) == 0
}

test "there's no room if the summer ends with none, whatever there was at the time" {
  tab = harvest_own_street([("Grump", 1), ("Grump", 2), ("Grump", 3), ("Baker", 4)])
  expect tab.texts(css(".totals li")) == ["3 eaten", "0 preserved", "5 composted"]
  rows = ledger_rows(tab)
  expect rows.size == 5 and rows[0] == "2 zucchini from No. 2 (2, 1, composted)"
  for step in [rows[0], "Next vegetable"] {
    tab.click(step)
    expect verdict(tab) == "No room. When the summer ended, no home had room for zucchini."
    expect tab.count(css(".verdict-frame")) == 0
  }
}

test "there's no way to room that nobody adjoins" {
  tab = harvest_own_street([("Keen gardener", 1), ("Zucchini plot", 2), ("Pickler", 4)])
  for i, home in ["No. 4", "No. 1", "No. 4"] {
    tab.click(ledger_rows(tab)[i])
    expect verdict(tab)
      == "No way. There was room at {home}, but no gifts could have taken it there."
  }
}

test "a row can be pressed anywhere along it, and not only on its name" {
  set_time_limit(120s)
  tab = harvest_good_hedges()
  row = css("#ledger tbody tr:nth-child(2)")
  tab.point_at(row, tab.bounding_box(row).width - 30.0, 20.0)
  click_in_place(tab)
  expect which(tab).starts_with("Zucchini 1 of 4")
}
