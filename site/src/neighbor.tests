// What a neighbor does and says when they're asked to place a piece.
import test_tabs { css, open_tab }
import ./helpers {
  already_the_answer, ask_for_piece, gazette_tally, link_to, nudge_button, open_hint, open_summer,
  place, run_harvest,
}
import ./rules/almanac { grumps_row, over_the_fence, summers }
import ./rules/sketch { street_of }

with test_tabs

test "two presses build Over the Fence, a third changes nothing, and the street wins" {
  tab = open_summer("Over the Fence")
  open_hint(tab)
  expect ask_for_piece(tab) == "A neighbor put the large family at No. 4."
  expect tab.is_visible("No. 4, large family") and tab.is_visible("No. 5, lawn")
  expect ask_for_piece(tab) == "A neighbor put the pickler at No. 5."
    and tab.is_visible("No. 5, pickler")
  expect ask_for_piece(tab) == already_the_answer
  run_harvest(tab)
  expect gazette_tally(tab) == ["10 eaten", "8 preserved", "0 composted"]
  expect tab.attribute("Over the Fence", "data-tip") == "Over the Fence: 3 of 3 ribbons"
}

test "a piece in the way goes back to the tray, and the press is undone, redone and saved" {
  tab = open_summer("Over the Fence")
  open_hint(tab)
  place(tab, "Pickler", 4)
  tab.click(nudge_button)
  expect tab.is_visible("No. 4, large family") and tab.texts(css(".tray .left")) == ["0", "1"]
  tab.click("Undo")
  expect tab.is_visible("No. 4, pickler") and tab.texts(css(".tray .left")) == ["1", "0"]
  tab.click("Redo")
  tab.reload()
  expect tab.is_visible("No. 4, large family")
}

test "a piece that you've placed rightly is passed over, and gates follow the lots" {
  tab = open_summer("Across the Lane")
  open_hint(tab)
  place(tab, "Large family", 8)
  expect ask_for_piece(tab) == "A neighbor put the baker at No. 4."
  expect ask_for_piece(tab) == "A neighbor put the grump at No. 10."
  expect ask_for_piece(tab) == "A neighbor put a gate between No. 2 and No. 7."
  expect ask_for_piece(tab) == "A neighbor put a gate between No. 5 and No. 10."
  run_harvest(tab)
  expect gazette_tally(tab) == ["11 eaten", "9 preserved", "0 composted"]
}

test "a press ends a finished harvest, and keeps its ledger" {
  tab = open_summer("Good Hedges")
  open_hint(tab)
  run_harvest(tab)
  tab.press("escape")
  expect ask_for_piece(tab) == "A neighbor put a hedge between No. 4 and No. 5."
  expect tab.is_visible("Hedge") and tab.is_visible("No. 4 to No. 5, hedge")
  expect tab.is_focused(nudge_button) and tab.texts(css("#ledger h2")) == ["Last harvest"]
  expect tab.texts(css(".totals li")) == ["18 eaten", "1 preserved", "6 composted"]
  expect tab.is_visible("The street has changed since this harvest.")
  expect ask_for_piece(tab) == "A neighbor put a hedge between No. 4 and No. 9."
  run_harvest(tab)
  expect gazette_tally(tab) == ["18 eaten", "7 preserved", "0 composted"]
}

test "a spare hedge is taken away last" {
  tab = open_summer("Grumps' Row")
  open_hint(tab)
  tab.click("Hedge")
  tab.click("No. 1 to No. 2, fence")
  for deed in [
    "put the pickler at No. 2",
    "put the baker at No. 4",
    "put the sauce maker at No. 6",
    "put the large family at No. 9",
    "put the tomato plot at No. 10",
    "put the goat keeper at No. 12",
    "put a hedge between No. 2 and No. 7",
    "put a gate between No. 9 and No. 10",
    "put a gate between No. 9 and No. 14",
    "took away the hedge between No. 1 and No. 2",
  ] {
    expect tab.is_visible("No. 1 to No. 2, hedge")
    expect ask_for_piece(tab) == "A neighbor {deed}."
  }

  expect not tab.is_visible("No. 1 to No. 2, hedge")
  run_harvest(tab)
  expect gazette_tally(tab) == ["19 eaten", "12 preserved", "0 composted"]
}

test "each puzzle offers a piece before its answer, and the free street offers only an example" {
  tab = open_tab("/")
  for summer in summers {
    tab.click(summer.title)
    expect not tab.is_visible(nudge_button)
    open_hint(tab)
    expect tab.texts(css("details button"))
      == if summer.title == "Your Own Street" {
        ["Show me an example"]
      } else {
        [nudge_button, "Show me an answer"]
      }
  }
}

test "one Undo takes back a press that moved a gate and sent a hedge to the tray" {
  street = street_of("U|P|U|B|U\n- # - - -\nS|G|~|F#t\n==+===+==\n*|K|U|.|*")
  tab = open_tab(link_to(grumps_row, street))
  open_hint(tab)
  expect ask_for_piece(tab) == "A neighbor put a gate between No. 9 and No. 10."
  expect tab.is_enabled("Hedge") and not tab.is_visible("No. 7 to No. 12, gate")
  tab.click("Undo")
  expect tab.is_visible("No. 9 to No. 10, hedge") and tab.is_visible("No. 7 to No. 12, gate")
}

test "a press builds on a friend's street, and sets yours aside" {
  tab = open_summer("Over the Fence")
  open_hint(tab)
  place(tab, "Large family", 4)
  tab.visit(link_to(over_the_fence, street_of("F|G|U|.|P\n=========\n*|S|B|.|~")))
  expect ask_for_piece(tab) == "A neighbor put the large family at No. 4."
  tab.reload()
  expect tab.is_visible("No. 1, lawn") and tab.is_visible("No. 5, pickler")
  tab.click("Switch to my other street")
  expect tab.is_visible("No. 4, large family") and tab.is_visible("No. 5, lawn")
}

test "a press on a shown answer leaves its harvest running, and doesn't make it yours" {
  tab = open_summer("Over the Fence")
  open_hint(tab)
  tab.click("Show me an answer")
  tab.click("Harvest!")
  expect ask_for_piece(tab) == already_the_answer and tab.is_visible("Pause")
  tab.click("Results")
  expect tab.has_text(css("dialog"), "No ribbon was kept") and tab.count(css(".earned")) == 0
  tab.press("escape")
  tab.click("Undo")
  expect tab.is_visible("No. 4, lawn") and tab.is_disabled("Undo")
}

test "a press that changes nothing leaves a piece in hand" {
  tab = open_summer("Over the Fence")
  open_hint(tab)
  tab.click("Show me an answer")
  tab.click("No. 5, pickler")
  expect ask_for_piece(tab) == already_the_answer and tab.is_visible("Put it back")
}

test "two tabs take turns to press, and build one street" {
  (left, right) = (open_summer("Over the Fence"), open_summer("Over the Fence"))
  for tab in [left, right] { open_hint(tab) }
  expect ask_for_piece(left) == "A neighbor put the large family at No. 4."
  expect ask_for_piece(right) == "A neighbor put the pickler at No. 5."
  expect ask_for_piece(left) == already_the_answer
}
