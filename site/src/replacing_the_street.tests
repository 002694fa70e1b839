// Nothing that refers to a street may outlast a change to it.
import test_tabs { BrowserTab, css, open_tab, wait }
import ./helpers { link_to_answer, nudge_button, open_hint, place, show_answer }
import ./rules/almanac { over_the_fence }

with test_tabs

type Interruption =
  | undo
  | redo
  | clear
  | answer
  | nudge
  | link
  | other_summer
  | other_tab
  | other_street

// The first summer, ready to harvest, with a street set aside, a step to undo and one to redo.
fn open_built_street() -> BrowserTab {
  tab = open_tab("/")
  place(tab, "Pickler", 1)
  interrupt(tab, :link)
  tab.click("Clear")
  place(tab, "Large family", 1)
  place(tab, "Pickler", 4)
  place(tab, "No. 4, pickler", 9)
  tab.click("Undo")
  tab
}

fn interrupt(tab: BrowserTab, interruption: Interruption) {
  match interruption {
    :undo => tab.click("Undo")
    :redo => tab.click("Redo")
    :clear => tab.click("Clear")
    :answer => show_answer(tab)
    :nudge => {
      open_hint(tab)
      tab.click(nudge_button)
    }
    :link => tab.visit(link_to_answer(over_the_fence))
    :other_summer => tab.click("Good Hedges")
    :other_tab => place(open_tab("/"), "No. 4, pickler", 5)
    :other_street => tab.click("Switch to my other street")
  }
}

test "each way of replacing the street ends its harvest, and wins no ribbon" {
  set_time_limit(120s)
  tab = open_built_street()
  tab.click("Harvest!")
  expect tab.is_visible("Pause")
  interrupt(tab, Interruption.all[each(0..Interruption.all.size)])
  expect tab.is_visible("Harvest!") and tab.count(css(".traveler")) == 0
  wait(1m)
  expect tab.count(css(".earned")) == 0
}

test "each way of replacing the street lets go of the piece in hand" {
  set_time_limit(120s)
  tab = open_built_street()
  tab.click("No. 4, pickler")
  expect tab.is_visible("Put it back")
  interrupt(tab, Interruption.all[each(0..Interruption.all.size)])
  expect not tab.is_visible("Put it back")
}
