// Two tabs share one saved game, and a friend's link usually opens a second tab.
import random
import test_tabs { BrowserTab, open_tab }
import ./helpers { build_first_answer, link_to_answer, place }
import ./rules/almanac { over_the_fence }

with test_tabs

test "a move in an older tab keeps what was built in another" {
  (older, newer) = (open_tab("/"), open_tab("/"))
  place(newer, "Pickler", 1)
  newer.close()
  place(older, "Large family", 4)
  older.reload()
  expect older.is_visible("No. 1, pickler") and older.is_visible("No. 4, large family")
}

test "leaving a friend's street by Undo keeps what was built in another tab" {
  (home, visitor) = (open_tab("/"), open_tab(link_to_answer(over_the_fence)))
  place(home, "Pickler", 1)
  expect visitor.is_visible("No. 5, pickler")
  visitor.click("Undo")
  home.reload()
  expect home.is_visible("No. 1, pickler") and visitor.is_visible("No. 1, pickler")
}

test "a tab that was hidden has caught up when it comes back" {
  (away, other) = (open_tab("/"), open_tab("/"))
  away.hide()
  place(other, "Pickler", 1)
  away.show()
  expect away.is_visible("No. 1, pickler")
}

test "two tabs that play different summers keep each other's streets" {
  (first, second) = (open_tab("/"), open_tab("/"))
  second.click("Across the Lane")
  place(first, "Pickler", 1)
  place(second, "Baker", 4)
  first.reload()
  expect first.is_visible("No. 4, baker")
  first.click("Over the Fence")
  expect first.is_visible("No. 1, pickler")
}

test "play in another summer leaves this tab's harvest and its Undo alone" {
  (watcher, other) = (open_tab("/"), open_tab("/"))
  build_first_answer(watcher)
  watcher.click("Harvest!")
  other.click("Across the Lane")
  place(other, "Baker", 4)
  expect watcher.is_visible("Pause") and watcher.is_enabled("Undo")
}

test "a move that couldn't be saved outlasts another tab's save" {
  (tab, other) = (open_tab("/"), open_tab("/"))
  tab.set_storage_full(true)
  place(tab, "Pickler", 1)
  tab.set_storage_full(false)
  other.click("Across the Lane")
  expect tab.is_visible("No. 1, pickler")
}

type Side = left | right
type Turn = move | undo | redo

// The pickler's house number, and those that Undo and Redo lead to in the tab that moved it last.
data Model { number: Int, mover: Side, before: List<Int> = [], after: List<Int> = [] }

fn move_pickler(tab: BrowserTab, from: Int) -> Int {
  to = match from {
    1 => 4
    4 => 5
    5 => 9
    else => 1
  }

  place(tab, "No. {from}, pickler", to)
  to
}

test "two tabs show one street, and neither undoes the other's moves" {
  set_time_limit(120s)
  first = open_tab("/")
  place(first, "Pickler", 1)
  first.reload()
  tabs = [first, open_tab("/")]
  var model = Model { number: 1, mover: :left }

  // Opening a tab is slow, so this is one long session and not many short ones.
  var rng = random.new(1), side = Side.left
  for _ in 0..80 {
    if rng.below(2) == 0 { side = Side.all[rng.below(2)] }
    match Turn.all[rng.below(3)] {
      :move => {
        if side != model.mover { model = Model { number: model.number, mover: side } }
        model.before.push(model.number)
        model.after.clear()
        model.number = move_pickler(tabs[Int(side)], model.number)
      }
      :undo => {
        tabs[Int(side)].press("ctrl+z")
        if side == model.mover and model.before.pop() is some(number) {
          model.after.push(replace(edit model.number, number))
        }
      }
      :redo => {
        tabs[Int(side)].press("ctrl+shift+z")
        if side == model.mover and model.after.pop() is some(number) {
          model.before.push(replace(edit model.number, number))
        }
      }
    }

    for tab in tabs { expect tab.is_visible("No. {model.number}, pickler") }
  }
}
