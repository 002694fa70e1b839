// A ribbon is won for each goal that your own street meets. These tests all play Over the Fence.
import test_tabs { BrowserTab, becomes_true, css, open_blank_tab, open_tab }
import ./helpers {
  build_first_answer, gazette_tally, harvest_length, link_to, place, run_harvest, show_answer,
  wind_to,
}
import ./rules/almanac { over_the_fence }
import ./rules/sketch { street_of }

with test_tabs

const perfect: List<Text> = ["10 eaten", "8 preserved", "0 composted"]

// A link to Over the Fence, where `top_row` is the sketch of No. 1 to No. 5.
fn friends_link(top_row: Str) -> Text {
  link_to(over_the_fence, street_of("{top_row}\n=========\n*|S|B|.|~"))
}

fn ribbons(tab: BrowserTab) -> Int { tab.count(css(".earned")) }

fn swap_family_and_pickler(tab: BrowserTab) {
  tab.click("No. 4, large family")
  tab.click("No. 5, pickler")
}

test "a shown answer is harvested, and wins nothing" {
  tab = open_tab("/")
  show_answer(tab)
  run_harvest(tab)
  expect gazette_tally(tab) == perfect and ribbons(tab) == 0
  expect tab.texts(css("dialog .goals b")) == ["Met, with 0", "Met, with 0", "Met, with 3"]
  expect tab.has_text(css("dialog"), "No ribbon was kept")
  tab.reload()
  expect tab.attribute("Over the Fence", "data-tip") == "Over the Fence: 0 of 3 ribbons"
}

test "the goals and the Gazette say what somebody else's street met, and why it won nothing" {
  tab = open_tab(friends_link("P|G|U|F|."))
  expect tab.count(css(".no-ribbon")) == 0
  run_harvest(tab)
  for part in ["aside", "dialog"] {
    expect tab.texts(css("{part} .goals b")) == ["Met, with 1", "Missed, with 1", "Missed, with 1"]
    expect tab.texts(css("{part} .no-ribbon"))
      == ["No ribbon was kept, since this isn't your own street. Change it to make it yours."]
  }

  expect tab.count(css(".won")) == 0 and tab.texts(css("dialog .primary")) == ["Try another way"]
}

test "a friend's better street leaves you the ribbon that you had" {
  tab = open_tab("/")
  place(tab, "Pickler", 1)
  place(tab, "Large family", 4)
  run_harvest(tab)
  expect gazette_tally(tab) == ["9 eaten", "8 preserved", "1 composted"] and ribbons(tab) == 1
  tab.visit(friends_link(".|G|U|P|F"))
  run_harvest(tab)
  expect gazette_tally(tab) == perfect and ribbons(tab) == 1
}

test "an answer that you change is yours, and can win" {
  tab = open_tab("/")
  show_answer(tab)
  swap_family_and_pickler(tab)
  run_harvest(tab)
  expect gazette_tally(tab) == perfect and ribbons(tab) == 3
}

test "an answer that's the same as your street wins" {
  tab = open_tab("/")
  build_first_answer(tab)
  show_answer(tab)
  run_harvest(tab)
  expect gazette_tally(tab) == perfect and ribbons(tab) == 3
}

test "an answer that's the same as a street that you've set aside wins" {
  tab = open_tab("/")
  build_first_answer(tab)
  tab.visit(friends_link("P|G|U|F|."))
  tab.click("Clear")
  tab.reload()
  show_answer(tab)
  run_harvest(tab)
  expect gazette_tally(tab) == perfect and ribbons(tab) == 3
  expect tab.texts(css("dialog .won b")) == ["Won, with 0", "Won, with 0", "Won, with 3"]
  expect tab.count(css(".no-ribbon")) == 0 and tab.texts(css("dialog .primary")) == ["Next summer"]
}

test "saved ribbons stay, even if no street of yours would win them" {
  tab = open_blank_tab()
  tab.store(:local, "too-many-zucchini", `{"ribbons":{"fence":2,"glut":3}}`)
  tab.visit("/")
  show_answer(tab)
  run_harvest(tab)
  expect gazette_tally(tab) == perfect and ribbons(tab) == 5
}

// Things to do with a shown street that leave it on show, and still somebody else's.
type Detour =
  | redone
  | change_undone
  | clear_undone
  | put_down_again
  | shown_after_change
  | other_tab

test "no way of getting to somebody else's street wins its ribbons" {
  set_time_limit(120s)
  tab = open_tab("/")
  place(tab, "Pickler", 1)
  tab.visit(friends_link(".|G|U|F|P"))
  match Detour.all[each(0..Detour.all.size)] {
    :redone => {
      tab.click("Undo")
      tab.click("Redo")
    }
    :change_undone => {
      swap_family_and_pickler(tab)
      tab.click("Undo")
    }
    :clear_undone => {
      tab.click("Clear")
      tab.click("Undo")
    }
    :put_down_again => for _ in 0..2 { tab.click("No. 4, large family") }
    :shown_after_change => {
      swap_family_and_pickler(tab)
      show_answer(tab)
    }
    :other_tab => place(open_tab("/"), "Large family", 9)
  }

  run_harvest(tab)
  expect gazette_tally(tab) == perfect and ribbons(tab) == 0
}

type Viewing = played_out | wound_to_end | skipped | watched_again

test "however a harvest is watched, it wins just when the street is yours" {
  set_time_limit(120s)
  is_yours = each(true, false)
  tab = open_tab("/")
  tab.set_frame_rate(4)
  if is_yours { build_first_answer(tab) } else { show_answer(tab) }
  tab.click("Harvest!")
  tab.click("Hurry")
  match Viewing.all[each(0..Viewing.all.size)] {
    :played_out => expect becomes_true(20s, () => tab.is_visible("Close"))
    :wound_to_end => wind_to(tab, harvest_length(tab))
    :skipped => tab.click("Results")
    :watched_again => {
      wind_to(tab, harvest_length(tab))
      tab.click("Watch again")
      expect becomes_true(20s, () => tab.is_visible("Close"))
    }
  }

  expect tab.texts(css("aside .tally li")) == perfect
  expect ribbons(tab) == if is_yours { 3 } else { 0 }
  expect tab.count(css("aside .won")) == ribbons(tab)
}

test "a harvested answer wins once another tab has built it, and the ribbons outlast that street" {
  (watcher, builder) = (open_tab("/"), open_tab("/"))
  show_answer(watcher)
  run_harvest(watcher)
  expect gazette_tally(watcher) == perfect and ribbons(watcher) == 0
  build_first_answer(builder)
  expect ribbons(watcher) == 3 and watcher.count(css("dialog .won")) == 3
  builder.click("Clear")
  builder.reload()
  expect ribbons(watcher) == 3 and ribbons(builder) == 3
}

test "a street that stops being yours during its harvest wins nothing" {
  tab = open_tab("/")
  build_first_answer(tab)
  tab.visit(friends_link("P|G|U|F|."))
  tab.click("Clear")
  show_answer(tab)
  tab.click("Harvest!")

  // Another tab gets rid of the street that was set aside.
  tab.store(:local, "too-many-zucchini", `{}`)
  tab.click("Results")
  expect gazette_tally(tab) == perfect and ribbons(tab) == 0
}

test "a ribbon is kept for each goal that's met, and only once the harvest is over" {
  tab = open_tab("/")

  // The gardener's five spare zucchini all go to the family, who compost two. The grump's go
  // straight to the pickler.
  place(tab, "Large family", 1)
  place(tab, "Pickler", 4)
  tab.click("Harvest!")
  length = harvest_length(tab)
  wind_to(tab, length - 1)
  expect tab.count(css(".earned")) == 0
  wind_to(tab, length)
  expect tab.texts(css("aside .goals b")) == ["Won, with 2", "Missed, with 2", "Missed, with 1"]
  tab.reload()
  expect tab.count(css(".earned")) == 1
}
