// The neighbor's button can be pressed again and again. No message covers it, and from 900 pixels
// wide it stays under the mouse.
import json
import random
import test_tabs { BrowserTab, css, open_blank_tab, wait }
import ./helpers {
  already_the_answer, click_in_place, gazette_tally, hint_title, is_clear_of_messages, is_within,
  link_to, messages, nudge_button, open_hint, open_summer, place, puzzles, read_ledger, run_harvest,
  window_box,
}
import ./rules/almanac { good_hedges, grumps_row }
import ./rules/nudge { nudge, spot_to_nudge }
import ./rules/pieces { piece_at, set_piece, spots_of }
import ./rules/sketch
import ./rules/street { Edge, Street }
import ./rules/summer { Summer }
import ./words/descriptions { describe_nudge }

with test_tabs

// Aiming by pixels moves a test to a browser that has a layout, where a button can move away.
fn aim(tab: BrowserTab) {
  button = tab.bounding_box(nudge_button)
  tab.point_at(nudge_button, button.width / 2.0, button.height / 2.0)
}

fn click_twice(tab: BrowserTab) {
  aim(tab)
  click_in_place(tab)
  wait(1s)
  click_in_place(tab)
}

test "after a harvest, a second click places the second hedge, and the street wins" {
  set_time_limit(120s)
  (width, height) = each((1440, 900), (1280, 720), (1920, 1080))
  tab = open_summer("Good Hedges", window: (width, height))
  run_harvest(tab)
  tab.click("Close")
  open_hint(tab)
  click_twice(tab)
  expect messages(tab) == ["A neighbor put a hedge between No. 4 and No. 9."]
  run_harvest(tab)
  expect gazette_tally(tab) == ["18 eaten", "7 preserved", "0 composted"]
  expect tab.attribute("Good Hedges", "data-tip") == "Good Hedges: 3 of 3 ribbons"
}

test "after a harvest, two clicks move two households, and give no gate away" {
  set_time_limit(120s)
  tab = open_summer("Across the Lane", window: (1280, 720))
  place(tab, "Large family", 4)
  place(tab, "Baker", 7)
  place(tab, "Grump", 8)
  run_harvest(tab)
  tab.click("Close")
  open_hint(tab)
  click_twice(tab)
  expect ["No. 4, baker", "No. 7, grump", "No. 8, large family"].all(lot => tab.is_visible(lot))
  expect tab.texts(css(".tray .left")) == ["0", "0", "0", "2"]
}

test "on a friend's street, two clicks place two hedges, and set your own street aside" {
  set_time_limit(120s)
  tab = open_summer("Good Hedges", window: (1440, 900))
  open_hint(tab)
  tab.click(nudge_button)
  var friends = copy good_hedges.kit.bare
  friends.add_hedge(Edge(0, 1))
  tab.visit(link_to(good_hedges, friends))
  if not tab.is_visible(nudge_button) { open_hint(tab) }
  click_twice(tab)
  expect tab.is_visible("No. 4 to No. 5, hedge") and tab.is_visible("No. 4 to No. 9, hedge")
  expect tab.count(css(".boundary-hedge")) == 2 and tab.is_visible("Switch to my other street")
}

// Aims once, and then clicks until the street is the answer. Returns what the neighbor said of each
// piece.
fn click_to_the_answer(tab: BrowserTab, summer: Summer, start: Street) -> List<Text> {
  aim(tab)
  button = tab.bounding_box(nudge_button)
  var street = copy start, said = List<Text>()
  while spot_to_nudge(summer, street) is some(spot) {
    click_in_place(tab)
    said.push(messages(tab)[0])
    expect said.last() == describe_nudge(summer, street, spot)
    expect tab.bounding_box(nudge_button) == button and is_clear_of_messages(tab, nudge_button)
    street = nudge(summer, street, spot)
  }

  click_in_place(tab)
  expect messages(tab)[0] == already_the_answer
  said
}

test "nine clicks in one place build Grumps' Row from its bare street" {
  set_time_limit(120s)
  tab = open_summer("Grumps' Row", window: each((900, 600), (1280, 660)))
  open_hint(tab)
  said = click_to_the_answer(tab, grumps_row, grumps_row.kit.bare)
  expect said.size == 9 and said[8] == "A neighbor put a gate between No. 9 and No. 14."
}

// A street that can be harvested, and isn't the answer: it has no hedges, and its households are in
// the reverse order.
fn muddled(summer: Summer) -> Street {
  var street = copy summer.answer
  open = spots_of(street.grid).filter(spot => not summer.kit.is_fixed(spot))
  homes = open.filter(spot => piece_at(summer.answer, spot) is some(:house(_)))
  for i, home in homes {
    set_piece(edit street, home, piece_at(summer.answer, homes[homes.size - 1 - i]))
  }

  for spot in open {
    if piece_at(street, spot) == :hedge { set_piece(edit street, spot, none) }
  }

  street
}

type Builder = player | friend | friend_while_player_has_one
type Stage = unharvested | harvesting | harvested | rearranging

test "whatever a click changes, the button stays put, and the next click asks for the next piece" {
  set_time_limit(120s)

  // Each builder meets each stage in a short window and in a taller one. The rest is drawn.
  round = each(0..24)
  (builder, stage) = (Builder.all[round % 3], Stage.all[round % 4])
  var dice = random.new(u64(round))
  summer = puzzles[dice.below(puzzles.size)]
  width = 900 + dice.below(1100)
  height = if round < 12 { 340 + dice.below(320) } else { 660 + dice.below(540) }
  street = muddled(summer)
  saved = match builder {
    :player => street
    :friend => summer.kit.bare
    :friend_while_player_has_one => summer.answer
  }

  tab = open_blank_tab()
  tab.resize(width, height)
  sketches = json.encode(Map.of([summer], it => (it.id, sketch.write(saved))))
  tab.store(:local, "too-many-zucchini", "\{\"sketches\":{sketches}}")
  tab.visit(link_to(summer, street))
  match stage {
    :unharvested => {}
    :harvesting => tab.click("Harvest!")
    :harvested | :rearranging => {
      run_harvest(tab)
      tab.click("Close")
    }
  }

  if stage == :rearranging { tab.click("Rearrange") }
  open_hint(tab)
  tab.scroll_by(css(".story"), 0.0, F64(dice.below(250)))
  _ = click_to_the_answer(tab, summer, street)
}

test "a second click on the hint's title shuts it again" {
  tab = open_summer("Good Hedges", window: (1280, 720))
  title = tab.bounding_box(hint_title)
  open_hint(tab)
  expect tab.is_visible(nudge_button) and tab.bounding_box(hint_title) == title
  click_in_place(tab)
  expect not tab.is_visible(nudge_button)
}

test "beside the ledger, the neighbor's message doesn't cover their button" {
  tab = open_summer("Good Hedges", window: (900, 600))
  read_ledger(tab)
  open_hint(tab)
  tab.click(nudge_button)
  expect is_clear_of_messages(tab, nudge_button) and is_clear_of_messages(tab, css("#spotlight"))
}

test "on a phone, scrolling back down to the hint doesn't bring its button under the message" {
  set_time_limit(120s)
  (width, height) = each((320, 568), (390, 800))
  tab = open_summer("The Great Glut", window: (width, height))
  open_hint(tab)
  for _ in 0..13 {
    tab.click(nudge_button)
    tab.scroll_by(css("#spotlight"), 0.0, 2000.0)
    expect is_within(tab.bounding_box(nudge_button), window_box(width, height))
    expect not tab.bounding_box(css(".toast")).overlaps(tab.bounding_box(nudge_button))
  }
}
