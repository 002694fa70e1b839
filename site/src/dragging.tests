// Dragging a piece with a mouse or a finger, and what the page says of one that's taken away.
import json { Json }
import random
import test_tabs { BrowserTab, css, open_tab, wait }
import ./helpers { expect_clear_messages, messages, open_summer, place }
import ./rules/almanac { own_street }
import ./rules/pieces { all_pieces, count_of, piece_at, spots_of }
import ./rules/street { Street }
import ./words/descriptions { spot_name }

with test_tabs

test "a piece is dragged from the tray, along the street, and off it again" {
  tab = open_tab("/")
  tab.drag("Pickler", "No. 4, lawn")
  tab.drag("No. 4, pickler", "No. 9, lawn")
  expect tab.is_visible("No. 4, lawn") and tab.count(css(".held, .dragged")) == 0
  tab.drag("No. 9, pickler", "No. 3, grump")
  expect tab.has_text(css(".toast"), "That was here first")
  tab.drag("No. 9, pickler", css("h1"))
  expect tab.is_visible("No. 9, lawn") and tab.texts(css(".left")) == ["1", "1"]
  place(tab, "Pickler", 5)
  expect tab.is_visible("No. 5, pickler")
}

test "a dragged gate snaps to the nearest boundary" {
  tab = open_summer("Across the Lane")
  tab.hover("Gate")
  tab.pointer_down()
  tab.point_at(css("#board > svg"), 300.0, 215.0)
  tab.pointer_up()
  expect tab.is_visible("No. 2 to No. 7, gate") and tab.count(css(".inviting")) == 0
}

test "Escape calls off a drag" {
  tab = open_tab("/")
  tab.hover("Pickler")
  tab.pointer_down()
  tab.point_at(css("#board > svg"), 100.0, 100.0)
  expect tab.count(css(".dragged")) == 1 and tab.name_of(css(".aimed")) == "No. 1, lawn"
  tab.press("escape")
  tab.pointer_up()
  expect tab.is_visible("No. 1, lawn") and tab.count(css(".dragged, .inviting")) == 0
}

test "a finger drags on a phone, and an interrupted touch moves nothing" {
  tab = open_tab("/")
  tab.resize(390, 844)
  tab.tap("Pickler")
  tab.tap("No. 4, lawn")
  tab.finger_down("No. 4, pickler", 40.0, 40.0)
  tab.finger_move("No. 9, lawn", 40.0, 40.0)
  tab.cancel_touch()
  expect tab.is_visible("No. 4, pickler") and tab.count(css(".dragged")) == 0
  tab.finger_down("No. 4, pickler", 40.0, 40.0)
  tab.finger_move("No. 9, lawn", 40.0, 40.0)
  tab.finger_up()
  expect tab.is_visible("No. 9, pickler")
}

test "a piece that's dropped on the tray doesn't land on the street beneath it" {
  tab = open_tab("/")
  tab.resize(390, 700)
  tab.finger_down("Pickler", 20.0, 10.0)
  tab.finger_move("Pickler", 20.0, 70.0)
  expect tab.count(css(".dragged")) == 1 and tab.count(css(".aimed")) == 0
  tab.finger_up()
  expect tab.texts(css(".left")) == ["1", "1"]
}

test "a press doesn't drag a piece that the keyboard has since moved" {
  tab = open_summer("Your Own Street")
  tab.click("No. 8, sauce maker")
  tab.hover("No. 9, baker")
  tab.pointer_down()
  tab.press("enter")
  expect tab.is_visible("No. 8, baker") and tab.is_visible("No. 9, sauce maker")
  tab.point_at(css("#board > svg"), 100.0, 100.0)
  tab.pointer_up()
  expect tab.is_visible("No. 9, sauce maker") and tab.is_visible("No. 1, lawn")
}

test "Backspace puts back the piece in hand, and calls off a press that hasn't moved yet" {
  set_time_limit(120s)
  tab = open_summer("Your Own Street")
  tab.click("No. 8, sauce maker")
  tab.hover("No. 9, baker")
  tab.pointer_down()
  tab.press("backspace")
  tab.point_at(css("#board > svg"), 100.0, 100.0)
  tab.pointer_up()
  expect tab.is_visible("No. 8, lawn") and tab.is_visible("No. 9, baker")
  expect tab.is_visible("No. 1, lawn") and messages(tab).is_empty()
}

test "a swipe that takes a house off the street says so, and Undo brings it back" {
  set_time_limit(120s)
  tab = open_summer("Your Own Street", window: (390, 800))
  tab.finger_down("No. 15, keen gardener", 30.0, 10.0)
  tab.finger_move("No. 15, keen gardener", 30.0, -240.0)
  tab.finger_up()
  expect tab.is_visible("No. 15, lawn")
  expect messages(tab) == ["You took away the keen gardener at No. 15."]
  expect_clear_messages(tab, 390, 800)
  tab.tap("Undo")
  expect tab.is_visible("No. 15, keen gardener") and tab.is_disabled("Undo")
}

test "a hedge that's dragged off the street gets a message, and one from the tray doesn't" {
  set_time_limit(120s)
  tab = open_summer("Good Hedges")
  tab.click("Hedge")
  tab.click("No. 4 to No. 5, fence")
  tab.press("escape")
  tab.drag("No. 4 to No. 5, hedge", css("h1"))
  expect messages(tab) == ["You took away the hedge between No. 4 and No. 5."]
  tab.click("Dismiss")
  tab.drag("Hedge", css("h1"))
  expect messages(tab).is_empty() and tab.texts(css(".left")) == ["2"]
}

test "a piece from the tray that's dropped on another says that it took that one away" {
  tab = open_tab("/")
  tab.drag("Pickler", "No. 4, lawn")
  expect messages(tab).is_empty()
  tab.drag("Large family", "No. 4, pickler")
  expect messages(tab) == ["You took away the pickler at No. 4."]
}

test "a plot or a gate that's dragged off is named, but a piece that's put back isn't" {
  set_time_limit(120s)
  tab = open_summer("Your Own Street", window: (1440, 900))
  tab.drag("No. 7, tomato plot", css("h1"))
  expect messages(tab) == ["You took away the tomato plot at No. 7."]
  tab.drag("No. 8 to No. 14, gate", css("h1"))
  expect messages(tab) == ["You took away the gate between No. 8 and No. 14."]
  tab.click("Dismiss")
  tab.click("No. 9, baker")
  tab.click("Put it back")
  expect tab.is_visible("No. 9, lawn") and messages(tab).is_empty()
}

data Saved { sketches: Map<Text, Text> }

Saved is Json

fn saved_street(tab: BrowserTab) -> Street {
  saved = json.decode<Saved>(tab.stored(:local, "too-many-zucchini") else panic("nothing is saved"))
  own_street.read_street(saved.sketches.get(own_street.id) else "") else own_street.opening()
}

// A message for each piece that the street has fewer of than it had.
fn losses(was: Street, now: Street) -> List<Text> {
  spots_of(was.grid).filter_map(spot => {
    piece = try piece_at(was, spot)
    if piece_at(now, spot) == piece or count_of(now, piece) >= count_of(was, piece) { return none }
    place = match spot {
      :lot(lot) => "at No. {lot + 1}"
      :edge(edge) => "between No. {edge.low + 1} and No. {edge.high + 1}"
    }

    "You took away the {piece.title().lower_ascii()} {place}."
  })
}

test "whatever is dragged wherever, the player is told of just the pieces that leave the street" {
  set_time_limit(120s)
  (width, height, is_finger) =
    each((320, 568, true), (390, 800, true), (700, 600, false), (1280, 720, false))
  var dice = random.new(u64(width))
  tab = open_summer(own_street.title, window: (width, height))
  var told = 0
  for _ in 0..16 {
    was = saved_street(tab)
    built = spots_of(was.grid).filter(spot => piece_at(was, spot) is not none)
    source = if dice.below(3) == 0 {
      all_pieces[dice.below(all_pieces.size)].title()
    } else {
      spot_name(was, built[dice.below(built.size)])
    }

    // It goes to anywhere in the window, and now and then a key ends the drag.
    tab.hover(source)
    box = tab.bounding_box(source)
    (x, y) = (F64(dice.below(width)) - box.x, F64(dice.below(height)) - box.y)
    if is_finger {
      tab.finger_down(source, box.width / 2.0, box.height / 2.0)
      tab.finger_move(source, x, y)
    } else {
      tab.pointer_down()
      tab.point_at(source, x, y)
    }

    match dice.below(8) {
      0 => tab.press("backspace")
      1 => tab.press("escape")
      else => {}
    }

    if is_finger { tab.finger_up() } else { tab.pointer_up() }
    expected = losses(was, saved_street(tab))
    expect messages(tab).filter(it => it.starts_with("You took")) == expected
    if not expected.is_empty() { expect_clear_messages(tab, width, height) }
    told += expected.size
    wait(6s)
  }

  expect 0 < told < 16
}
