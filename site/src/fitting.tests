// What a player needs has to be on the screen, whatever its size.
import test_tabs { BoundingBox, BrowserTab, css, open_tab, wait }
import ./helpers {
  first_screen, is_within, ledger_rows, link_to, link_to_answer, open_summer, puzzles, read_ledger,
  run_harvest, show_answer, window_box,
}
import ./rules/almanac { across_the_lane, great_glut, own_street, summers }
import ./rules/sketch { street_of }

with test_tabs

test "Gate and Hedge are in view in a narrow window, and a gate can be placed" {
  (summer, width, height) = each(("Your Own Street", 800, 700), ("The Great Glut", 390, 800))
  tab = open_summer(summer, window: (width, height))
  for piece in ["Gate", "Hedge"] {
    expect is_within(tab.bounding_box(piece), tab.bounding_box(css(".tray")))
    expect is_within(tab.bounding_box(piece), window_box(width, height))
  }

  tab.click("Gate")
  tab.click("No. 9 to No. 10, fence")
  expect tab.is_visible("No. 9 to No. 10, gate") and not tab.overflows_horizontally(css("html"))
}

test "every summer's whole tray is in view, from 320 pixels up" {
  set_time_limit(120s)
  width = each(320, 360, 390, 520, 640, 800, 899, 900, 1024, 1280)
  tab = open_tab("/")
  tab.resize(width, 640)
  for summer in summers {
    tab.click(summer.title)
    (tray, pieces) = (tab.bounding_box(css(".tray")), tab.bounding_boxes(css(".piece")))
    expect pieces.size == Set.of(summer.kit.tray).size
    expect is_within(tray, window_box(width, 640)) and pieces.all(piece => is_within(piece, tray))

    // Nor is a piece squeezed until it can't be read or pressed.
    expect pieces.all(piece => min(piece.width, piece.height) >= 36.0)
    expect not tab.overflows_horizontally(css("html, .piece"))
  }
}

test "the tray's last piece can be placed by a finger, a mouse or the keyboard" {
  tab = open_summer("Your Own Street", window: (320, 800))
  tab.press_in("Gate", "tab")
  tab.press("enter")
  tab.press_in("No. 1 to No. 2, fence", "enter")
  tab.press("escape")
  tab.tap("Hedge")
  tab.tap("No. 1 to No. 7, fence")

  // A finger that sets off sideways drags the piece too, since there's nothing to scroll.
  tab.finger_down("Hedge", 20.0, 20.0)
  tab.finger_move("Cucumber plot", 20.0, 20.0)
  tab.finger_move("No. 2 to No. 3, fence", 20.0, 10.0)
  tab.finger_up()
  tab.hover("Hedge")
  tab.pointer_down()
  tab.point_at("No. 1, lawn", 20.0, 20.0)
  tab.point_at("No. 2 to No. 8, fence", 10.0, 20.0)
  tab.pointer_up()
  for edge in ["No. 1 to No. 2", "No. 1 to No. 7", "No. 2 to No. 3", "No. 2 to No. 8"] {
    expect tab.is_visible("{edge}, hedge")
  }
}

test "a phone's first screen shows The Great Glut's goals and its first lot" {
  tab = open_summer("The Great Glut", window: (390, 800))
  screen = first_screen(tab, 390, 800)
  goals = tab.bounding_boxes(css(".goals li"))
  expect goals.size == 3 and goals.all(goal => is_within(goal, screen))
  expect is_within(tab.bounding_box("No. 1, keen gardener"), screen)
}

test "under 900 pixels, every puzzle opens on its goals, and then the start of its street" {
  set_time_limit(120s)
  (width, height) = each((320, 568), (360, 640), (390, 664), (640, 720), (899, 700))
  tab = open_tab("/")
  tab.resize(width, height)
  for summer in puzzles {
    tab.click(summer.title)
    street = tab.bounding_box(css("#board"))
    above_street = BoundingBox { ..window_box(width, height), height: street.y }
    goals = tab.bounding_boxes(css(".goals li"))
    expect goals.size == summer.goals.size and goals.all(goal => is_within(goal, above_street))

    // That's far enough down the street to read the first house numbers.
    expect street.y + 30.0 <= first_screen(tab, width, height).height
  }
}

test "the message after Clear doesn't cover the tray" {
  (width, height) = each((320, 568), (640, 720), (900, 700))
  tab = open_summer("Your Own Street", window: (width, height))
  tab.click("Clear")
  message = tab.bounding_box(css(".toast"))
  expect is_within(message, window_box(width, height))
  expect not message.overlaps(tab.bounding_box(css(".tray")))
}

test "the ledger is beside the street or below it, and the goals and the tray stay in view" {
  set_time_limit(120s)
  (width, height) = each((320, 568), (899, 700), (900, 600), (1280, 720))
  window = window_box(width, height)
  tab = open_tab("/")
  tab.resize(width, height)

  // These have the longest story, the longest goals and the fullest tray.
  for summer in [across_the_lane, great_glut, own_street] {
    tab.visit(link_to_answer(summer))
    wait(1m)  // The link's message has gone by then.
    read_ledger(tab)
    expect is_within(tab.bounding_box(css("#ledger h2")), window)
    for is_building in [false, true] {
      if is_building { tab.click("Rearrange") }
      (street, ledger) = (tab.bounding_box(css("#board")), tab.bounding_box(css("#ledger")))
      goals = if summer.is_free() { [] } else { tab.bounding_boxes(css(".goals li")) }
      expect goals.size == summer.goals.size
      if width < 900 {
        expect ledger.y >= street.y + street.height and goals.all(goal => goal.y < street.y)
      } else {
        expect ledger.x >= street.x + street.width and is_within(ledger, window)
        for box in tab.bounding_boxes(css("aside, .notes, .aims")) {
          expect goals.all(goal => is_within(goal, box))
        }

        expect not tab.overflows_horizontally(css("aside, .notes, .aims"))
      }

      expect is_within(tab.bounding_box(css(".bench")), window)
      expect not tab.overflows_horizontally(css("html, #ledger .rows"))
    }
  }
}

// Tabs from a chosen row down its stops, each of which has to come wholly into view.
fn tab_through_stops(tab: BrowserTab, count: Int, window: BoundingBox) {
  expect tab.count(css("#ledger .stop")) == count
  for _ in 0..tab.count(css(".stepper button")) { tab.press("tab") }
  for place in 1..=count {
    tab.press("tab")
    stop = tab.bounding_box(css("#ledger .stop:nth-child({place}):focus"))
    expect is_within(stop, window) and is_within(stop, tab.bounding_box(css("#ledger .rows")))
    expect not stop.overlaps(tab.bounding_box(css(".bench")))
  }

  expect not tab.overflows_horizontally(css("html, #ledger .rows"))
}

test "on a phone, the keyboard alone reads The Great Glut's longest trip, and wins nothing" {
  set_time_limit(120s)
  tab = open_summer("The Great Glut", window: (390, 800))
  show_answer(tab)
  run_harvest(tab)
  tab.press_in("Read the ledger", "enter")
  expect tab.texts(css(".totals li")) == ["34 eaten", "18 preserved", "0 composted"]
  expect tab.is_visible("52 vegetables in 32 rows.") and ledger_rows(tab).size == 32

  longest = "1 zucchini from No. 23 (23, 17, 16, 15, 14, 1, 3, 9, 10, 11, 5, 6, 12, eaten)"
  for _ in 0..40 {
    if not tab.is_focused(longest) { tab.press("tab") }
  }

  tab.press("enter")
  tab_through_stops(tab, 13, window_box(390, 800))
  expect tab.attribute("The Great Glut", "data-tip") == "The Great Glut: 0 of 3 ribbons"
}

test "the fullest street's ledger can be read with a finger and by the keyboard" {
  set_time_limit(120s)
  (width, height) = each((320, 568), (900, 600))

  // A zucchini from No. 20 goes through 21 of the 22 homes, which is as far as one can here.
  street = street_of("""
    G|G|G|G|G|*
    - # # # - -
    G|G#G|G|G#G
    ==+=+=====+
    G#G#G#G|G#G
    - - - - - -
    ~|G#G|G#G|G
    """)
  tab = open_tab(link_to(own_street, street))
  tab.resize(width, height)
  wait(1m)  // The link's message has gone by then.
  read_ledger(tab)
  rows = ledger_rows(tab)
  expect rows.sum(row => row.cut(' ').0.to_int() else panic("no number")) == 132
  expect tab.bounding_boxes(css("#ledger tbody tr")).all(row => row.height >= 36.0)

  tab.tap("No. 20, keen gardener")
  expect 0 < ledger_rows(tab).size < rows.size
  tab.tap("Show all")
  longest = rows.max_by(row => row.size) else panic("no rows")
  tab.tap(longest)
  tab.tap("Next vegetable")
  expect tab.has_text(css(".stepper"), "Zucchini 2 of")
  tab.focus(longest)
  tab_through_stops(tab, 21, window_box(width, height))
}
