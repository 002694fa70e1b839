// Where the ledger goes in each window, and that a finger and the keyboard can read all of it.
import test_tabs { BoundingBox, BrowserTab, css, open_tab, wait }
import ./helpers {
  is_within, ledger_rows, link_to, link_to_answer, open_summer, read_ledger, run_harvest,
  show_answer, window_box,
}
import ./rules/almanac { across_the_lane, great_glut, own_street }
import ./rules/sketch { street_of }

with test_tabs

test "the ledger is beside the street or below it, and the goals and the tray stay in view" {
  set_time_limit(120s)
  (width, height) = each((320, 568), (899, 700), (900, 600), (1280, 720))
  window = window_box(width, height)
  tab = open_tab("/")
  tab.resize(width, height)

  // These have the longest story, the longest goals and the fullest tray.
  for summer in [across_the_lane, great_glut, own_street] {
    tab.visit(link_to_answer(summer))
    wait(1m)  // The link's message has gone by then.
    read_ledger(tab)
    expect is_within(tab.bounding_box(css("#ledger h2")), window)
    for is_building in [false, true] {
      if is_building { tab.click("Rearrange") }
      (street, ledger) = (tab.bounding_box(css("#board")), tab.bounding_box(css("#ledger")))
      goals = if summer.is_free() { [] } else { tab.bounding_boxes(css(".goals li")) }
      expect goals.size == summer.goals.size
      if width < 900 {
        expect ledger.y >= street.y + street.height and goals.all(goal => goal.y < street.y)
      } else {
        expect ledger.x >= street.x + street.width and is_within(ledger, window)
        for box in tab.bounding_boxes(css("aside, .notes, .aims")) {
          expect goals.all(goal => is_within(goal, box))
        }

        expect not tab.overflows_horizontally(css("aside, .notes, .aims"))
      }

      expect is_within(tab.bounding_box(css(".bench")), window)
      expect not tab.overflows_horizontally(css("html, #ledger .rows"))
    }
  }
}

// Tabs from a chosen row down its stops, each of which has to come wholly into view.
fn tab_through_stops(tab: BrowserTab, count: Int, window: BoundingBox) {
  expect tab.count(css("#ledger .stop")) == count
  for _ in 0..tab.count(css(".stepper button")) { tab.press("tab") }
  for place in 1..=count {
    tab.press("tab")
    stop = tab.bounding_box(css("#ledger .stop:nth-child({place}):focus"))
    expect is_within(stop, window) and is_within(stop, tab.bounding_box(css("#ledger .rows")))
    expect not stop.overlaps(tab.bounding_box(css(".bench")))
  }

  expect not tab.overflows_horizontally(css("html, #ledger .rows"))
}

test "on a phone, the keyboard alone reads The Great Glut's longest trip, and wins nothing" {
  set_time_limit(120s)
  tab = open_summer("The Great Glut", window: (390, 800))
  show_answer(tab)
  run_harvest(tab)
  tab.press_in("Read the ledger", "enter")
  expect tab.texts(css(".totals li")) == ["34 eaten", "18 preserved", "0 composted"]
  expect tab.is_visible("52 vegetables in 32 rows.") and ledger_rows(tab).size == 32

  longest = "1 zucchini from No. 23 (23, 17, 16, 15, 14, 1, 3, 9, 10, 11, 5, 6, 12, eaten)"
  for _ in 0..40 {
    if not tab.is_focused(longest) { tab.press("tab") }
  }

  tab.press("enter")
  tab_through_stops(tab, 13, window_box(390, 800))
  expect tab.attribute("The Great Glut", "data-tip") == "The Great Glut: 0 of 3 ribbons"
}

test "the fullest street's ledger can be read with a finger and by the keyboard" {
  set_time_limit(120s)
  (width, height) = each((320, 568), (900, 600))

  // A zucchini from No. 20 goes through 21 of the 22 homes, which is as far as one can here.
  street = street_of("""
    G|G|G|G|G|*
    - # # # - -
    G|G#G|G|G#G
    ==+=+=====+
    G#G#G#G|G#G
    - - - - - -
    ~|G#G|G#G|G
    """)
  tab = open_tab(link_to(own_street, street))
  tab.resize(width, height)
  wait(1m)  // The link's message has gone by then.
  read_ledger(tab)
  rows = ledger_rows(tab)
  expect rows.sum(row => row.cut(' ').0.to_int() else panic("no number")) == 132
  expect tab.bounding_boxes(css("#ledger tbody tr")).all(row => row.height >= 36.0)

  tab.tap("No. 20, keen gardener")
  expect 0 < ledger_rows(tab).size < rows.size
  tab.tap("Show all")
  longest = rows.max_by(row => row.size) else panic("no rows")
  tab.tap(longest)
  tab.tap("Next vegetable")
  expect tab.has_text(css(".stepper"), "Zucchini 2 of")
  tab.focus(longest)
  tab_through_stops(tab, 21, window_box(width, height))
}

test "wherever Tab goes in the last harvest's ledger, the tray doesn't hide it" {
  set_time_limit(120s)
  (width, height) = each((320, 568), (390, 800))
  tab = open_summer("Your Own Street", window: (width, height))
  read_ledger(tab)
  tab.click("Rearrange")
  rows = ledger_rows(tab)
  tab.click(rows[rows.size - 1])

  // The ledger comes after the street, and its first stop is the box that scrolls.
  tab.click("Your Own Street")
  tab.press_in(css(".target:last-of-type"), "tab")
  tab.press("tab")
  expect tab.is_focused(rows[0])
  for _ in 0..tab.count(css("#ledger :is(button, .stop)")) {
    (focus, bench) = (tab.bounding_box(css("#ledger :focus")), tab.bounding_box(css(".bench")))
    expect 0.0 <= focus.y and focus.y + focus.height <= bench.y
    tab.press("tab")
  }
}
