// Steps that several page tests share.
import test_tabs { BoundingBox, BrowserTab, css, open_tab }
import ./rules/almanac { summers }
import ./rules/share_code
import ./rules/sketch { street_of }
import ./rules/street { Street }
import ./rules/summer { Summer }

pub const hint_title = "Ask a neighbor for a hint"
pub const nudge_button = "Place one piece for me"
pub const already_the_answer = "This is already the neighbor's answer."

pub const puzzles: List<Summer> = summers.filter(it => not it.is_free())

// In Your Own Street, a grump at No. 1 reaches the pickler at No. 8 round a corner of lawn.
pub const corner_street = street_of("""
  U+.|.|.|.|*
  - - - - - -
  .|P|.|.|.|.
  ===========
  .|.|.|.|.|.
  - - - - - -
  ~|.|.|.|.|.
  """)

// Opening the page

// The window is a test's usual one, unless its width and height are given.
pub fn open_summer(title: Str, window: (Int, Int)? = none) -> BrowserTab {
  tab = open_tab("/")
  if window is some((width, height)) { tab.resize(width, height) }
  tab.click(title)
  tab
}

// The address that a friend would send.
pub fn link_to(summer: Summer, street: Street) -> Text { "/#{share_code.write(summer, street)}" }

pub fn link_to_answer(summer: Summer) -> Text { link_to(summer, summer.answer) }

// The address in a whole link that the page has made, which begins with the site's name.
pub fn address_in(link: Str) -> Text { "/#{link.cut('#').1 else panic("the link has no code")}" }

// Building

pub fn place(tab: BrowserTab, piece: Str, number: Int) {
  tab.click(piece)
  tab.click("No. {number}, lawn")
}

// Makes Over the Fence's winning row of gardener, grump, family and pickler.
pub fn build_first_answer(tab: BrowserTab) {
  place(tab, "Large family", 4)
  place(tab, "Pickler", 5)
}

pub fn open_hint(tab: BrowserTab) { tab.click(hint_title) }

pub fn show_answer(tab: BrowserTab) {
  open_hint(tab)
  tab.click("Show me an answer")
}

// Presses the neighbor's button, and returns what the page says.
pub fn ask_for_piece(tab: BrowserTab) -> Text {
  tab.click(nudge_button)
  messages(tab)[0]
}

// Clicks whatever is under the mouse, without moving it or scrolling.
pub fn click_in_place(tab: BrowserTab) {
  tab.pointer_down()
  tab.pointer_up()
}

// Harvesting

// Harvests the street on show, and skips to the end, which opens the Gazette.
pub fn run_harvest(tab: BrowserTab) {
  tab.click("Harvest!")
  tab.click("Results")
}

pub fn gazette_tally(tab: BrowserTab) -> List<Text> { tab.texts(css("dialog .tally li")) }

// The beat on which the harvest that's being watched ends.
pub fn harvest_length(tab: BrowserTab) -> Int {
  tab.attribute("Time of summer", "max")?.to_int() else panic("the slider has no end")
}

pub fn wind_to(tab: BrowserTab, beat: Int) { tab.type("Time of summer", "{beat}") }

// Harvests the street on show, and goes from the Gazette to the ledger.
pub fn read_ledger(tab: BrowserTab) {
  run_harvest(tab)
  tab.click("Read the ledger")
}

// Each of the ledger's rows, as in "2 zucchini from No. 3 (3, 8, eaten)".
pub fn ledger_rows(tab: BrowserTab) -> List<Text> {
  tab.texts(css("#ledger td:not([colspan])")).chunks(3).map(row => "{row[0]} ({row[1]}, {row[2]})")
}

pub fn harvest_good_hedges() -> BrowserTab {
  tab = open_summer("Good Hedges")
  read_ledger(tab)
  tab
}

// Clears the free street, puts each piece at its house number, and reads the ledger.
pub fn harvest_own_street(pieces: List<(Text, Int)>) -> BrowserTab {
  tab = open_summer("Your Own Street")
  tab.click("Clear")
  for (piece, number) in pieces {
    place(tab, piece, number)
    tab.press("escape")
  }

  read_ledger(tab)
  tab
}

// Measuring

pub fn is_within(inner: BoundingBox, outer: BoundingBox) -> Bool {
  outer.x <= inner.x
    and inner.x + inner.width <= outer.x + outer.width
    and outer.y <= inner.y
    and inner.y + inner.height <= outer.y + outer.height
}

pub fn window_box(width: Int, height: Int) -> BoundingBox {
  BoundingBox { x: 0.0, y: 0.0, width: F64(width), height: F64(height) }
}

// The part of the window that's above the tray.
pub fn first_screen(tab: BrowserTab, width: Int, height: Int) -> BoundingBox {
  tray_top = tab.bounding_box(css(".bench")).y
  BoundingBox { ..window_box(width, height), height: min(F64(height), tray_top) }
}

// Messages

// The newest comes first, and each ends with its button.
pub fn messages(tab: BrowserTab) -> List<Text> {
  tab.texts(css(".toast")).map(it => it.strip_suffix(" ×") else panic("the message has no button"))
}

// Every message is in the window, and covers neither the tray, Harvest! nor the spotlight.
pub fn expect_clear_messages(tab: BrowserTab, width: Int, height: Int) {
  needed = tab.bounding_boxes(css(".tray, .main-action, #spotlight"))
  for message in tab.bounding_boxes(css(".toast")) {
    expect is_within(message, window_box(width, height))
    expect not needed.any(it => it.overlaps(message))
  }
}

// There's a message, and none covers the target.
pub fn is_clear_of_messages(tab: BrowserTab, target: Str) -> Bool {
  boxes = tab.bounding_boxes(css(".toast"))
  not boxes.is_empty() and not boxes.any(it => it.overlaps(tab.bounding_box(target)))
}
