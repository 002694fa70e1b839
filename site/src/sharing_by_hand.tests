// A browser that refuses the clipboard is given the link to copy by hand.
import random
import test_tabs { BrowserTab, css, open_tab, wait }
import ./helpers {
  address_in, is_within, link_to_answer, messages, nudge_button, open_hint, open_summer,
  run_harvest, window_box,
}
import ./rules/almanac { own_street, summers }
import ./state/sharing { Copier }

shared type RefusingCopier {}

RefusingCopier is Copier {
  fn copy_text(self, _text: Str) -> Copier.copy_text { :refused }
}

with test_tabs, Copier = RefusingCopier {}

fn expect_readable_link(tab: BrowserTab, width: Int, height: Int) {
  message = tab.bounding_boxes(css(".toast"))[0]
  expect is_within(message, window_box(width, height))
  expect tab.bounding_boxes(css(".toast:first-child > *")).all(part => is_within(part, message))
  expect not tab.overflows_horizontally(css(".toast, .toast > *"))
}

test "the whole link and the × are in the message and the window, and the link shows the street" {
  set_time_limit(120s)
  (width, height) = each((320, 568), (390, 800), (1440, 900))
  tab = open_summer("Your Own Street", window: (width, height))
  run_harvest(tab)
  tab.click("Copy link")
  expect_readable_link(tab, width, height)

  link = tab.texts(css(".toast > span"))[0]
  expect messages(tab) == ["Copy this link: {link}"]
  expect link.ends_with(link_to_answer(own_street))
  friend = open_tab(address_in(link), browser: "friend")
  expect friend.is_visible("No. 15, keen gardener")
}

test "any summer's link can be read and picked out in any window, however often it's asked for" {
  set_time_limit(120s)
  round = each(0..summers.size)
  var dice = random.new(u64(round))
  summer = summers.reversed()[round]
  (width, height) = (320 + dice.below(1 + 20 * round * round), 568 + dice.below(1 + 50 * round))
  address = link_to_answer(summer)
  tab = open_tab(address)
  tab.resize(width, height)
  run_harvest(tab)
  for _ in 0..3 {
    tab.click("Copy link")
    expect_readable_link(tab, width, height)
    expect not tab.bounding_boxes(css(".toast"))[0].overlaps(tab.bounding_box(css("dialog footer")))
  }

  // A test can't see a selection, but the link is an element of its own, without the words.
  link = tab.texts(css(".toast:first-child > span"))[0]
  expect link.starts_with("http") and link.ends_with(address)
  expect messages(tab).filter(it => it.contains(address)) == ["Copy this link: {link}"]

  // It would otherwise lie over the next puzzle's story or goals for half a minute.
  if summer.is_free() { return }
  tab.click("Next summer")
  expect not messages(tab).any(it => it.contains(address))
}

test "the link outlasts other messages, and goes after half a minute" {
  set_time_limit(120s)
  tab = open_summer("Good Hedges")
  run_harvest(tab)
  tab.click("Copy link")
  tab.click("Close")
  link = messages(tab)[0]
  open_hint(tab)
  tab.click(nudge_button)
  expect messages(tab) == ["A neighbor put a hedge between No. 4 and No. 5.", link]
  wait(25s)
  expect link.starts_with("Copy this link: ") and messages(tab) == [link]
  wait(6s)
  expect messages(tab).is_empty()
}
