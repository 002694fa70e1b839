// A browser that refuses the clipboard is given the link to copy by hand.
import test_tabs { BrowserTab, css, open_tab }
import ./helpers { is_within, messages, window_box }
import ./rules/almanac { summers }
import ./rules/share_code
import ./state/sharing { Copier }

shared type RefusingCopier {}

RefusingCopier is Copier {
  fn copy_text(self, _text: Str) -> Copier.copy_text { :refused }
}

with test_tabs, Copier = RefusingCopier {}

fn expect_readable_link(tab: BrowserTab, width: Int, height: Int) {
  message = tab.bounding_boxes(css(".toast"))[0]
  expect is_within(message, window_box(width, height))
  expect tab.bounding_boxes(css(".toast:first-child > *")).all(part => is_within(part, message))
  expect not tab.overflows_horizontally(css(".toast, .toast > *"))
}

test "the whole link and the × are in the message and the window, and the link shows the street" {
  set_time_limit(120s)
  (width, height) = each((320, 568), (390, 800), (1440, 900))
  tab = open_tab("/")
  tab.resize(width, height)
  tab.click("Your Own Street")
  tab.click("Harvest!")
  tab.click("Results")
  tab.click("Copy link")
  expect_readable_link(tab, width, height)

  link = tab.texts(css(".toast > span:last-of-type"))[0]
  expect messages(tab) == ["Copy this link: {link}"]
  expect link.ends_with("/#{share_code.write(summers[8], summers[8].answer)}")
  friend = open_tab("/#{link.cut('#').1 else ""}", browser: "friend")
  expect friend.is_visible("No. 15, keen gardener")
}
