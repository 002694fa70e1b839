import test_tabs { css, open_tab }
import ./helpers { harvest_first_summer, place }

with test_tabs

fn shared_address() -> Text {
  tab = open_tab("/")
  harvest_first_summer(tab)
  tab.click("Results")
  tab.click("Copy link")
  link = tab.copied() else panic("nothing was copied")
  "/#{link.cut('#').1 else panic("the link has no code")}"
}

test "a friend sees the shared street, and doesn't lose their own" {
  friend = open_tab("/", browser: "friend")
  place(friend, "Pickler", 1)
  friend.click("Good Hedges")
  address = shared_address()
  friend.visit(address)
  expect friend.is_visible("No. 5, pickler") and friend.address() == "/"
  friend.reload()
  expect friend.is_visible("No. 1, pickler")

  again = open_tab(address, browser: "friend")
  expect again.is_visible("No. 5, pickler")
  again.click("Undo")
  expect again.is_visible("No. 1, pickler")
}

test "a broken link says so, and the game goes on" {
  tab = open_tab("/#fence.abc")
  expect tab.has_text(css(".toast"), "That link doesn't lead to a street.")
  expect tab.is_visible("No. 4, lawn")
}
