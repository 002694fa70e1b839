// Passing a street to a friend by a link, without costing them their own.
import test_tabs { css, open_tab }
import ./helpers { address_in, build_first_answer, link_to, link_to_answer, place, run_harvest }
import ./rules/almanac { good_hedges, over_the_fence }

with test_tabs

fn shared_address() -> Text {
  tab = open_tab("/")
  build_first_answer(tab)
  run_harvest(tab)
  tab.click("Copy link")
  address_in(tab.copied() else panic("nothing was copied"))
}

test "a friend sees the shared street, and doesn't lose their own" {
  friend = open_tab("/", browser: "friend")
  place(friend, "Pickler", 1)
  friend.click("Good Hedges")
  address = shared_address()
  friend.visit(address)
  expect friend.is_visible("No. 5, pickler") and friend.address() == "/"
  friend.reload()
  expect friend.is_visible("No. 1, pickler")

  again = open_tab(address, browser: "friend")
  expect again.is_visible("No. 5, pickler")
  again.click("Undo")
  expect again.is_visible("No. 1, pickler")
}

test "a broken link says so, and the game goes on" {
  tab = open_tab("/#fence.abc")
  expect tab.has_text(css(".toast"), "That link doesn't lead to a street.")
  expect tab.is_visible("No. 4, lawn")
}

test "stepping back to a shared street doesn't save it over your own" {
  tab = open_tab("/")
  place(tab, "Pickler", 1)
  tab.visit(link_to_answer(over_the_fence))
  tab.visit(link_to(over_the_fence, over_the_fence.kit.bare))
  tab.click("Undo")
  expect tab.is_visible("No. 5, pickler")
  tab.reload()
  expect tab.is_visible("No. 1, pickler")
}

test "stepping forward to a shared street doesn't save it over your own" {
  tab = open_tab("/")
  place(tab, "Pickler", 1)
  tab.visit(link_to_answer(over_the_fence))
  tab.click("Undo")
  tab.click("Redo")
  expect tab.is_visible("No. 5, pickler")
  tab.reload()
  expect tab.is_visible("No. 1, pickler")
}

test "a shared street is saved once it's changed, until that change is undone" {
  tab = open_tab("/")
  place(tab, "Pickler", 1)
  tab.visit(link_to_answer(over_the_fence))
  place(tab, "No. 5, pickler", 9)
  expect open_tab("/").is_visible("No. 9, pickler")
  tab.click("Undo")
  expect tab.is_visible("No. 5, pickler") and open_tab("/").is_visible("No. 1, pickler")
}

test "one change to a friend's street doesn't erase your own" {
  tab = open_tab("/")
  place(tab, "Pickler", 1)
  tab.visit(link_to_answer(over_the_fence))
  place(tab, "No. 5, pickler", 9)
  tab.click("Good Hedges")
  tab.click("Over the Fence")
  expect tab.is_visible("No. 9, pickler")
  tab.click("Switch to my other street")
  expect tab.is_visible("No. 1, pickler")
  tab.reload()
  tab.click("Switch to my other street")
  expect tab.is_visible("No. 9, pickler")
}

test "clearing a friend's street keeps your own, and an empty street isn't set aside" {
  tab = open_tab("/")
  place(tab, "Pickler", 1)
  tab.visit(link_to_answer(over_the_fence))
  expect not tab.is_visible("Switch to my other street")
  tab.click("Clear")
  tab.reload()
  tab.click("Switch to my other street")
  expect tab.is_visible("No. 1, pickler") and not tab.is_visible("Switch to my other street")
}

test "a link still opens after an app has escaped it, and added a query" {
  tab = open_tab(link_to_answer(good_hedges).replace(".", "%2E").replace("/#", "/?from=chat#"))
  expect tab.is_visible("No. 4 to No. 5, hedge") and tab.address() == "/"
}
