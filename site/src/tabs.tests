// Two tabs share one saved game, and a friend's link usually opens a second tab.
import test_tabs { open_tab }
import ./helpers { place }
import ./rules/almanac { summers }
import ./rules/share_code

with test_tabs

fn answer_address() -> Text { "/#{share_code.write(summers[0], summers[0].answer)}" }

test "a move in an older tab keeps what was built in another" {
  (older, newer) = (open_tab("/"), open_tab("/"))
  place(newer, "Pickler", 1)
  newer.close()
  place(older, "Large family", 4)
  older.reload()
  expect older.is_visible("No. 1, pickler") and older.is_visible("No. 4, large family")
}

test "leaving a friend's street by Undo keeps what was built in another tab" {
  (home, visitor) = (open_tab("/"), open_tab(answer_address()))
  place(home, "Pickler", 1)
  expect visitor.is_visible("No. 5, pickler")
  visitor.click("Undo")
  home.reload()
  expect home.is_visible("No. 1, pickler") and visitor.is_visible("No. 1, pickler")
}
