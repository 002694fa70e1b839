// The whole tray is in view and within reach, whatever the size of the window.
import test_tabs { css, open_tab }
import ./helpers { is_within, open_summer, window_box }
import ./rules/almanac { summers }

with test_tabs

test "Gate and Hedge are in view in a narrow window, and a gate can be placed" {
  (summer, width, height) = each(("Your Own Street", 800, 700), ("The Great Glut", 390, 800))
  tab = open_summer(summer, window: (width, height))
  for piece in ["Gate", "Hedge"] {
    expect is_within(tab.bounding_box(piece), tab.bounding_box(css(".tray")))
    expect is_within(tab.bounding_box(piece), window_box(width, height))
  }

  tab.click("Gate")
  tab.click("No. 9 to No. 10, fence")
  expect tab.is_visible("No. 9 to No. 10, gate") and not tab.overflows_horizontally(css("html"))
}

test "every summer's whole tray is in view, from 320 pixels up" {
  set_time_limit(120s)
  width = each(320, 360, 390, 520, 640, 800, 899, 900, 1024, 1280)
  tab = open_tab("/")
  tab.resize(width, 640)
  for summer in summers {
    tab.click(summer.title)
    (tray, pieces) = (tab.bounding_box(css(".tray")), tab.bounding_boxes(css(".piece")))
    expect pieces.size == Set.of(summer.kit.tray).size
    expect is_within(tray, window_box(width, 640)) and pieces.all(piece => is_within(piece, tray))

    // Nor is a piece squeezed until it can't be read or pressed.
    expect pieces.all(piece => min(piece.width, piece.height) >= 36.0)
    expect not tab.overflows_horizontally(css("html, .piece"))
  }
}

test "the tray's last piece can be placed by a finger, a mouse or the keyboard" {
  tab = open_summer("Your Own Street", window: (320, 800))
  tab.press_in("Gate", "tab")
  tab.press("enter")
  tab.press_in("No. 1 to No. 2, fence", "enter")
  tab.press("escape")
  tab.tap("Hedge")
  tab.tap("No. 1 to No. 7, fence")

  // A finger that sets off sideways drags the piece too, since there's nothing to scroll.
  tab.finger_down("Hedge", 20.0, 20.0)
  tab.finger_move("Cucumber plot", 20.0, 20.0)
  tab.finger_move("No. 2 to No. 3, fence", 20.0, 10.0)
  tab.finger_up()
  tab.hover("Hedge")
  tab.pointer_down()
  tab.point_at("No. 1, lawn", 20.0, 20.0)
  tab.point_at("No. 2 to No. 8, fence", 10.0, 20.0)
  tab.pointer_up()
  for edge in ["No. 1 to No. 2", "No. 1 to No. 7", "No. 2 to No. 3", "No. 2 to No. 8"] {
    expect tab.is_visible("{edge}, hedge")
  }
}
