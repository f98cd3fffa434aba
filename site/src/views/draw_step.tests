import test_tabs { css, open_tab }
import /site/src/helpers { drag_on_board, open_with, press_at, shown_points }
import /site/src/rules/drawing { Zone, most_points, most_zones }
import /site/src/rules/fixtures { drawing_of }
import /site/src/rules/geometry { Rect }
import /site/src/rules/settings { Settings }

with test_tabs

test "a line is drawn where it's dragged, gets sheets, and is there after a reload" {
  tab = open_with(Drawing {})
  drag_on_board(tab, (10.0, 20.0), (100.0, 20.0))
  expect shown_points(tab) == [(10, 20), (100, 20)]
  expect tab.count(css(".board .tile")) == 5
  tab.reload()
  expect shown_points(tab) == [(10, 20), (100, 20)]
}

test "keys choose the tool and the mirror, and undo and redo" {
  tab = open_with(Drawing {})
  tab.press("l")
  tab.press("m")
  expect tab.attribute("Line", "aria-pressed") == "true"
  drag_on_board(tab, (10.0, 20.0), (50.0, 70.0))
  expect shown_points(tab) == [(10, 20), (50, 70), (110, 20), (70, 70)]
  tab.press("ctrl+z")
  expect shown_points(tab).is_empty() and tab.is_disabled("Undo")
  tab.press("ctrl+shift+z")
  expect shown_points(tab).size == 4 and tab.is_disabled("Redo")
}

test "one rub of the eraser is one step to undo, and a rub that meets nothing is none" {
  tab = open_with(Drawing {})
  drag_on_board(tab, (10.0, 20.0), (100.0, 20.0))
  drag_on_board(tab, (10.0, 40.0), (100.0, 40.0))
  tab.click("Eraser")
  drag_on_board(tab, (50.0, 10.0), (50.0, 50.0))
  expect shown_points(tab).is_empty()
  drag_on_board(tab, (50.0, 10.0), (50.0, 50.0))
  tab.click("Undo")
  expect shown_points(tab).size == 4
}

test "Escape abandons a line, and so does a touch that's interrupted" {
  tab = open_with(Drawing {})
  press_at(tab, 10.0, 10.0)
  tab.point_at(css(".board"), 50.0, 50.0)
  expect tab.count(css(".draft")) == 1
  tab.press("escape")
  tab.pointer_up()
  tab.finger_down(css(".board"), 10.0, 10.0)
  tab.finger_move(css(".board"), 50.0, 50.0)
  tab.cancel_touch()
  expect shown_points(tab).is_empty() and tab.count(css(".draft")) == 0
}

test "a second finger doesn't pull the first one's line" {
  tab = open_with(Drawing {})
  tab.click("Line")
  tab.finger_down(css(".board"), 10.0, 10.0)
  tab.finger_down(css(".board"), 90.0, 80.0, finger: 2)
  tab.finger_move(css(".board"), 50.0, 10.0)
  tab.finger_move(css(".board"), 90.0, 60.0, finger: 2)
  tab.finger_up(finger: 2)
  tab.finger_up()
  expect shown_points(tab) == [(10, 10), (50, 10)]
}

test "starting again can be undone" {
  tab = open_tab("/")
  tab.click("New")
  tab.click("Empty board")
  expect shown_points(tab).is_empty() and tab.count(css(".zone")) == 0
  tab.click("Undo")
  expect tab.count(css(".zone")) == 4
}

test "two tabs share the drawing, and neither erases or undoes the other's work" {
  first = open_with(Drawing {})
  second = open_tab("/")
  drag_on_board(first, (10.0, 20.0), (100.0, 20.0))
  first.click("Eraser")
  press_at(first, 50.0, 20.0)
  drag_on_board(second, (10.0, 40.0), (100.0, 40.0))
  first.pointer_up()
  expect shown_points(first) == [(10, 20), (100, 20), (10, 40), (100, 40)]
  expect first.is_disabled("Undo") and second.is_enabled("Undo")
}

test "drawing goes on when the browser's storage is full" {
  tab = open_with(Drawing {})
  tab.set_storage_full(true)
  drag_on_board(tab, (10.0, 20.0), (100.0, 20.0))
  expect shown_points(tab) == [(10, 20), (100, 20)]
}

test "a full drawing takes no more lines, and says so" {
  set_time_limit(120s)
  tab = open_with(drawing_of([List.filled_by(most_points - 1, i => (i, i))]))
  drag_on_board(tab, (60.0, 20.0), (100.0, 20.0))
  expect tab.is_visible("The drawing has no room for more lines. Erase some first.")
  expect tab.is_disabled("Undo")
}

test "a drawing with all the protected areas that it can have takes no more, but can lose them" {
  zone: Zone = Rect { left: 0, top: 0, right: 9000, bottom: 9000 }
  tab = open_with(Drawing { zones: List.filled(most_zones, zone) })
  tab.click("Protect")
  drag_on_board(tab, (60.0, 20.0), (100.0, 40.0))
  expect tab.is_visible("The drawing has no room for more protected areas.")
  expect tab.count(css(".zone")) == most_zones
  drag_on_board(tab, (5.0, 5.0), (5.0, 5.0))
  expect tab.count(css(".zone")) == 0
}

test "a sheet lies under the drawing at the drawing's scale, with its number" {
  // At 10 cm wide, the line is in the middle of a printable area of 19.8 by 28.5 cm.
  tab = open_with(drawing_of([[(70_000, 40_000), (90_000, 40_000)]]), Settings {
    size: :wide(100_000),
  })

  (line, sheet) = (tab.bounding_box(css(".drawn .ink")), tab.bounding_box(css(".board .tile")))
  expect (sheet.width / line.width).is_near(1.98, 0.03)
    and (sheet.height / line.width).is_near(2.85, 0.04)
  expect (sheet.x + sheet.width / 2.0).is_near(line.x + line.width / 2.0, 1.0)
  expect (sheet.y + sheet.height / 2.0).is_near(line.y + line.height / 2.0, 1.0)
  expect tab.texts(css(".tile-numbers text")) == ["1"]
}
