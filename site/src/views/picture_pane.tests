import test_tabs { BrowserTab, css, open_tab }
import /site/src/helpers { comes_to, open_file, settled, with_picture }
import /site/src/photo/files { png }
import /site/src/photo/sketch { oblong, page_on_table }

with test_tabs

const framed = css(".framed")

fn corners(tab: BrowserTab) -> Text { tab.attribute(css(".framed .sides"), "d") else "" }

// The places are in the picture's pixels, of which it's 800 across.
fn drag(
  tab: BrowserTab,
  corner: Corner,
  from: (Int, Int),
  to: (Int, Int),
  by_finger: Bool = false,
) {
  scale = tab.bounding_box(framed).width / 800.0

  // The handle is held 6 pixels off its middle.
  (x, y) = (28.0 + F64(to.0 - from.0) * scale, 22.0 + F64(to.1 - from.1) * scale)
  if by_finger {
    tab.finger_down(corner.label, 28.0, 22.0)
    tab.finger_move(corner.label, x, y)
    tab.finger_up()
  } else {
    tab.point_at(corner.label, 28.0, 22.0)
    tab.pointer_down()
    tab.point_at(corner.label, x, y)
    tab.pointer_up()
  }
}

fn frame_the_page(tab: BrowserTab, by_finger: Bool = false) {
  drag(tab, :top_left, (0, 0), (200, 100), by_finger: by_finger)
  drag(tab, :top_right, (800, 0), (600, 100), by_finger: by_finger)
  drag(tab, :bottom_right, (800, 600), (750, 500), by_finger: by_finger)
  drag(tab, :bottom_left, (0, 600), (50, 500), by_finger: by_finger)
}

test "the frame crops a page on a table, and Page shape straightens it" {
  set_time_limit(120s)
  tab = with_picture(png(page_on_table()))
  frame_the_page(tab)
  expect corners(tab) == "M200 100L600 100L750 500L50 500Z"
  for (shape, height) in [("As seen", 77.1), ("A4 or A3", 84.9), ("Square", 120.0)] {
    tab.type("Page shape", shape)
    expect settled(tab) == ["1 stroke, 5 points"] and comes_to(tab, height)
    tab.click("Paste or open")
  }

  drag(tab, :top_left, (200, 100), (600, 200))
  drag(tab, :top_right, (600, 100), (200, 100))
  drag(tab, :top_left, (600, 200), (600, 100))
  expect settled(tab) == ["The frame is crossed. Put each corner on its own corner of the page."]
  expect tab.is_disabled("Replace the drawing")

  open_file(tab, "next.png", png(oblong()), kind: "image/png", way: :dropped_on_dialog)
  expect settled(tab) == ["1 stroke, 5 points"]
  expect corners(tab) == "M0 0L800 0L800 600L0 600Z" and tab.value("Page shape") == "as_seen"
}

test "a corner moves by the arrow keys, stays on the picture, and isn't moved by a click" {
  tab = with_picture(png(oblong()))
  tab.click("Bottom left corner")
  tab.hover(css(".import-preview"))
  for key in ["shift+right", "left", "down", "shift+down"] { tab.press_in("Top left corner", key) }
  for key in ["shift+right", "up"] { tab.press_in("Bottom right corner", key) }
  drag(tab, :top_right, (800, 0), (900, -50))
  expect corners(tab) == "M9 11L800 0L800 599L0 600Z"
}

test "a page can be framed with a finger on a phone" {
  set_time_limit(120s)
  tab = with_picture(png(page_on_table()))
  tab.resize(360, 740)
  frame_the_page(tab, by_finger: true)
  tab.type("Page shape", "Square")
  expect settled(tab) == ["1 stroke, 5 points"]
  expect not tab.overflows_horizontally(css("html, dialog")) and comes_to(tab, 120.0)
}

test "Contrast goes from 5 to 80, and Specks from 0 to 40" {
  tab = with_picture(png(oblong()))
  for (slider, least, most) in [("Contrast", "5", "80"), ("Specks", "0", "40")] {
    expect tab.attribute(slider, "min") == least and tab.attribute(slider, "max") == most
  }
}

test "the picture isn't printed with the page" {
  tab = with_picture(png(oblong()))
  expect tab.is_visible(css(".framed img"))
  tab.set_printing(true)
  expect not tab.is_visible(css(".framed img"))
}

test "the Draw step says that a photo can be opened" {
  expect open_tab("/").is_visible("Drawn it on paper? Paste or open traces a photo of it.")
}
