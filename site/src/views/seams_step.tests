import test_tabs { BrowserTab, css, open_tab }
import /site/src/helpers { enter, frame, on_seams, summary }
import /site/src/rules/drawing { Drawing }
import /site/src/rules/fixtures { drawing_of }

with test_tabs

const picture = css(".sliding-grid")

// With its pen it's 402 mm long. Two landscape sheets reach 558 mm, so centred they start at -78.
fn on_level_line() -> BrowserTab {
  on_seams(drawing_of([[(0, 0), (4000, 0)]]), Settings { size: :wide(400 * mm) })
}

// Where the first seam is, in whole millimetres from the left of the drawing.
fn first_seam(tab: BrowserTab) -> Int? {
  data = try tab.attribute(css(".seams"), "d")
  ((try (try data.strip_prefix("M")).cut(' ').0.to_int()) + 500) / mm
}

test "the cards give the figures for a frame" {
  tab = on_seams(frame, Settings { priority: :paper })
  expect tab.texts(css(".trim-stage p")) == ["71% of the board is trimmed away."]
  expect tab.texts(css(".option")) == ["Portrait 16 sheets", "Landscape best 14 sheets"]
  expect tab.texts(css(".skip-stage p")) == ["6 of 20 skipped, in a grid of 5 by 4"]
  expect tab.count(css(".sliding-grid .tile")) == 14 and tab.count(css(".skipped")) == 6
}

test "the worse orientation can be chosen, and choosing the best goes back to following it" {
  tab = on_seams(frame)
  tab.click("Portrait")
  expect summary(tab) == ["16 sheets of A4", "120 × 60 cm on portrait sheets"]
  tab.click("Landscape")
  enter(tab, "Width", "10")
  expect summary(tab) == ["1 sheet of A4", "10 × 5 cm on portrait sheets"]
}

test "blanks that join two dots are kept, and shown" {
  tab = on_seams(drawing_of([[(0, 0)], [(9000, 0)]]))
  expect tab.texts(css(".skip-stage p"))[1] == "3 blanks kept to hold it in one piece"
  expect tab.count(css(".sliding-grid .tile.blank")) == 3
  expect tab.texts(css(".slide-stage p")) == ["No detail is on any seam"]
}

test "the saving in detail is against a grid that starts in the corner" {
  // A plain grid's seam is at 279 mm, where it crosses all three lines. The best crosses just one.
  lines =
    drawing_of([[(0, 0), (4000, 0)], [(2400, 500), (4000, 500)], [(2400, 1000), (4000, 1000)]])
  tab = on_seams(lines, Settings { size: :wide(400 * mm) })
  expect tab.texts(css(".slide-stage b"))[0] is "65% less detail" | "66% less detail"
    | "67% less detail"
}

test "the seams follow a drag and the arrow keys, and stay there after a reload" {
  tab = on_level_line()
  start = first_seam(tab) else panic("there's a seam")
  tab.point_at(picture, 200.0, 0.0)
  tab.pointer_down()
  tab.point_at(picture, 220.0, 0.0)
  tab.pointer_up()
  expect first_seam(tab) == start + 20
  tab.press_in(picture, "left")
  tab.click("inches")
  tab.reload()
  tab.click("Place the seams")
  expect first_seam(tab) == start + 15
  tab.click("Back to the best slide")
  expect first_seam(tab) == start and not tab.is_visible("Back to the best slide")
}

test "a click, or a drag that's interrupted, slides nothing" {
  tab = on_level_line()
  start = first_seam(tab)
  tab.click(picture)
  tab.finger_down(picture, 200.0, 0.0)
  tab.finger_move(picture, 220.0, 0.0)
  expect tab.is_visible("Back to the best slide")
  tab.cancel_touch()
  expect first_seam(tab) == start and not tab.is_visible("Back to the best slide")
}

test "a slide by hand is forgotten when the size changes" {
  tab = on_level_line()
  tab.press_in(picture, "left")
  expect tab.is_visible("Back to the best slide")
  enter(tab, "Width", "41")
  expect not tab.is_visible("Back to the best slide")
}

test "a protected area that's cut is shown and warned of" {
  tab = open_tab("/")
  tab.click("Place the seams")
  expect tab.texts(css(".slide-stage p"))[1] == "4 of 4 protected areas left whole"
  tab.click("Portrait")
  expect tab.texts(css(".slide-stage p"))[1] == "3 of 4 protected areas left whole"
  expect tab.count(css(".zone.crossed")) == 1 and summary(tab)[2] == "Seams cross 1 protected area."
}

test "with nothing drawn, the step leads back to the board" {
  tab = on_seams(Drawing {})
  tab.click("Back to the drawing")
  expect tab.is_visible(css(".board"))
}

test "each arrow key moves the sheets its own way" {
  tab = on_seams(drawing_of([[(0, 0), (4000, 0)]]), Settings { size: :wide(100 * mm) })

  // The one sheet's printable area starts 48 mm to the left of the ink, and 141.5 mm above it.
  for (key, x, y) in [
    ("up", "-48", "-146.5"), ("right", "-43", "-146.5"), ("down", "-43", "-141.5"),
  ] {
    tab.press_in(picture, key)
    tile = css(".sliding-grid .tile")
    expect tab.attribute(tile, "x") == x and tab.attribute(tile, "y") == y
  }
}

test "a slide by hand is forgotten when the drawing changes" {
  tab = on_level_line()
  tab.press_in(picture, "left")
  tab.click("Draw")
  tab.click("New")
  tab.click("Fern")
  tab.click("Place the seams")
  expect not tab.is_visible("Back to the best slide")
}

// The frame, with a blank added at row 2, column 2.
fn on_chosen_blank() -> BrowserTab {
  tab = on_seams(frame)
  tab.store(:local, "blanks", `[{"row":1,"column":1}]`)
  expect tab.count(css(".sliding-grid .tile.blank")) == 1
  tab
}

test "sliding the grid forgets the blanks that were chosen, even if it's slid back" {
  tab = on_chosen_blank()
  tab.press_in(picture, "left")
  tab.press_in(picture, "right")
  expect summary(tab)[0] == "14 sheets of A4"
  tab.store(:local, "blanks", `[{"row":1,"column":1}]`)
  expect summary(tab)[0] == "15 sheets of A4"
  tab.click("Back to the best slide")
  tab.reload()
  expect summary(tab)[0] == "14 sheets of A4"
}

test "a click, or a drag that's interrupted, keeps the blanks that were chosen" {
  tab = on_chosen_blank()
  tab.click(picture)
  tab.finger_down(picture, 200.0, 0.0)
  tab.finger_move(picture, 210.0, 0.0)
  expect summary(tab)[0] == "14 sheets of A4"
  tab.cancel_touch()
  expect summary(tab)[0] == "15 sheets of A4"
}

// A line of 55 cm fits two landscape sheets only if their seam is in the hatching at its middle.
fn on_hatching() -> BrowserTab {
  hatching: List<List<(Int, Int)>> = List.filled_by(40, i => [(235 + 2 * i, 0), (237 + 2 * i, 100)])
  settings = Settings { size: :wide(550 * mm), orientation: :landscape }
  on_seams(drawing_of(hatching + [[(0, 50), (550, 50)]]), settings)
}

test "cleaner seams can cost a sheet" {
  tab = on_hatching()
  tab.click("Fewest sheets")
  expect summary(tab)[0] == "2 sheets of A4"
  tab.click("Cleanest seams")
  expect summary(tab)[0] == "3 sheets of A4"
}

test "the hatching is shaded as busy, until that's switched off" {
  tab = on_hatching()
  shade = tab.bounding_box(css(".crowding"))
  line = tab.bounding_box(css(".sliding-grid .ink"))
  expect ((shade.x - line.x) / line.width).is_near(235.0 / 550.0, 0.03)
  expect (shade.width / line.width).is_near(80.0 / 550.0, 0.05)
  tab.click("Shade busy areas")
  expect tab.count(css(".crowding")) == 0
}
