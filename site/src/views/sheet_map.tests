import json
import random
import test_tabs { BrowserTab, becomes_true, css, open_blank_tab, open_tab, wait }
import /site/src/helpers { download_by, drag_on_board, enter, open_with, paste, summary }
import /site/src/print/reader { read_pages }
import /site/src/rules/cell { Side }
import /site/src/rules/fixtures { drawing_of, is_one_piece }
import /site/src/rules/settings { Settings }

with test_tabs

fn on_pasted(coordinates: Str) -> BrowserTab {
  tab = open_tab("/")
  paste(tab, coordinates)
  tab.click("Print and glue")
  tab
}

// It takes 14 sheets, round the edge of 5 columns by 4 rows.
const oblong = "0,0 120,0 120,60 0,60 0,0"

fn on_oblong() -> BrowserTab { on_pasted(oblong) }

fn plus(row: Int, column: Int) -> Text { "Add a sheet at row {row}, column {column}" }
fn pluses(tab: BrowserTab) -> Int { tab.count(css(".map .plus")) }
fn pager_title(tab: BrowserTab) -> Text { tab.texts(css(".pager span"))[0] }
fn obstacle(tab: BrowserTab) -> Text { tab.texts(css("#obstacle")).join("") }
fn sheet_count(tab: BrowserTab) -> Int? { summary(tab)[0].cut(' ').0.to_int() }

// Top, left, right and bottom.
fn edges(tab: BrowserTab, sheet: Int) -> List<Text> {
  cells = tab.texts(css(".assembly tbody tr > *"))
  at = cells.find("{sheet}") else panic("the table has no sheet {sheet}")
  cells[at + 1..at + 5]
}

test "a plus adds a sheet that's like any other, and previews it" {
  tab = on_oblong()
  expect pluses(tab) == 6
  tab.click(plus(2, 2))
  expect sheet_count(tab) == 15 and pluses(tab) == 5 and pager_title(tab) == "Sheet 7 of 15"
  expect edges(tab, 7) == ["cut, over 2", "cut, over 6", "–", "–"]
  expect edges(tab, 2)[3] == "glue, under 7" and edges(tab, 6)[3] == "glue, under 9"

  pages = read_pages(download_by(tab, "Download PDF"))
  expect pages.size == 16 and pages[7].marks.size == 4 and pages[7].ink.is_empty()
  tab.click("Place the seams")
  expect tab.texts(css(".skip-stage p"))[0] == "5 of 20 skipped, in a grid of 5 by 4"
  tab.click("Draw")
  expect tab.count(css(".board .tile")) == 15
}

test "two added sheets make a strip across the oblong" {
  tab = on_oblong()
  tab.click(plus(2, 3))
  tab.click(plus(3, 3))
  expect sheet_count(tab) == 16 and edges(tab, 10) == ["cut, over 7", "–", "–", "glue, under 14"]
}

test "a sheet isn't added where it would be loose, and the page says why" {
  tab = on_pasted("0,0 0,60 120,60")
  before = pager_title(tab)
  tab.click(plus(1, 4))
  expect tab.has_text(css(".toast"), "it would have no edge to glue to another")
  expect pager_title(tab) == before and tab.is_disabled("Reset blanks")
}

fn fill_oblong(tab: BrowserTab) {
  for row in 2..=3 {
    for column in 2..=4 { tab.click(plus(row, column)) }
  }
}

test "skipping a sheet of the filled oblong changes its neighbours' edges" {
  tab = on_oblong()
  fill_oblong(tab)
  expect sheet_count(tab) == 20 and pluses(tab) == 0
  expect edges(tab, 13) == ["cut, over 8", "cut, over 12", "glue, under 14", "glue, under 18"]
  tab.click("Sheet 13, at row 3, column 3")
  expect obstacle(tab) == ""
  tab.click("Skip this sheet")
  expect sheet_count(tab) == 19 and pluses(tab) == 1 and edges(tab, 8)[3] == "–"
  expect edges(tab, 17) == ["cut", "cut, over 16", "glue, under 18", "–"]
}

test "neither a sheet with drawing on it nor the guide can be skipped, and the page says why" {
  tab = on_oblong()
  expect pager_title(tab) == "Sheet 1 of 14" and tab.is_disabled("Skip this sheet")
  expect obstacle(tab) == "This sheet has drawing on it, so it can't be skipped."
  tab.press_in("Skip this sheet", "enter")
  expect tab.has_text(css(".toast"), "has drawing on it") and sheet_count(tab) == 14
  tab.click("Previous page")
  tab.press_in("Skip this sheet", "enter")
  expect obstacle(tab) == "The guide page is always printed." and sheet_count(tab) == 14
}

test "the page's own blank can be skipped, but only once another holds the poster together" {
  // Two dots, in opposite corners of 2 by 2 sheets.
  settings = Settings { size: :wide(500 * mm), orientation: :landscape }
  tab = open_with(drawing_of([[(0, 0)], [(5000, 3500)]]), settings)
  tab.click("Print and glue")
  tab.click("Sheet 2, at row 1, column 2")
  tab.press_in("Skip this sheet", "enter")
  expect obstacle(tab).contains("would come apart") and sheet_count(tab) == 3
  tab.click(plus(2, 1))
  tab.click("Sheet 2, at row 1, column 2")
  tab.click("Skip this sheet")
  tab.reload()
  tab.click("Print and glue")
  expect tab.texts(css(".assembly tbody tr"))
    == ["1 – – – glue, under 2", "2 cut, over 1 – glue, under 3 –", "3 cut cut, over 2 – –"]
  expect tab.is_enabled("Reset blanks")
}

test "Reset blanks goes back to the page's own choice, as does skipping what was added" {
  tab = on_oblong()
  expect tab.is_disabled("Reset blanks")
  tab.click(plus(2, 2))
  expect tab.is_enabled("Reset blanks")
  tab.click(each("Reset blanks", "Skip this sheet"))
  expect sheet_count(tab) == 14 and pluses(tab) == 6 and tab.is_disabled("Reset blanks")
}

test "the choices outlast a reload and the units, but no other setting" {
  tab = on_oblong()
  tab.click(plus(2, 2))
  tab.reload()
  expect sheet_count(tab) == 15
  for units in ["inches", "cm"] {
    tab.click(units)
    expect sheet_count(tab) == 15
  }

  for weight in ["3", "2"] {
    enter(tab, "Line weight", weight)
    expect sheet_count(tab) == 14
  }
}

fn press_all(tab: BrowserTab, keys: Str) {
  for key in keys.words() { tab.press(key) }
}

test "the keyboard alone adds a sheet between the moth's tails, and skips it again" {
  tab = open_tab("/")
  expect sheet_count(tab) == 20
  press_all(tab, "tab right right")
  for _ in 0..5 {
    if not tab.is_focused("Sheet 1, at row 1, column 1") { tab.press("tab") }
  }

  // The last press down is at the grid's edge.
  press_all(tab, "right right right left down down down down down")
  expect tab.is_focused(plus(5, 3))
  tab.press(each("enter", "space"))
  expect sheet_count(tab) == 21 and pager_title(tab) == "Sheet 20 of 21"
  expect edges(tab, 20) == ["cut, over 17", "cut, over 19", "glue, under 21", "–"]
  expect tab.is_focused("Sheet 20, at row 5, column 3")

  // Tab passes both pictures' zoom buttons, Reset blanks, the pager and the preview, but no places.
  for _ in 0..11 { tab.press("tab") }
  tab.press("enter")
  expect sheet_count(tab) == 20 and tab.is_focused("Skip this sheet")
}

test "Tab still stops on a map that has lost the place where it last did" {
  tab = on_oblong()
  tab.click(plus(3, 4))
  enter(tab, "Width", "10")
  expect tab.count(css(`.pick[tabindex="0"]`)) == 1
}

fn on_phone(coordinates: Str) -> BrowserTab {
  tab = open_blank_tab()
  tab.add_touch_screen()
  tab.visit("/")
  tab.resize(360, 740)
  paste(tab, coordinates)
  tab.click("Print and glue")
  tab
}

const zoom_in = css(`.map-frame [aria-label="Zoom in"]`)

test "on a phone, taps add and skip a sheet, and the zoom buttons cover no place" {
  tab = on_phone("0,0 120,0 120,120 0,120 0,0")
  (before, corner) = (sheet_count(tab), tab.bounding_box(css(".pick:last-of-type")))
  expect corner.y + corner.height <= tab.bounding_box(zoom_in).y
  tab.tap(plus(2, 2))
  expect becomes_true(2s, () => sheet_count(tab) == before.map(count => count + 1))
  tab.tap("Skip this sheet")
  expect sheet_count(tab) == before and not tab.overflows_horizontally(css("html"))
}

test "on a phone, a large poster's map zooms until a plus is as big as a fingertip" {
  tab = on_phone("0,0 120,0 120,120 0,120 0,0\n0,60 120,60")
  enter(tab, "Width", "500")
  for _ in 0..3 {
    tab.tap(zoom_in)
    wait(1s)
  }

  // The line across the middle is in row 14.
  place = tab.bounding_box(plus(15, 10))
  expect min(place.width, place.height) >= 44.0
  tab.tap(plus(15, 10))
  expect becomes_true(2s, () => tab.is_enabled("Reset blanks"))

  tab.press_in(css(".picked"), "down")
  wait(1s)
  expect tab.bounding_box(plus(16, 10)).width < place.width / 7.0
}

test "dragging a zoomed map by a plus adds no sheet" {
  tab = on_oblong()
  tab.click(zoom_in)
  wait(1s)
  start = tab.bounding_box(plus(2, 3))
  tab.point_at(plus(2, 3), 70.0, 60.0)
  tab.pointer_down()
  tab.point_at(plus(2, 3), 85.0, 60.0)
  tab.pointer_up()
  wait(1s)
  expect tab.bounding_box(plus(2, 3)).x > start.x and sheet_count(tab) == 14
}

test "a change to the drawing forgets the choices, and Undo doesn't bring them back" {
  tab = on_oblong()
  tab.click(plus(2, 2))
  tab.click("Draw")
  drag_on_board(tab, (50.0, 45.0), (55.0, 45.0))
  tab.click("Undo")
  expect summary(tab) == ["14 sheets of A4", "120 × 60 cm on landscape sheets"]
}

test "the same drawing or setting again forgets no choice, and is no step to undo" {
  tab = on_oblong()
  tab.click(plus(2, 2))
  expect sheet_count(tab) == 15
  tab.click("Draw")
  paste(tab, oblong)
  tab.click("Place the seams")
  tab.click("Balanced")
  expect sheet_count(tab) == 15
  tab.click("Draw")
  tab.click("Undo")
  expect summary(tab) == ["20 sheets of A4", "120 × 87.5 cm on landscape sheets"]
}

test "Reset blanks leaves a slide by hand as it was" {
  tab = on_oblong()
  tab.click("Place the seams")
  tab.press_in(css(".sliding-grid"), "left")
  tab.click("Print and glue")
  tab.click(plus(2, 2))
  expect sheet_count(tab) == 15
  tab.click("Reset blanks")
  tab.reload()
  tab.click("Place the seams")
  expect sheet_count(tab) == 14 and tab.is_visible("Back to the best slide")
}

test "two tabs share their choices" {
  (first, second) = (on_oblong(), open_tab("/"))
  second.click("Print and glue")
  first.click(plus(2, 2))
  second.click(plus(3, 4))
  expect sheet_count(first) == 16 and sheet_count(second) == 16
  first.click("Reset blanks")
  expect sheet_count(second) == 14
}

test "a tab that missed another's choice builds on it, or forgets it with its own" {
  tab = on_oblong()
  tab.store(:local, "blanks", `[{"row":1,"column":1}]`, is_heard: false)
  if each(true, false) {
    tab.click(plus(3, 4))
    expect pager_title(tab) == "Sheet 10 of 16"
  } else {
    enter(tab, "Line weight", "3")
    tab.reload()
    expect sheet_count(tab) == 14
  }
}

test "a tab that missed a change to the poster adds nothing to it, and says why" {
  tab = on_oblong()
  tab.store(:local, "settings", json.encode(Settings { orientation: :portrait }), is_heard: false)
  tab.click(plus(2, 2))
  expect tab.has_text(css(".toast"), "changed in another tab")
  expect summary(tab)[1] == "120 × 60 cm on portrait sheets" and tab.is_disabled("Reset blanks")
}

test "a sheet can be added after leaving Place the seams in the middle of a drag" {
  tab = on_oblong()
  tab.click("Place the seams")
  tab.finger_down(css(".sliding-grid"), 200.0, 0.0)
  tab.finger_move(css(".sliding-grid"), 210.0, 0.0)
  tab.press_in("Print and glue", "enter")
  tab.cancel_touch()
  tab.click(plus(2, 2))
  expect pager_title(tab) == "Sheet 7 of 15"
}

// The map, the table, the count and the PDF have just these sheets, numbered in this order.
fn expect_sheets(tab: BrowserTab, sheets: [Cell]) {
  pages = read_pages(download_by(tab, "Download PDF"))
  numbers = List.filled_by(sheets.size, index => "{index + 1}")
  expect sheet_count(tab) == sheets.size and pages.size == sheets.size + 1
  expect tab.texts(css(".map text")) == numbers and pluses(tab) == 20 - sheets.size
  expect pages[0].words.filter(word => word.to_int() is not none) == numbers

  rows = tab.texts(css(".assembly tbody tr"))
  expect rows.size == sheets.size
  for index, cell in sheets {
    (number, place) = (index + 1, "row {cell.row + 1}, column {cell.column + 1}")
    words = pages[number].words
    expect tab.attribute(css("#{id_of(cell)}"), "aria-label") == "Sheet {number}, at {place}"
    expect words.any(
      it => it.starts_with("Sheet {number} of {sheets.size} ") and it.ends_with(place)
    )

    // The row has its own number and then its neighbours', which the page's notes name too.
    neighbours = Side.all.filter_map(side => sheets.find(cell.beside(side)).map(at => at + 1))
    notes = words.filter(it => it.starts_with("cut") or it.starts_with("glue"))
    expect numbers_in(rows[index]) == [number] + neighbours
    expect numbers_in(notes.join(" ")) == neighbours
  }
}

fn numbers_in(text: Str) -> List<Int> { text.words().list().filter_map(word => word.to_int()) }

test "as two tabs take turns to choose, the map, the table, the count and the PDF agree" {
  set_time_limit(120s)

  // An L, down the left and along the bottom of 5 columns by 4 rows.
  tabs = [on_pasted("0,0 0,60 120,60"), open_tab("/")]
  tabs[1].click("Print and glue")
  places = List.filled_by(20, i => Cell { row: i / 5, column: i % 5 })
  inked = places.filter(cell => cell.column == 0 or cell.row == 3)
  var model = copy inked, rng = random.new(each(1, 2))
  for turn in 0..12 {
    (tab, cell) = (tabs[turn % 2], Cell { row: rng.below(3), column: rng.below(3) })
    wanted = places.filter(place => model.has(place) != (place == cell))
    tab.click(css("#{id_of(cell)}"))
    if model.has(cell) { tab.press_in("Skip this sheet", "enter") }
    if not inked.has(cell) and is_one_piece(wanted) { model = wanted }
    expect_sheets(tabs[1 - turn % 2], model)
  }
}
