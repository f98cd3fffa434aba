import json
import test_tabs { BrowserTab, css, open_tab }
import /site/src/helpers { drag_on_board, enter, paste, summary }
import /site/src/print/reader { read_pages }
import /site/src/rules/settings { Settings }

with test_tabs

fn on_pasted(coordinates: Str) -> BrowserTab {
  tab = open_tab("/")
  paste(tab, coordinates)
  tab.click("Print and glue")
  tab
}

// It takes 14 sheets, round the edge of 5 columns by 4 rows.
fn on_oblong() -> BrowserTab { on_pasted("0,0 120,0 120,60 0,60 0,0") }

fn plus(row: Int, column: Int) -> Text { "Add a sheet at row {row}, column {column}" }
fn pluses(tab: BrowserTab) -> Int { tab.count(css(".map .plus")) }
fn previewed(tab: BrowserTab) -> Text { tab.texts(css(".pager span"))[0] }
fn sheet_count(tab: BrowserTab) -> Int? { summary(tab)[0].cut(' ').0.to_int() }

// Top, left, right and bottom.
fn edges(tab: BrowserTab, sheet: Int) -> List<Text> {
  cells = tab.texts(css(".assembly tbody tr > *"))
  at = cells.find("{sheet}") else panic("the table has no sheet {sheet}")
  cells[at + 1..at + 5]
}

test "a plus adds a sheet that's like any other, and previews it" {
  tab = on_oblong()
  expect pluses(tab) == 6
  tab.click(plus(2, 2))
  expect sheet_count(tab) == 15 and pluses(tab) == 5 and previewed(tab) == "Sheet 7 of 15"
  expect edges(tab, 7) == ["cut, over 2", "cut, over 6", "–", "–"]
  expect edges(tab, 2)[3] == "glue, under 7" and edges(tab, 6)[3] == "glue, under 9"

  tab.click("Download PDF")
  pages = read_pages(tab.downloads()[0].text())
  expect pages.size == 16 and pages[7].marks.size == 4 and pages[7].ink.is_empty()
  tab.click("Place the seams")
  expect tab.texts(css(".skip-stage p"))[0] == "5 of 20 skipped, in a grid of 5 by 4"
  tab.click("Draw")
  expect tab.count(css(".board .tile")) == 15
}

test "two added sheets make a strip across the oblong" {
  tab = on_oblong()
  tab.click(plus(2, 3))
  tab.click(plus(3, 3))
  expect sheet_count(tab) == 16 and edges(tab, 10) == ["cut, over 7", "–", "–", "glue, under 14"]
}

test "a sheet isn't added where it would be loose, and the page says why" {
  tab = on_pasted("0,0 0,60 120,60")
  before = previewed(tab)
  tab.click(plus(1, 4))
  expect tab.has_text(css(".toast"), "it would have no edge to glue to another")
  expect previewed(tab) == before and tab.is_disabled("Reset blanks")
}

test "Reset blanks goes back to the page's own choice" {
  tab = on_oblong()
  expect tab.is_disabled("Reset blanks")
  tab.click(plus(2, 2))
  tab.click("Reset blanks")
  expect sheet_count(tab) == 14 and pluses(tab) == 6 and tab.is_disabled("Reset blanks")
}

test "the choices outlast a reload and the units, but no other setting" {
  tab = on_oblong()
  tab.click(plus(2, 2))
  tab.reload()
  expect sheet_count(tab) == 15
  for units in ["inches", "cm"] {
    tab.click(units)
    expect sheet_count(tab) == 15
  }

  for weight in ["3", "2"] {
    enter(tab, "Line weight", weight)
    expect sheet_count(tab) == 14
  }
}

test "a change to the drawing forgets the choices, and Undo doesn't bring them back" {
  tab = on_oblong()
  tab.click(plus(2, 2))
  tab.click("Draw")
  drag_on_board(tab, (50.0, 45.0), (55.0, 45.0))
  tab.click("Undo")
  expect summary(tab) == ["14 sheets of A4", "120 × 60 cm on landscape sheets"]
}

test "two tabs share their choices" {
  (first, second) = (on_oblong(), open_tab("/"))
  second.click("Print and glue")
  first.click(plus(2, 2))
  second.click(plus(3, 4))
  expect sheet_count(first) == 16 and sheet_count(second) == 16
  first.click("Reset blanks")
  expect sheet_count(second) == 14
}

test "a tab that missed another's choice builds on it, or forgets it with its own" {
  tab = on_oblong()
  tab.store(:local, "blanks", `[{"row":1,"column":1}]`, is_heard: false)
  if each(true, false) {
    tab.click(plus(3, 4))
    expect previewed(tab) == "Sheet 10 of 16"
  } else {
    enter(tab, "Line weight", "3")
    tab.reload()
    expect sheet_count(tab) == 14
  }
}

test "a tab that missed a change to the poster adds nothing to it, and says why" {
  tab = on_oblong()
  tab.store(:local, "settings", json.encode(Settings { orientation: :portrait }), is_heard: false)
  tab.click(plus(2, 2))
  expect tab.has_text(css(".toast"), "changed in another tab")
  expect summary(tab)[1] == "120 × 60 cm on portrait sheets" and tab.is_disabled("Reset blanks")
}

test "a sheet can be added after leaving Place the seams in the middle of a drag" {
  tab = on_oblong()
  tab.click("Place the seams")
  tab.finger_down(css(".sliding-grid"), 200.0, 0.0)
  tab.finger_move(css(".sliding-grid"), 210.0, 0.0)
  tab.press_in("Print and glue", "enter")
  tab.cancel_touch()
  tab.click(plus(2, 2))
  expect previewed(tab) == "Sheet 7 of 15"
}
