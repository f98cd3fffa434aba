import test_tabs { BrowserTab, open_tab }
import ./helpers { drag_on_board, summary }

with test_tabs

const corner = "0,0 100,0 100,50\nprotect 90,0 100,10"
const square_corner = "0,0 0,120 120,120"

fn paste(tab: BrowserTab, text: Str) {
  tab.click("Paste or open")
  tab.type("Coordinates", text)
  tab.click("Replace the drawing")
}

fn choose(tab: BrowserTab, item: Str) {
  tab.click("New")
  tab.click(item)
}

fn offers_previous(tab: BrowserTab) -> Bool {
  tab.click("New")
  is_offered = tab.is_enabled("Previous drawing")
  tab.press("escape")
  is_offered
}

// All of the drawing, to the last unit. It's empty for a board with no lines.
fn coordinates_in(tab: BrowserTab) -> Text {
  if tab.is_disabled("Save coordinates") { return "" }
  tab.click("Save coordinates")
  tab.downloads().last()?.text() else panic("nothing was saved")
}

fn size_in(tab: BrowserTab) -> Text { "{summary(tab)[1].cut_text(" on ").0}" }

test "a replaced drawing comes back whole after samples, an empty board and a reload" {
  tab = open_tab("/")
  expect not offers_previous(tab)
  paste(tab, corner)
  expect not offers_previous(tab)
  pasted = coordinates_in(tab)
  for item in ["Fern", "Night sky", "Empty board"] { choose(tab, item) }
  tab.reload()
  choose(tab, "Previous drawing")
  expect size_in(tab) == "120 × 60 cm"
  expect coordinates_in(tab) == pasted and pasted.contains("\nprotect ")
  expect not offers_previous(tab)
}

test "two of a student's drawings change places, and Undo puts both back" {
  tab = open_tab("/")
  paste(tab, corner)
  paste(tab, square_corner)
  choose(tab, "Previous drawing")
  expect size_in(tab) == "120 × 60 cm"
  tab.click("Undo")
  expect size_in(tab) == "120 × 120 cm"
  tab.reload()
  choose(tab, "Previous drawing")
  expect size_in(tab) == "120 × 60 cm"
  choose(tab, "Previous drawing")
  expect size_in(tab) == "120 × 120 cm"
}

test "a sample that's been drawn on is the student's own" {
  tab = open_tab("/")
  paste(tab, corner)
  choose(tab, "Fern")
  fern = coordinates_in(tab)
  drag_on_board(tab, (10.0, 20.0), (100.0, 20.0))
  drawn_on = coordinates_in(tab)
  expect drawn_on.starts_with(fern) and drawn_on.lines().size == fern.lines().size + 1
  choose(tab, "Empty board")
  tab.reload()
  choose(tab, "Previous drawing")
  expect coordinates_in(tab) == drawn_on
}
