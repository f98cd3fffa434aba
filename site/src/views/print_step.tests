import test_tabs { BrowserTab, css }
import /site/src/helpers { download_by, enter, open_with }
import /site/src/rules/drawing { Drawing }
import /site/src/rules/fixtures { drawing_of }
import /site/src/rules/settings { Settings }
import /site/src/rules/units { mm }

with test_tabs

// An L of 50 by 35 cm, which takes three of 2 by 2 landscape sheets.
fn on_print_step() -> BrowserTab {
  settings = Settings { size: :wide(500 * mm), orientation: :landscape }
  tab = open_with(drawing_of([[(0, 0), (0, 3500), (5000, 3500)]]), settings)
  tab.click("Print and glue")
  tab
}

fn previewed_words(tab: BrowserTab) -> List<Text> { tab.texts(css(".printout text")) }

test "the table lists each sheet's edges" {
  expect on_print_step().texts(css(".assembly tbody tr"))
    == ["1 – – – glue, under 2", "2 cut, over 1 – glue, under 3 –", "3 cut cut, over 2 – –"]
}

test "the map and the pager choose which page is previewed" {
  tab = on_print_step()
  expect tab.texts(css(".map text")) == ["1", "2", "3"]
  tab.click(css(".pick:last-of-type"))
  expect previewed_words(tab)
    == ["3", "cut", "cut · over 2", "Sheet 3 of 3 · row 2, column 2", "50 mm"]
  expect tab.is_disabled("Next page") and tab.count(css(".printout circle")) == 2
  for _ in 0..3 { tab.click("Previous page") }
  expect previewed_words(tab)[1] == "50 × 35 cm · 3 sheets of A4, landscape · 12 mm overlap"
  expect tab.is_disabled("Previous page")
}

test "the preview survives its sheet going away" {
  tab = on_print_step()
  tab.click(css(".pick:last-of-type"))
  enter(tab, "Width", "10")
  expect tab.texts(css(".pager span")) == ["Sheet 1 of 1"]
}

test "the PDF has the guide and every sheet, for a size that has only just been typed" {
  tab = on_print_step()
  tab.click("Download PDF")
  tab.type("Width", "10")
  tab.click("Download PDF")
  expect tab.downloads().map(file => (file.name, file.text().count("/Type /Page ")))
    == [("poster-3-a4.pdf", 4), ("poster-1-a4.pdf", 2)]
}

test "there's nothing to download from an empty board" {
  expect open_with(Drawing {}).is_disabled("Download PDF")
}

test "the preview's marks are where they'll be printed" {
  // The first sheet's bottom seam is 12 mm up from its edge, and runs 273 mm from 12 mm in.
  tab = on_print_step()
  mark = css(".printout circle:first-of-type")
  expect tab.attribute(mark, "cx") == "46.125" and tab.attribute(mark, "cy") == "198"
}

test "the preview and the PDF have their scale checks in the chosen units" {
  tab = on_print_step()
  tab.click("inches")
  file = download_by(tab, "Download PDF")
  expect previewed_words(tab).last() == "2 in"
  expect file.contains(`(This box should measure 4 \327 1.5 in.)`)
}

test "the preview has the pen's weight, dashes only its cuts, and is clipped at the margins" {
  tab = on_print_step()
  enter(tab, "Line weight", "3")
  enter(tab, "Top", "9")
  tab.click(css(".pick:last-of-type"))
  (ink, clip) = (css(".printout .tone-ink"), css(".printout svg"))
  expect tab.attribute(ink, "stroke-width") == "3000"
    and tab.attribute(ink, "stroke-dasharray") == "0"
  expect tab.count(css(`.printout path[stroke-dasharray="1200"]`)) == 2
  expect tab.count(css(`.printout .tone-cut[stroke-dasharray="1200"]`)) == 2

  // The printer's top margin is on the left of a landscape sheet.
  expect ["x", "y", "width", "height", "viewBox"].map(name => tab.attribute(clip, name) else "")
    == ["9", "6", "282", "198", "9 6 282 198"]
}

// What the map's legend, the guide page and Place the seams say of the blanks.
fn said_of_blanks(tab: BrowserTab) -> List<Text> {
  tab.click("Print and glue")
  tab.click("Previous page")
  said =
    tab.texts(css(".legend li"))[2..] + previewed_words(tab).filter(it => it.starts_with("Blank"))
  tab.click("Place the seams")
  said + tab.texts(css(".skip-stage p"))[1..]
}

test "blanks are said to be needed only while they're the page's own choice" {
  // Two dots, in opposite corners of 2 by 2 sheets. Either of the other two would join them.
  settings = Settings { size: :wide(500 * mm), orientation: :landscape }
  tab = open_with(drawing_of([[(0, 0)], [(5000, 3500)]]), settings)
  needed: List<Text> = [
    "Blank, but needed",
    "Blank, but holds the poster together",
    "1 blank kept to hold it in one piece",
  ]

  expect said_of_blanks(tab) == needed
  tab.store(:local, "blanks", `[{"row":0,"column":1},{"row":1,"column":0}]`)
  expect said_of_blanks(tab) == ["Blank", "Blank", "2 blanks printed, after your changes"]
  tab.store(:local, "blanks", `[{"row":0,"column":1}]`)
  expect said_of_blanks(tab) == needed
}
