import test_tabs { css, open_blank_tab, open_tab }
import ./helpers { download_by, enter, said, summary }
import ./print/reader { read_pages }

with test_tabs

test "the page opens on the moth, with its sheets under it" {
  tab = open_tab("/")
  expect tab.count(css(".board .tile")) == 20 and tab.count(css(".board .zone")) == 4
  expect summary(tab) == ["20 sheets of A4", "120 × 87.5 cm on landscape sheets"]
}

test "the README's example runs as it's shown" {
  tab = open_tab("/")
  tab.click("Paste or open")
  tab.type("Coordinates", "0,40 0,100 80,100 80,40 40,0 0,40\n30,100 30,65 50,65 50,100")
  expect said(tab) == ["2 strokes, 10 points"]
  tab.click("Replace the drawing")
  enter(tab, "Width", "80")
  expect summary(tab) == ["14 sheets of A4", "80 × 100 cm on landscape sheets"]

  tab.click("Print and glue")
  map = [[0, 1, 0], [2, 3, 4], [5, 0, 6], [7, 0, 8], [9, 10, 11], [12, 13, 14]]
  expect tab.count(css(".pick")) == 18
  for row, numbers in map {
    for column, number in numbers {
      place = "row {row + 1}, column {column + 1}"
      label = if number == 0 { "Add a sheet at {place}" } else { "Sheet {number}, at {place}" }
      expect tab.is_visible(label)
    }
  }

  expect read_pages(download_by(tab, "Download PDF")).size == 15
  expect tab.downloads()[0].name == "poster-14-a4.pdf"
}

test "saved work that breaks the limits isn't used" {
  tab = open_blank_tab()
  tab.store(:local, "drawing", `{"strokes":[{"points":[{"x":-5,"y":999999999}]}]}`)
  tab.store(:local, "settings", `{"overlap":0}`)
  tab.visit("/")
  expect summary(tab)[0] == "20 sheets of A4"
}

test "saved blanks that can't be read, or don't fit the poster, aren't used" {
  tab = open_blank_tab()
  tab.store(:local, "blanks", each(`{"row":4}`, `[{"row":0,"column":0}]`, `[{"row":5,"column":1}]`))
  tab.visit("/")
  expect summary(tab)[0] == "20 sheets of A4"
}

test "every step fits a phone" {
  tab = open_tab("/")
  tab.resize(360, 740)
  for choice in Step.all {
    tab.click(choice.label)
    expect not tab.overflows_horizontally(css("html"))
  }
}

test "clicking and typing at random breaks nothing" {
  set_time_limit(120s)
  open_tab("/").run_random_steps(60)
}
