import test_tabs { BrowserTab, css, open_tab, role }
import /site/src/helpers { enter, frame, open_with, paste, summary }
import /site/src/rules/drawing { Drawing }
import /site/src/rules/fixtures { drawing_of }

with test_tabs

test "either side can be entered, and the other follows" {
  tab = open_with(frame)
  expect (tab.value("Width"), tab.value("Height")) == ("120", "60")
  enter(tab, "Height", "9")
  expect (tab.value("Width"), tab.value("Height")) == ("18", "9")
  expect summary(tab) == ["1 sheet of A4", "18 × 9 cm on portrait sheets"]
  enter(tab, "Width", "28")
  expect summary(tab) == ["1 sheet of A4", "28 × 14 cm on landscape sheets"]
}

test "margins, overlap, line weight and paper each change how many sheets it takes" {
  // Two landscape sheets reach 2 × 285 − 12 = 558 mm, and a 2 mm line makes this 558 mm.
  tab = open_with(drawing_of([[(0, 0), (900, 0)]]))
  enter(tab, "Width", "55.6")
  expect summary(tab)[0] == "2 sheets of A4"
  for (field, more, usual) in [
    ("Top", "7", "6"), ("Bottom", "7", "6"), ("Overlap", "13", "12"), ("Line weight", "3", "2"),
  ] {
    enter(tab, field, more)
    expect summary(tab)[0] == "3 sheets of A4"
    enter(tab, field, usual)
  }

  enter(tab, "Left", "20")
  enter(tab, "Right", "21")
  expect summary(tab)[0] == "2 sheets of A4"
  expect ["Top", "Bottom", "Left", "Right"].map(field => tab.value(field)) == ["6", "6", "20", "21"]
  tab.type("Sheet size", "US Letter")
  expect summary(tab)[0] == "3 sheets of US Letter"
}

test "a length that can't be used is put back, with the reason" {
  tab = open_with(frame)
  (typed, refusal) = each(
    (each("5.9", "31", "-12"), "Overlap must be 6 to 30 mm, so it hasn't changed."),
    (each("", "lots", `12"`), "That isn't a length in millimetres, so Overlap hasn't changed."),
  )
  enter(tab, "Overlap", typed)
  expect tab.texts(role(:alert)) == [refusal]
  expect tab.value("Overlap") == "12"
  enter(tab, "Overlap", "30")
  expect tab.count(css(".refusal")) == 0 and tab.value("Overlap") == "30"
}

test "inches change how lengths are written, and not the lengths" {
  tab = open_with(frame)
  tab.click("inches")
  expect (tab.value("Width"), tab.value("Overlap")) == ("47.24", "0.47")
  enter(tab, "Top", "1/4")
  tab.reload()
  tab.click("cm")
  expect (tab.value("Width"), tab.value("Overlap"), tab.value("Top")) == ("120", "12", "6.35")
}

fn oblong_in_inches() -> BrowserTab {
  tab = open_tab("/")
  paste(tab, "0,0 120,0 120,60 0,60 0,0")
  tab.click("inches")
  tab
}

test "a width can have a whole number and a fraction, or an inch mark" {
  (typed, size, sheets) = each(("48 1/2", "48.5 × 24.25 in", 14), (`40"`, "40 × 20 in", 10))
  tab = oblong_in_inches()
  enter(tab, "Width", typed)
  expect summary(tab)[0] == "{sheets} sheets of A4" and summary(tab)[1].starts_with(size)
  expect tab.count(css(".refusal")) == 0
}

test "a refusal gives the range only for a length that's outside it" {
  tab = oblong_in_inches()
  before = summary(tab)
  (range, unread) = (
    "Width must be 1.97 to 196.85 in, so it hasn't changed.",
    "That isn't a length in inches, so Width hasn't changed.",
  )

  for (typed, refusal) in [("200 1/2", range), ("abc", unread), ("1e99", range), ("4 8", unread)] {
    enter(tab, "Width", typed)
    expect tab.texts(role(:alert)) == [refusal]
    expect summary(tab) == before and tab.value("Width") == "47.24"
  }
}

test "every field reads a sum, and tells a length that's out of range from text that's none" {
  (field, typed, shown) = each(
    ("Width", "30 1/2", "30.5"),
    ("Height", `30 1/4"`, "30.25"),
    ("Line weight", `0 1/4"`, "0.25"),
    ("Overlap", "1 1/10 in", "1.1"),
    ("Top", "1 1/100", "1.01"),
    ("Bottom", "0 1/2", "0.5"),
    ("Left", `0 3/4 "`, "0.75"),
    ("Right", "0 1/5", "0.2"),
  )
  tab = oblong_in_inches()
  enter(tab, field, typed)
  expect tab.value(field) == shown and tab.count(css(".refusal")) == 0
  for (text, is_length) in [("900 1/2", true), ("1/2 1", false), (`-0 1/2"`, true), ("", false)] {
    enter(tab, field, text)
    expect tab.texts(role(:alert)).map(it => it.starts_with("{field} must be")) == [is_length]
    expect tab.value(field) == shown
  }
}

test "an empty board says what to do" {
  expect summary(open_with(Drawing {}))
    == ["No sheets yet", "Draw something, or paste its coordinates."]
}

test "a drawing that would be too tall can be given a height, as the page advises" {
  tab = open_with(drawing_of([[(0, 0), (100, 1000)]]))
  expect summary(tab)[1] == "At this width it would be over 500 cm tall. Give it a height instead."
  enter(tab, "Height", "50")
  expect summary(tab) == ["2 sheets of A4", "5 × 50 cm on portrait sheets"]
}

test "the poster on the wall is to scale with the person" {
  tab = open_with(frame)
  enter(tab, "Height", "162")
  (poster, person) = (tab.bounding_box(css(".wall .ink")), tab.bounding_box(css(".person")))
  expect (poster.height / person.height).is_near(162.0 / 170.0, 0.02)
}
