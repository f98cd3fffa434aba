import test_tabs { BrowserTab, css, open_tab, wait }
import ./helpers {
  comes_to, download_by, open_file, said, settled, shown_points, summary, with_picture, working,
}
import ./input/coordinates
import ./photo/files { jpeg, png }
import ./photo/sketch { at, fill_box, line, oblong }
import ./rules/drawing { Stroke }

with test_tabs

const replace_it = "Replace the drawing"

test "the oblong is traced from a PNG, a transparent one and a large JPEG" {
  set_time_limit(120s)
  tab = with_picture(match each("white", "clear", "large") {
    "white" => png(oblong())
    "clear" => png(oblong(), is_clear: true)
    else => jpeg(oblong(scale: 5, thickness: 20.0))
  })

  expect said(tab) == ["1 stroke, 5 points"]
  expect comes_to(tab, 60.0) and summary(tab)[0] == "14 sheets of A4"
}

test "a slit in a filled shape is its own length on the board" {
  tab = with_picture(png(sketch.linocut([sketch.slit])))
  expect said(tab)[0].starts_with("2 strokes")
  tab.click(replace_it)

  // The box is 108 wide there, so a pixel is 0.18, and the slit runs from 30.6 to 59.4.
  heights = shown_points(tab).filter(it => 55 < it.0 < 65).map(it => it.1)
  expect heights.min() is some(30 | 31) and heights.max() is some(59 | 60)
}

// A black box with two white panes, the first of which ends at 350.
fn window(second_left: Int) -> List<u8> {
  png(sketch.linocut([200, second_left].map(left => {
    line([(left, 200), (left + 150, 200), (left + 150, 400), (left, 400)])
  })))
}

// The strokes that Replace the drawing puts on the board.
fn strokes_taken(tab: BrowserTab) -> List<Stroke> {
  tab.click(replace_it)
  coordinates.read(download_by(tab, "Save coordinates")).strokes
}

test "a thin bar between two wide gaps is one straight line down its middle" {
  tab = with_picture(window(360))
  expect said(tab) == ["4 strokes, 15 points"]
  [bar] =
    strokes_taken(tab).filter(stroke => stroke.points.size == 2) else panic("it isn't one line")

  // A pixel is 180 of the board's units, and the bar's middle is 45 pixels left of the box's.
  expect bar.points.all(point => (point.x - (60_000 - 45 * 180)).abs() <= 180)
}

test "a thick bar between two wide gaps is outlined with the rest of its shape" {
  tab = with_picture(window(400))
  expect said(tab) == ["3 strokes, 15 points"]
  expect strokes_taken(tab).all(stroke => stroke.points.first() == stroke.points.last())
}

test "a JPEG is turned as its camera recorded" {
  tab = with_picture(jpeg(oblong(), orientation: 6))
  box = tab.bounding_box(css(".framed img"))
  expect (box.height / box.width).is_near(800.0 / 600.0, 0.01) and comes_to(tab, 240.0)
}

test "too high a contrast finds no lines" {
  tab = with_picture(png(sketch.oblong_on_fading_paper()))
  tab.type("Contrast", "70")
  expect settled(tab)
    == ["No lines were found. Try lowering Contrast or Specks, or widening the frame."]
  expect tab.is_disabled(replace_it)
  tab.type("Contrast", "25")
  expect settled(tab) == ["1 stroke, 5 points"] and comes_to(tab, 60.0)
}

test "the preview says how many specks were left out" {
  tab = with_picture(png(sketch.oblong_with_specks()))
  expect said(tab) == ["1 stroke, 5 points", "3 specks were left out."]
  tab.type("Specks", "4")
  expect settled(tab) == ["1 stroke, 5 points", "3 specks were left out."]
  tab.type("Specks", "3")
  expect settled(tab) is [only] and only.starts_with("4 strokes") and comes_to(tab, 88.4)
}

test "a picture of specks is refused, and so is a damaged one" {
  set_time_limit(120s)
  tab = with_picture(png(sketch.dotted()))
  expect said(tab)[0].starts_with("No lines") and said(tab)[1] == "40,000 specks were left out."
  tab.type("Specks", "0")
  expect settled(tab) == [
    "That has more than 30,000 points. Try raising Contrast or Specks, or tightening the frame.",
  ]
  expect tab.is_disabled(replace_it)
  open_file(tab, "cut.png", png(oblong())[..20], kind: "image/png")
  expect settled(tab) == ["cut.png is damaged, so it can't be opened."]
  expect tab.is_disabled(replace_it) and tab.stored_keys(:local).is_empty()
  expect summary(tab) == ["20 sheets of A4", "120 × 87.5 cm on landscape sheets"]
}

test "a tracing is kept, undone, saved and opened like any drawing" {
  tab = open_tab("/")
  tab.click("Paste or open")
  tab.type("Coordinates", "0,0 0,120 120,120")
  tab.click(replace_it)
  open_file(tab, "oblong.png", png(oblong()), kind: "image/png", way: :dropped_on_mat)
  traced = settled(tab)
  tab.click(replace_it)

  // The picture would be far longer than this.
  expect tab.stored_keys(:local) == ["drawing"]
    and (tab.stored(:local, "drawing") else "").size < 600
  tab.reload()
  expect summary(tab)[1].starts_with("120 × 60 cm")
  tab.click("New")
  tab.click("Previous drawing")
  expect summary(tab)[1].starts_with("120 × 120 cm")
  tab.click("Undo")
  expect shown_points(tab).sorted() == [(6, 18), (6, 18), (6, 72), (114, 18), (114, 72)]
  saved = download_by(tab, "Save coordinates")
  tab.click("Paste or open")
  open_file(tab, "drawing.txt", saved)
  expect settled(tab) == traced and comes_to(tab, 60.0) and summary(tab)[0] == "14 sheets of A4"
}

test "a preview that's out of date says so, and can't be taken" {
  tab = with_picture(png(sketch.oblong_with_specks()))
  tab.type("Specks", "3")
  expect said(tab)[0] == working and tab.is_disabled(replace_it)
  tab.press_in("Specks", "enter")
  expect summary(tab)[0] == "20 sheets of A4"

  // This change, or this picture, comes before, during or after the tracing of the last.
  wait(each(50ms, 105ms, 1s))
  if each(true, false) { tab.type("Specks", "5") } else { open_file(tab, "other", png(oblong())) }
  expect settled(tab)[0] == "1 stroke, 5 points"
  traced = tab.attribute(css(".import-preview .ink"), "d")
  tab.click(replace_it)
  expect tab.attribute(css(".drawn .ink"), "d") == traced
}

test "a picture takes the place of the text until it's removed, or another file replaces it" {
  tab = open_tab("/")
  tab.click("Paste or open")
  tab.type("Coordinates", "0,0 1,1")
  open_file(tab, "first", png(oblong()))
  expect settled(tab) == ["1 stroke, 5 points"]
  expect tab.count(css("dialog :is(textarea, [type=checkbox])")) == 0
  tab.type("Contrast", "40")
  tab.type("Specks", "9")
  tab.press("escape")
  tab.click("Paste or open")
  expect tab.value("Contrast") == "40"
  open_file(tab, "second", png(oblong()))
  expect settled(tab) == ["1 stroke, 5 points"]
  expect tab.value("Contrast") == "25" and tab.value("Specks") == "6"
  if each(true, false) {
    tab.click("Remove picture")
  } else {
    open_file(tab, "line.txt", "0,0 1,1")
  }

  expect settled(tab) == ["1 stroke, 2 points"] and tab.value("Coordinates") == "0,0 1,1"
  expect tab.count(css("dialog [type=checkbox]")) == 2 and tab.count(css("dialog img")) == 0
}

fn padded(take bytes: List<u8>, size: Int) -> List<u8> {
  bytes.grow_to(size, ' ')
  bytes
}

test "a picture can have 25 MB, and text still 4" {
  set_time_limit(120s)
  tab = with_picture(padded(png(oblong()), 25_000_000))
  expect said(tab) == ["1 stroke, 5 points"]
  open_file(tab, "a.png", padded(png(oblong()), 25_000_001))
  expect settled(tab) == ["a.png is over 25 MB, which is too large."]
    and tab.is_disabled(replace_it)
  open_file(tab, "a.txt", padded("0,0 1,1".bytes.list(), 4_000_001))
  expect settled(tab) == ["a.txt is over 4 MB, which is too large."]
}

test "a file that's cut short or of another kind is refused, and the picture is kept" {
  tab = with_picture(png(oblong()))
  whole = each(png(oblong()), jpeg(oblong()))
  open_file(tab, "half", whole[..whole.size / 2])
  expect settled(tab) == ["half is damaged, so it can't be opened."]
  open_file(
    tab,
    "a.heic",
    padded(concat([[0, 0, 0, 24], "ftypheic"]), 4_000_001),
    kind: "image/heic",
  )
  expect settled(tab) == ["a.heic isn't a JPEG, a PNG, an SVG or a text file of coordinates."]
  expect tab.is_disabled(replace_it)
  tab.type("Specks", "7")
  expect settled(tab) == ["1 stroke, 5 points"] and tab.is_enabled(replace_it)
}

test "a refused file hides the picture's preview and its specks, until the dialog is reopened" {
  var page = oblong()
  fill_box(edit page, at(20.0, 20.0), at(4.0, 4.0))
  tab = with_picture(png(page))
  expect said(tab) == ["1 stroke, 5 points", "1 speck was left out."]
  open_file(tab, "a.pdf", "%PDF-1.7")
  expect settled(tab) == ["a.pdf isn't a JPEG, a PNG, an SVG or a text file of coordinates."]
  expect tab.is_visible(css(".framed img"))
  tab.click("Cancel")
  tab.click("Paste or open")
  expect said(tab) == ["1 stroke, 5 points", "1 speck was left out."] and tab.is_enabled(replace_it)
}

test "removing the picture ends a file's refusal" {
  tab = with_picture(png(oblong()))
  open_file(tab, "a.pdf", "%PDF-1.7")
  expect settled(tab)[0].starts_with("a.pdf isn't")
  tab.click("Remove picture")
  expect said(tab).is_empty() and tab.is_visible("Try the example")
}
