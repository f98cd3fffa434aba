import test_tabs { BrowserTab, css, open_tab }
import /site/src/helpers {
  Way, download_by, frame, open_file, open_with, paste, said, shown_points, size_in, summary,
}
import /site/src/rules/drawing { Drawing }
import /site/src/rules/fixtures { drawing_of }
import /site/src/rules/geometry { Rect }

with test_tabs

fn with_dialog_open() -> BrowserTab {
  tab = open_with(frame)
  tab.click("Paste or open")
  tab
}

test "pasted coordinates replace the drawing, and that can be undone" {
  tab = with_dialog_open()
  expect tab.is_disabled("Replace the drawing")
  tab.type("Coordinates", "0,0 18,0 18,5")
  expect said(tab) == ["1 stroke, 3 points"]
  tab.click("y points up, as on a graph")
  tab.click("Replace the drawing")
  expect shown_points(tab) == [(6, 60), (114, 60), (114, 30)]
  tab.click("Undo")
  expect shown_points(tab).size == 5
}

test "an area can be protected with just the keyboard" {
  tab = open_with(frame)
  tab.press_in("Paste or open", "enter")
  tab.type("Coordinates", "0,0 18,0 18,5\nprotect 1,0 3,2")
  expect tab.count(css(".import-preview .zone")) == 1
  tab.press_in("Replace the drawing", "enter")
  expect ["x", "y", "width", "height"].map(name => tab.attribute(css(".board .zone"), name) else "")
    == ["12", "30", "12", "12"]
}

test "the example is a drawing" {
  tab = with_dialog_open()
  tab.click("Try the example")
  expect said(tab) == ["2 strokes, 10 points"]
}

test "a mistake is pointed out, and the text is still there after closing the dialog" {
  tab = with_dialog_open()
  tab.type("Coordinates", "0,0 1,1\n2,2 3")
  expect said(tab) == ["Line 2 has an x with no y."] and tab.is_disabled("Replace the drawing")
  tab.press("escape")
  expect shown_points(tab).size == 5
  tab.click("Paste or open")
  expect tab.value("Coordinates") == "0,0 1,1\n2,2 3"
}

test "an SVG can be dropped on the mat, and the dialog says what's left out" {
  tab = open_with(frame)
  logo = "<svg><text>Hi</text><path d='M0 0h18v5' stroke='red'/></svg>"
  open_file(tab, "logo.svg", logo, kind: "image/svg+xml", way: :dropped_on_mat)
  expect said(tab) == [
    "1 stroke, 3 points",
    "1 item is left out. Convert text, clones and arrowheads to paths first.",
  ]
  tab.click("Replace the drawing")
  expect shown_points(tab) == [(6, 30), (114, 30), (114, 60)]
}

// What the preview says of some text, and then the size that it comes to.
fn brought_in(tab: BrowserTab, text: Str) -> List<Text> {
  tab.type("Coordinates", text)
  preview = said(tab)
  tab.click("Replace the drawing")
  preview + [size_in(tab)]
}

const framed_oblong =
  `<svg viewBox="0 0 24 24"><path d="M0 0h24v24H0z" fill="none"/><path d="M6 9h12v6H6z"/></svg>`

const grouped_frame = `<svg fill="none" stroke="black"><g style="stroke:none"><path d="M0 0h24v24H0z"/></g><path d="M6 9h12v6H6z"/></svg>`

test "an SVG's unpainted frame isn't printed, and doesn't shrink the drawing" {
  tab = with_dialog_open()
  expect brought_in(tab, each(framed_oblong, grouped_frame))
    == ["1 stroke, 5 points", "120 × 60 cm"]
  expect summary(tab)[0] == "14 sheets of A4"
}

test "a frame is traced if it has paint, even white, or if a style sheet might paint it" {
  file = each(
    grouped_frame.replace(`<path d="M0`, `<path stroke="red" d="M0`),
    framed_oblong.replace("</svg>", `<style>path{stroke:black}</style></svg>`),
    framed_oblong.replace("none", "white"),
  )
  expect brought_in(with_dialog_open(), file) == ["2 strokes, 10 points", "120 × 120 cm"]
}

test "an unpainted frame is traced if it's all that there is" {
  expect brought_in(with_dialog_open(), `<svg><path d="M0 0h24v24H0z" fill="none"/></svg>`)
    == ["1 stroke, 5 points", "120 × 120 cm"]
}

fn svg_of(shapes: Str) -> Text {
  `<svg xmlns="http://www.w3.org/2000/svg">` + shapes + "</svg>"
}

test "a solid triangle has its base, though its path doesn't end in z" {
  shape = each(`<path d="M0 60L50 0L100 60"/>`, `<polyline points="0,60 50,0 100,60"/>`)
  tab = with_dialog_open()
  expect brought_in(tab, svg_of(shape)) == ["1 stroke, 4 points", "120 × 72 cm"]
  expect summary(tab)[0] == "13 sheets of A4"
}

test "each piece of a filled path is closed, unless it's one straight line" {
  tab = with_dialog_open()
  tab.type("Coordinates", svg_of(`<path d="M0 60L50 0L100 60M120 60L170 0L220 60"/>`))
  expect said(tab) == ["2 strokes, 8 points"]
  tab.type("Coordinates", svg_of(`<path d="M10 10L90 50"/>`))
  expect said(tab) == ["1 stroke, 2 points"]
}

test "a path stays open if it has a stroke, or if a style sheet might give it one" {
  shape = each(
    `<path d="M0 60L50 0L100 60" fill="white" stroke="black"/>`,
    `<g stroke="black"><path d="M0 60L50 0L100 60"/></g>`,
    `<style>.a{fill:none;stroke:#000}</style><path class="a" d="M0 60L50 0L100 60"/>`,
  )
  tab = with_dialog_open()
  expect brought_in(tab, svg_of(shape)) == ["1 stroke, 3 points", "120 × 72 cm"]
  expect summary(tab)[0] == "11 sheets of A4"
}

const arrowhead =
  `<marker id="a" overflow="visible" orient="auto"><path d="M0-9L18 0L0 9z"/></marker>`

test "an arrow's head is said to be left out, unless it's turned off" {
  shaft = `path d="M10 10L90 50" stroke="black"`
  head = `marker-end="url(#a)"`
  arrow = each(
    "<{shaft} {head}/>",
    "<{shaft} {head} marker-start='url(#a)'/>",
    "<g {head}><{shaft}/></g>",
  )
  tab = with_dialog_open()
  tab.type("Coordinates", svg_of(arrowhead + arrow))
  expect said(tab) == [
    "1 stroke, 2 points",
    "1 item is left out. Convert text, clones and arrowheads to paths first.",
  ]
  tab.type("Coordinates", svg_of("{arrowhead}<{shaft} {head} style='marker-end:none'/>"))
  expect said(tab) == ["1 stroke, 2 points"]
}

test "an unpainted arrow is traced and counted only if it's all that there is" {
  arrow = `<path d="M0 60L50 0L100 60" fill="none" marker-end="url(#a)"/>`
  tab = with_dialog_open()
  tab.type("Coordinates", "<svg>{arrow}</svg>")
  expect said(tab) == [
    "1 stroke, 3 points",
    "1 item is left out. Convert text, clones and arrowheads to paths first.",
  ]
  tab.type("Coordinates", "<svg>{arrow}<rect width='120' height='60'/></svg>")
  expect said(tab) == ["1 stroke, 5 points"]
}

test "a filled arrow is closed and stretched, and its head is counted along with text" {
  arrow = `<path d="M0 60L50 0L100 60" marker-end="url(#a)" transform="scale(2 1)"/>`
  expect brought_in(with_dialog_open(), "<svg>{arrow}<text>A</text></svg>") == [
    "1 stroke, 4 points",
    "2 items are left out. Convert text, clones and arrowheads to paths first.",
    "120 × 36 cm",
  ]
}

test "neither a comment nor a protected area ends a column of points" {
  tab = with_dialog_open()
  expect brought_in(tab, "0,0\n100,0 # foot\n# note\nprotect 0,0 9,9 # eye\n100,50")
    == ["1 stroke, 3 points", "120 × 60 cm"]
  expect tab.count(css(".board .zone")) == 1 and summary(tab)[0] == "8 sheets of A4"
}

const decimal_commas = "Commas are decimal points"

test "a spreadsheet's decimal commas are read as that once the student says so" {
  rows = "1,5;2,5\n11,5;2,5\n11,5;7,5"
  tab = with_dialog_open()
  tab.type("Coordinates", rows)
  expect said(tab) == ["3 strokes, 6 points"] and not tab.is_checked(decimal_commas)
  tab.click(decimal_commas)
  expect brought_in(tab, each(rows, rows.replace(";", "\t"), rows.replace("11,5;7", "11.5;7")))
    == ["1 stroke, 3 points", "120 × 60 cm"]
}

test "a number with two marks is refused, and a file turns decimal commas off" {
  tab = with_dialog_open()
  tab.click(decimal_commas)
  tab.type("Coordinates", "1.234,5;2")
  expect said(tab) == ["Line 1: “1.234,5” isn't a number."]
  open_file(tab, "drawing.txt", "0,0 100,0 100,50", kind: "text/plain", way: each(Way.all))
  expect said(tab) == ["1 stroke, 3 points"] and not tab.is_checked(decimal_commas)
  tab.click(decimal_commas)
  expect said(tab) == ["Line 1 has an x with no y."]
}

test "decimal commas can't be chosen for an SVG, and make no difference to it" {
  tab = with_dialog_open()
  tab.click(decimal_commas)
  tab.type("Coordinates", "<svg><path d='M0,0 18,0 18,5' stroke='red'/></svg>")
  expect tab.is_disabled(decimal_commas) and said(tab) == ["1 stroke, 3 points"]
}

test "the example is the same house if decimal commas were on" {
  tab = with_dialog_open()
  tab.click(decimal_commas)
  tab.click("Try the example")
  expect said(tab) == ["2 strokes, 10 points"] and not tab.is_checked(decimal_commas)
}

test "a carriage return alone ends a spreadsheet's row" {
  rows = each("0,0\r100,0\r\r0,50\r100,50\r", "x,y\r0,0\r\n100,0\n\r0,50\r100,50")
  tab = with_dialog_open()
  open_file(tab, "sheet.csv", rows, kind: "text/csv")
  expect said(tab) == ["2 strokes, 4 points"]
  tab.click("Replace the drawing")
  expect summary(tab)[0] == "12 sheets of A4"
}

test "a refusal counts the rows that end in a carriage return" {
  tab = with_dialog_open()
  open_file(tab, "sheet.csv", "0,0\r100,0\roops,1\r", kind: "text/csv")
  expect said(tab) == ["Line 3: “oops” isn't a number."]
}

test "a damaged photo is refused, and earlier text can't be taken for it" {
  tab = with_dialog_open()
  tab.type("Coordinates", "0,0 1,1")
  open_file(tab, "cat.png", [0x89, 0x50, 0xff], kind: "image/png", way: :dropped_on_dialog)
  expect said(tab) == ["cat.png is damaged, or isn't really a JPEG or a PNG."]
  expect tab.is_disabled("Replace the drawing")
}

test "the drawing can be saved as coordinates" {
  tab = open_with(frame)
  tab.click("Save coordinates")
  expect tab.downloads().map(file => file.text())
    == ["20000,20000 100000,20000 100000,60000 20000,60000 20000,20000"]
}

const y_up = "y points up, as on a graph"

test "a refused file turns the boxes off, and hides the text's preview until the dialog is reopened" {
  tab = open_tab("/")
  tab.click("Paste or open")
  tab.type("Coordinates", "0,0 100,0 100,50")
  tab.click(y_up)
  open_file(tab, "a.pdf", "%PDF-1.7")
  expect said(tab) == ["a.pdf isn't a JPEG, a PNG, an SVG or a text file of coordinates."]
  expect tab.is_disabled("Replace the drawing") and not tab.is_checked(y_up)
  expect tab.value("Coordinates") == "0,0 100,0 100,50"
  tab.click("Cancel")
  tab.click("Paste or open")
  expect said(tab) == ["1 stroke, 3 points"]
}

test "a file's refusal outlasts ticking a box, but not typing, even of the same text" {
  tab = with_dialog_open()
  tab.type("Coordinates", "0 0 9 9")
  open_file(tab, "a.pdf", "%PDF-1.7")
  tab.click(each(y_up, decimal_commas))
  expect said(tab) is [refusal] and refusal.starts_with("a.pdf isn't")
  tab.type("Coordinates", each("0 0 9 9", "0 0 8 8"))
  expect said(tab) == ["1 stroke, 2 points"]
}

test "a triangle that was pasted with y pointing up still points up once it's saved and opened" {
  tab = with_dialog_open()
  tab.click(y_up)
  tab.type("Coordinates", "0,0 10,0 5,10 0,0")
  tab.click("Replace the drawing")
  pointing_up: List<(Int, Int)> = [(20, 86), (101, 86), (60, 5), (20, 86)]
  expect shown_points(tab) == pointing_up
  saved = download_by(tab, "Save coordinates")
  tab.click("Paste or open")
  open_file(tab, "drawing.txt", saved, kind: "text/plain")
  expect not tab.is_checked(y_up)
  tab.click("Replace the drawing")
  expect shown_points(tab) == pointing_up

  // It can be ticked again.
  tab.click("Paste or open")
  tab.click(y_up)
  tab.click("Replace the drawing")
  expect shown_points(tab) == [(20, 5), (101, 5), (60, 86), (20, 5)]
}

// It ticks whatever boxes the dialog has, so one that's added later is tried too.
test "a saved drawing comes back just as it was, whatever was ticked and however it's opened" {
  drawing = drawing_of([[(6000, 4500), (114_000, 30_000), (20_000, 85_500)], [(9000, 70_000)]])
  area = Rect { left: 7000, top: 5000, right: 30_000, bottom: 9000 }
  tab = open_with(Drawing { ..drawing, zones: [area] })
  saved = download_by(tab, "Save coordinates")
  paste(tab, "0,0 1,1")
  tab.click("Paste or open")
  for label in tab.texts(css("dialog label:has(input[type=checkbox])")) {
    if each(true, false) { tab.click(label) }
  }

  open_file(tab, "drawing.txt", saved, kind: "text/plain", way: each(Way.all))
  tab.click("Replace the drawing")
  tab.click("Save coordinates")
  expect tab.downloads().map(file => file.text()) == [saved, saved]
}

test "the example is the right way up if y pointed up" {
  tab = with_dialog_open()
  tab.click(y_up)
  tab.click("Try the example")
  expect not tab.is_checked(y_up)
}

test "the moth still has its protected areas once it's saved and opened" {
  tab = open_tab("/")
  saved = download_by(tab, "Save coordinates")
  tab.click("Paste or open")
  tab.paste("Coordinates", saved)
  tab.click("Replace the drawing")
  expect tab.count(css(".board .zone")) == 4
}
