// No proof covers how the page hands the drawing and settings to the plan, so these work its
// controls, download the PDF, and glue that together.
import json
import test_tabs { BrowserTab, css }
import /site/src/helpers { download_by, enter, on_seams, summary }
import /site/src/print/student { expect_poster, first_corner }
import /site/src/rules/cell { Side }
import /site/src/rules/drawing { Drawing }
import /site/src/rules/fixtures { drawing_of }
import /site/src/rules/paper { Orientation, Paper }
import /site/src/rules/search { Priority }
import /site/src/rules/settings { Settings }
import /site/src/rules/units { cm, mm }

with test_tabs

// Neither looks the same when it's turned or mirrored.
const flag = drawing_of([[(0, 0), (0, 4000)], [(0, 0), (5000, 900), (0, 1800)]])
const steps = drawing_of([[(100, 100), (900, 100), (900, 700), (1500, 700)], [(100, 1300)]])

type Centimetres = Int where 5 <= it <= 60
type PenMm = Int where 1 <= it <= 10
type OverlapMm = Int where 6 <= it <= 30
type MarginMm = Int where 0 <= it <= 26
type Arrow = left | right | up | down

type Change =
  | width(Centimetres)
  | height(Centimetres)
  | pen(PenMm)
  | paper(Paper)
  | overlap(OverlapMm)
  | margin(Side, MarginMm)
  | priority(Priority)
  | turn(Orientation)
  | nudge(Arrow)
  | redraw_in_another_tab
  | reload

type Changes = List<Change> where it.size <= 6

// What the student has asked for so far.
data Asked { drawing: Drawing = flag, settings: Settings = Settings { size: :wide(50 * cm) } }

fn shown_orientation(tab: BrowserTab) -> Orientation {
  if summary(tab)[1].ends_with("on portrait sheets") { :portrait } else { :landscape }
}

fn make(change: Change, tab: BrowserTab, edit asked: Asked) {
  edit settings = asked.settings
  match change {
    :width(length) => {
      enter(tab, "Width", "{length}")
      settings.size = :wide(length * cm)
    }
    :height(length) => {
      enter(tab, "Height", "{length}")
      settings.size = :tall(length * cm)
    }
    :pen(length) => {
      enter(tab, "Line weight", "{length}")
      settings.pen = length * mm
    }
    :paper(paper) => {
      tab.type("Sheet size", paper.label)
      settings.paper = paper
    }
    :overlap(length) => {
      enter(tab, "Overlap", "{length}")
      settings.overlap = length * mm
    }
    :margin(side, length) => {
      enter(tab, side.label, "{length}")
      settings.margins = settings.margins.changed(side, length * mm)
    }
    :priority(priority) => tab.click(priority.label)
    :turn(orientation) => {
      tab.click(orientation.label)
      expect shown_orientation(tab) == orientation
    }
    :nudge(arrow) => tab.press_in(css(".sliding-grid"), arrow.name)
    :redraw_in_another_tab => {
      asked.drawing = if asked.drawing == flag { steps } else { flag }
      tab.store(:local, "drawing", json.encode(asked.drawing))
    }
    :reload => {
      tab.reload()
      tab.click("Place the seams")
    }
  }
}

fn shown_tile(tab: BrowserTab, attribute: Str) -> F64 {
  tab.attribute(css(".sliding-grid .tile:first-of-type"), attribute)?.to_float()
    else panic("there's no tile")
}

// The PDF is of what was asked for, and has the sheets that the page shows, where it shows them.
fn expect_download(tab: BrowserTab, asked: Asked) {
  file = download_by(tab, "Download PDF")
  expect_poster(file, asked.drawing, asked.settings, shown_orientation(tab))
  expect file.count("/Type /Page ") == tab.count(css(".sliding-grid .tile")) + 1

  // The page measures from the edge of the ink, which is half a pen before the first point.
  corner = first_corner(file, shown_orientation(tab))
  half_pen = F64(asked.settings.pen) / 2000.0
  expect (corner.x + half_pen).is_near(shown_tile(tab, "x"), 0.01)
  expect (corner.y + half_pen).is_near(shown_tile(tab, "y"), 0.01)
}

test "each control changes the PDF that's downloaded next" {
  changes: List<Change> = [
    :nudge(:left), :turn(:portrait), :nudge(:down), :reload, :height(45), :pen(5), :paper(:letter),
    :overlap(25), :margin(:left, 20), :margin(:bottom, 13), :turn(:landscape), :margin(:top, 0),
    :margin(:right, 9), :priority(:seams), :redraw_in_another_tab, :width(60), :nudge(:up),
  ]

  var asked = Asked {}
  tab = on_seams(asked.drawing, asked.settings)
  for change in changes {
    make(change, tab, edit asked)
    expect_download(tab, asked)
  }
}

test "after any changes, the PDF glues into what was asked for" (changes: Changes) {
  set_time_limit(120s)
  var asked = Asked {}
  tab = on_seams(asked.drawing, asked.settings)
  for change in changes { make(change, tab, edit asked) }
  expect_download(tab, asked)
}
